// Reads what the player types, such as "crownhill 9 gentle" or "c 9 g".
import printf
import unicode
import ./offers { Pence, Plan, Style }
import ./towns { Town }

pub type Command = play(Plan) | look | help | quit

pub type Part = town | price | style
pub type Mistake = unknown(word: Text) | bad_price | missing(Part) | repeated(Part)

const columns_for_word = 44  // This is what its sentence leaves of an 80-column line.

pub fn Mistake.advice(self) -> Text {
  claim never panics

  match self {
    :unknown(word) => {
      shown = unicode.truncate(printf.replace_control_chars(word), columns_for_word)
      "\"{shown}\" isn't a town, a price or a style."
    }
    :bad_price => "A price is a whole number of pence, such as 8 or 8d."
    :missing(:style) => "Will you work quickly or gently?"
    :missing(part) => "Your plan needs a {part.name}."
    :repeated(part) => "Your plan has room for only one {part.name}."
  }
}

pub fn parse(line: Str) -> Command {
  claim never panics

  lower = line.lower_ascii().replace(",", " ")
  match lower.trim() {
    "" | "look" => :look
    "help" | "?" => :help
    "quit" => :quit
    else => :play(parse_plan(lower))
  }
}

// The three parts may come in any order, and a name may be cut short.
fn parse_plan(line: Str) -> Plan {
  var town: Town? = none, price: Pence? = none, style: Style? = none
  for word in line.words() {
    if Town.all.first_where(each => each.name.starts_with(word)) is some(named) {
      fill(edit town, named, :town)
    } else if style_named(word) is some(named) {
      fill(edit style, named, :style)
    } else if word.bytes.any(byte => byte.is_digit()) {
      fill(edit price, parse_price(word), :price)
    } else {
      fail Mistake.unknown(word)
    }
  }

  Plan {
    town: town else fail Mistake.missing(:town),
    price: price else fail Mistake.missing(:price),
    style: style else fail Mistake.missing(:style),
  }
}

fn fill<T>(edit slot: T?, take value: T, part: Part) {
  if slot is not none { fail Mistake.repeated(part) }
  slot = value
}

fn style_named(word: Str) -> Style? {
  if "quickly".starts_with(word) { return :quick }
  if "gentle".starts_with(word) or word == "gently" { return :gentle }
  none
}

fn parse_price(word: Str) -> Pence {
  number = word.trim_suffix("d").to_int() else fail Mistake.bad_price
  Pence.of(number) else fail Mistake.bad_price
}
