// Reads what the player types, such as "crownhill 9 gentle", "c 9 g" or "c 9 g tonic then d".
import printf
import unicode
import ./offers { Pence, Plan, Style }
import ./towns { Town }

// This week's plan, and the town where bills are to be posted for next week.
pub data Turn { plan: Plan, promised_town: Town? = none }

pub type Command = play(Turn) | look | help | quit

pub type Part = town | price | style | bill | tonic

pub type Mistake =
  | unknown(word: Text)
  | bad_price
  | missing(Part)
  | repeated(Part)
  | no_next_week
  | stray_d
  | stray_a

const columns_for_word = 44  // This is what its sentence leaves of an 80-column line.

pub fn Mistake.advice(self) -> Text {
  claim never panics

  match self {
    :unknown(word) => {
      shown = unicode.truncate(printf.replace_control_chars(word), columns_for_word)
      "\"{shown}\" isn't a town, a price or a style."
    }
    :bad_price => "A price is a whole number of pence, such as 8 or 8d."
    :missing(:style) => "Will you work quickly or gently?"
    :missing(:bill) => "Name next week's town after \"then\"."
    :missing(part) => "Your plan needs a {part.name}."
    :repeated(part) => "Your plan has room for only one {part.name}."
    :no_next_week => "There's no market after this one."
    :stray_d => "Did you mean Dentdale? Type \"dent\" for the town, or join the d to the price."
    :stray_a => "Did you mean Acheford? Type \"ach\" for the town, or just \"tonic\" for the tonic."
  }
}

// `weeks_left` is how many weeks will follow this one.
pub fn parse(line: Str, weeks_left: Size) -> Command {
  claim never panics
  claim if succeeds and result is :play(turn) { turn.promised_town is none or weeks_left > 0 }

  lower = line.lower_ascii().replace(",", " ")
  match lower.trim() {
    "" | "look" => :look
    "help" | "?" => :help
    "quit" => :quit
    else => :play(parse_turn(lower, weeks_left))
  }
}

// The parts may come in any order, and any word but "then" and "tonic" may be cut short. Words are
// taken from the left, so the first mistake is the one that's named. Where a word's meaning depends
// on its neighbor, that's always the next word in `rest`.
fn parse_turn(line: Str, weeks_left: Size) -> Turn {
  var town: Town? = none, price: Pence? = none, style: Style? = none
  var promised_town: Town? = none, sells_tonic: Bool? = none
  var rest = line.words()
  while rest.next() is some(word) {
    if word == "then" {
      fill(edit promised_town, take_promised_town(edit rest), :bill)
    } else if word == "tonic" {
      fill(edit sells_tonic, true, :tonic)
    } else if town_named(word) is some(named) {
      refuse_stray_a(word, rest)
      fill(edit town, named, :town)
    } else if style_named(word) is some(named) {
      fill(edit style, named, :style)
    } else if word.bytes.any(byte => byte.is_digit()) {
      fill(edit price, parse_price(word), :price)
      refuse_stray_d(word, rest)
    } else {
      fail Mistake.unknown(word)
    }
  }

  plan = Plan {
    town: town else fail Mistake.missing(:town),
    price: price else fail Mistake.missing(:price),
    style: style else fail Mistake.missing(:style),
    sells_tonic: sells_tonic else false,
  }

  if promised_town is not none and weeks_left == 0 { fail Mistake.no_next_week }
  Turn { plan, promised_town }
}

// Takes the word after "then", which has to be a town.
fn take_promised_town(edit rest: WordParts) -> Town {
  word = rest.next() else fail Mistake.missing(:bill)
  refuse_stray_a(word, rest)
  town_named(word) else fail Mistake.missing(:bill)
}

// In "a tonic", there's no telling whether the "a" is Acheford.
fn refuse_stray_a(town: Str, rest: WordParts) {
  if town == "a" and rest.first() == "tonic" { fail Mistake.stray_a }
}

// In "8 d", there's no telling whether the "d" is Dentdale or pence.
fn refuse_stray_d(price: Str, rest: WordParts) {
  if not price.ends_with("d") and rest.first() == "d" { fail Mistake.stray_d }
}

fn fill<T>(edit slot: T?, take value: T, part: Part) {
  if slot is not none { fail Mistake.repeated(part) }
  slot = value
}

fn town_named(word: Str) -> Town? { Town.all.first_where(town => town.name.starts_with(word)) }

fn style_named(word: Str) -> Style? {
  if "quickly".starts_with(word) { return :quick }
  if "gentle".starts_with(word) or word == "gently" { return :gentle }
  none
}

fn parse_price(word: Str) -> Pence {
  number = word.trim_suffix("d").to_int() else fail Mistake.bad_price
  Pence.of(number) else fail Mistake.bad_price
}
