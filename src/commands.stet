// Reads what the player types, such as "crownhill 9 gentle", "c 9 g" or "c 9 g tonic then d".
import printf
import unicode
import ./offers { Pence, Plan, Style }
import ./towns { Town }

// This week's plan, and the town where bills are to be posted for next week.
pub data Turn { plan: Plan, promised_town: Town? = none }

pub type Command = play(Turn) | look | help | quit

pub type Part = town | price | style | bill | tonic

pub type Mistake =
  | unknown(word: Text)
  | bad_price
  | missing(Part)
  | repeated(Part)
  | no_next_week
  | stray_d
  | stray_a

const columns_for_word = 44  // This is what its sentence leaves of an 80-column line.

pub fn Mistake.advice(self) -> Text {
  claim never panics

  match self {
    :unknown(word) => {
      shown = unicode.truncate(printf.replace_control_chars(word), columns_for_word)
      "\"{shown}\" isn't a town, a price or a style."
    }
    :bad_price => "A price is a whole number of pence, such as 8 or 8d."
    :missing(:style) => "Will you work quickly or gently?"
    :missing(:bill) => "Name next week's town after \"then\"."
    :missing(part) => "Your plan needs a {part.name}."
    :repeated(part) => "Your plan has room for only one {part.name}."
    :no_next_week => "There's no market after this one."
    :stray_d => "Did you mean Dentdale? Type \"dent\" for the town, or join the d to the price."
    :stray_a => "Did you mean Acheford? Type \"ach\" for the town, or just \"tonic\" for the tonic."
  }
}

// `weeks_left` is how many weeks will follow this one.
pub fn parse(line: Str, weeks_left: Size) -> Command {
  claim never panics
  claim if succeeds and result is :play(turn) { turn.promised_town is none or weeks_left > 0 }

  lower = line.lower_ascii().replace(",", " ")
  match lower.trim() {
    "" | "look" => :look
    "help" | "?" => :help
    "quit" => :quit
    else => :play(parse_turn(lower, weeks_left))
  }
}

// The parts may come in any order, and any word but "then" and "tonic" may be cut short.
fn parse_turn(line: Str, weeks_left: Size) -> Turn {
  var town: Town? = none, price: Pence? = none, style: Style? = none
  var promised_town: Town? = none, follows_then = false, sells_tonic = false
  var previous: Str = "", ahead = line.words()
  _ = ahead.next()
  for word in line.words() {
    refuse_if_stray(previous, word, ahead.next())
    previous = word
    if follows_then {
      fill(edit promised_town, town_named(word) else fail Mistake.missing(:bill), :bill)
      follows_then = false
    } else if word == "then" {
      follows_then = true
    } else if word == "tonic" {
      if sells_tonic { fail Mistake.repeated(:tonic) }
      sells_tonic = true
    } else if town_named(word) is some(named) {
      fill(edit town, named, :town)
    } else if style_named(word) is some(named) {
      fill(edit style, named, :style)
    } else if word.bytes.any(byte => byte.is_digit()) {
      fill(edit price, parse_price(word), :price)
    } else {
      fail Mistake.unknown(word)
    }
  }

  if follows_then { fail Mistake.missing(:bill) }
  plan = Plan {
    town: town else fail Mistake.missing(:town),
    price: price else fail Mistake.missing(:price),
    style: style else fail Mistake.missing(:style),
    sells_tonic,
  }

  if promised_town is not none and weeks_left == 0 { fail Mistake.no_next_week }
  Turn { plan, promised_town }
}

// In "8 d" and "a tonic", there's no telling whether the letter is a town's initial.
fn refuse_if_stray(previous: Str, word: Str, next: Str?) {
  if word == "d" and previous.to_int() is not none { fail Mistake.stray_d }
  if word == "a" and next == "tonic" { fail Mistake.stray_a }
}

fn fill<T>(edit slot: T?, take value: T, part: Part) {
  if slot is not none { fail Mistake.repeated(part) }
  slot = value
}

fn town_named(word: Str) -> Town? { Town.all.first_where(town => town.name.starts_with(word)) }

fn style_named(word: Str) -> Style? {
  if "quickly".starts_with(word) { return :quick }
  if "gentle".starts_with(word) or word == "gently" { return :gentle }
  none
}

fn parse_price(word: Str) -> Pence {
  number = word.trim_suffix("d").to_int() else fail Mistake.bad_price
  Pence.of(number) else fail Mistake.bad_price
}
