import random

fn parse_early(line: Str) -> Command { parse(line, weeks_left: 11) }

// Plans and commands.

test "a plan may be written in full or cut short, in any order" {
  line = each("Crownhill 9 gentle", "c 9 g", "  GENTLY, crown, 9d ", "9\tg\tc")
  expect parse_early(line)
    == :play(Turn { plan: Plan { town: :crownhill, price: 9, style: :gentle } })
}

test "every plan can be typed, by names or by initials" (plan: Plan) {
  tonic = if plan.sells_tonic { " tonic" } else { "" }
  expect parse_early("{plan.town.title} {plan.price}d {plan.style.name}{tonic}")
    == :play(Turn { plan })
  expect parse_early("{plan.town.name[..1]} {plan.price} {plan.style.name[..1]}{tonic}")
    == :play(Turn { plan })
}

test "look, help and quit are commands, and an empty line is a look" {
  expect parse_early("") == :look and parse_early("look") == :look
  expect parse_early("Help") == :help and parse_early("?") == :help
  expect parse_early(" quit ") == :quit
}

test "a price is a whole number, from 0 up" {
  expect parse_early("a 0 q")
    == :play(Turn { plan: Plan { town: :acheford, price: 0, style: :quick } })
  price = each("-1", "2.5", "9dd", "99999999999999999999")
  expect parse_early("a {price} q") fails :bad_price
}

// Mistakes.

test "a plan with a part missing, repeated or unknown is refused" {
  expect parse_early("9 g") fails :missing(:town)
  expect parse_early("q") fails :missing(:town)
  expect parse_early("c g") fails :missing(:price)
  expect parse_early("c 9") fails :missing(:style)
  expect parse_early("c d 9 g") fails :repeated(:town)
  expect parse_early("c 9 10 g") fails :repeated(:price)
  expect parse_early("c 9 g q") fails :repeated(:style)
  expect parse_early("london 9 g") fails :unknown("london")
}

test "no line makes the parser panic" (line: Text, weeks_left: Size) {
  _ = parse(line, weeks_left) catch mistake { expect not mistake.advice().is_empty() }
}

test "advice doesn't pass control characters to the terminal" {
  expect not Mistake.unknown("\u{1b}[J").advice().contains("\u{1b}")
}

// Bills.

test "any town can be promised, anywhere in any plan" (plan: Plan, town: Town) {
  var words: List<Text> = [plan.town.name, "{plan.price}", plan.style.name]
  if plan.sells_tonic { words.insert(each(0..=3), each("tonic", "TONIC,")) }
  words.insert(each(0..=words.size), each("then {town.name[..1]}", "THEN, {town.title},"))
  line = words.join(" ")
  if line.lower_ascii().contains("then a tonic") {
    expect parse_early(line) fails :stray_a
  } else {
    expect parse_early(line) == :play(Turn { plan, promised_town: town })
  }
}

test "a bill needs the whole word, and a town straight after it" {
  expect parse_early(each("then", "f 10 g then", "f then 10 g", "f 10 then g")) fails :missing(
    :bill
  )
  expect parse_early("f 10 g then {each("london", "then c", "c then")}") fails :missing(:bill)
  expect parse_early("f 10 g the c") fails :unknown("the")
  expect parse_early("f 10 g thenc") fails :unknown("thenc")
}

test "a bill's town isn't this week's, and a plan has only one of each" {
  expect parse_early(each("then c", "then c 10 g")) fails :missing(:town)
  expect parse_early("f 10 g then c d") fails :repeated(:town)
  expect parse_early("f 10 g then c then {each("c", "d")}") fails :repeated(:bill)
}

test "a bill is refused in the last week, unless the plan has another mistake" {
  expect parse("f 10 g then c", weeks_left: 1) is :play(_)
  expect parse("f 10 g", weeks_left: 0) is :play(_)
  expect parse("f 10 g then c", weeks_left: 0) fails :no_next_week
  expect parse("then c f 10", weeks_left: 0) fails :missing(:style)
  expect parse("f 10 g then c then d", weeks_left: 0) fails :repeated(:bill)
}

// The tonic.

test "the tonic needs the whole word, and a plan of its own" {
  word = each("t", "ton", "toni", "tonics")
  expect parse_early("f 10 g {word}") fails :unknown(word)
  expect parse_early("tonic") fails :missing(:town)
  expect parse_early("f 10 g then tonic c") fails :missing(:bill)
}

test "a plan has only one tonic, and the first mistake from the left is named" {
  expect parse_early(
    each("f 10 g tonic tonic", "tonic f TONIC", "tonic tonic c d")
  ) fails :repeated(:tonic)
  expect parse_early("c d tonic tonic") fails :repeated(:town)
}

test "the tonic may be sold in the last week" {
  expect parse("f 10 g tonic", weeks_left: 0) is :play(turn) and turn.plan.sells_tonic
}

// Stray words: a "d" or an "a" that may not be meant as a town.

// Returns what the player is told, or none if the line isn't refused.
fn reply_to(line: Str) -> Text? {
  _ = parse_early(line) catch mistake { return mistake.advice() }
  none
}

const about_d = "Did you mean Dentdale? Type \"dent\" for the town, or join the d to the price."
const about_a = "Did you mean Acheford? Type \"ach\" for the town, or just \"tonic\" for the tonic."

test "a d that has come apart from its price isn't taken for Dentdale" {
  expect reply_to(each("8 d gentle", "8, D, gentle", "g 0 d", "f 8 d g")) == about_d
}

test "the a of \"a tonic\" isn't taken for Acheford" {
  line = each("f 10 g then a tonic", "10 g A, Tonic", "f a tonic", "f 10 g then c then a tonic")
  expect reply_to(line) == about_a
}

test "a d or an a anywhere else is still a town" {
  (line, spelled_out) = each(
    ("8d d g", "dentdale 8 g"),
    ("8 g d", "dentdale 8 g"),
    ("8 de g", "dentdale 8 g"),
    ("8 dent g", "dentdale 8 g"),
    ("f 10 then d g", "f 10 g then dentdale"),
    ("tonic a 9 g", "acheford 9 g tonic"),
    ("ac tonic 9 g", "acheford 9 g tonic"),
    ("f 10 g tonic then a", "f 10 g then acheford tonic"),
    ("f 10 g then ach tonic", "f 10 g then acheford tonic"),
  )
  expect parse_early(line) is :play(_) and parse_early(line) == parse_early(spelled_out)
}

// Returns the reply that's due, from the replies to lines that have no lone d or a.
fn reply_by_the_rules(words: [Str]) -> Text? {
  var so_far = List<Str>()
  for at, word in words {
    is_stray_d = word == "d" and words.get(at - 1) == "8"
    is_stray_a = word == "a" and words.get(at + 1) == "tonic"
    if is_stray_d or is_stray_a {
      // A "then" just before the stray is no mistake, since the stray is its town. It's dropped, or
      // it would be refused below for having none.
      if so_far.last() == "then" { _ = so_far.pop() }

      // If an unknown word here would be the first mistake, then the stray is.
      first = reply_to(so_far.join(" ") + " stop")
      if first != Mistake.unknown("stop").advice() { return first }
      return if is_stray_d { about_d } else { about_a }
    }

    so_far.push(if word == "d" { "dentdale" } else if word == "a" { "acheford" } else { word })
  }

  reply_to(so_far.join(" "))
}

test "in every short line, just the strays are refused, and the first mistake is named" {
  vocabulary: List<Str> = ["a", "d", "f", "8", "8d", "g", "then", "tonic", "x"]
  size = each(1..=5)
  for number in 0..vocabulary.size.pow(size) {
    words =
      List.filled_by(size, at => vocabulary[number / vocabulary.size.pow(at) % vocabulary.size])
    line = words.join(" ")
    expect (line, reply_to(line)) == (line, reply_by_the_rules(words))
  }
}

// Everyday words, which mix all of the above.

fn one_of(edit rng: random.Rng, phrases: [Text]) -> Text { phrases[rng.below(phrases.size)] }

fn ways_to_name(town: Town) -> List<Text> { [town.title, town.name[..1], town.name[..3]] }

// Words a turn as a person might, in any order. They may forget either town.
fn in_everyday_words(turn: Turn, edit rng: random.Rng) -> Text {
  price = turn.plan.price
  var phrases: List<Text> = [
    one_of(edit rng, ways_to_name(turn.plan.town) + [""]),
    one_of(edit rng, ["{price}", "{price}d", "{price} d", "{price}, D", "{price} pence"]),
    one_of(edit rng, [turn.plan.style.name, turn.plan.style.name[..1]]),
  ]
  if turn.plan.sells_tonic {
    phrases.push(one_of(edit rng, ["tonic", "a tonic", "A Tonic", "and a tonic", "the tonic"]))
  }

  if turn.promised_town is some(town) {
    phrases.push("then " + one_of(edit rng, ways_to_name(town) + [""]))
  }

  rng.shuffle(edit phrases)
  phrases.join(one_of(edit rng, [" ", ", "]))
}

test "a plan in everyday words is played as it was meant, or refused" (turn: Turn, seed: Int) {
  var rng = random.new(seed)
  for _ in 0..100 {
    line = in_everyday_words(turn, edit rng)
    command = parse_early(line) catch _ { continue }
    expect (line, command) == (line, :play(turn))
  }
}
