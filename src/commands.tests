test "a plan may be written in full or cut short, in any order" {
  line = each("Crownhill 9 gentle", "c 9 g", "  GENTLY, crown, 9d ", "9\tg\tc")
  expect parse(line) == :play(Plan { town: :crownhill, price: 9, style: :gentle })
}

test "every plan can be typed, by names or by initials" (plan: Plan) {
  expect parse("{plan.town.title} {plan.price}d {plan.style.name}") == :play(plan)
  expect parse("{plan.town.name[..1]} {plan.price} {plan.style.name[..1]}") == :play(plan)
}

test "the other commands" {
  expect parse("") == :look and parse("look") == :look
  expect parse("Help") == :help and parse("?") == :help
  expect parse(" quit ") == :quit
}

test "a plan with a part missing, repeated or unknown is refused" {
  expect parse("9 g") fails :missing(:town)
  expect parse("q") fails :missing(:town)
  expect parse("c g") fails :missing(:price)
  expect parse("c 9") fails :missing(:style)
  expect parse("c d 9 g") fails :repeated(:town)
  expect parse("c 9 10 g") fails :repeated(:price)
  expect parse("c 9 g q") fails :repeated(:style)
  expect parse("london 9 g") fails :unknown("london")
}

test "a price is a whole number, from 0 up" {
  expect parse("a 0 q") == :play(Plan { town: :acheford, price: 0, style: :quick })
  price = each("-1", "2.5", "9dd", "99999999999999999999")
  expect parse("a {price} q") fails :bad_price
}

test "no line makes the parser panic" (line: Text) {
  _ = parse(line) catch mistake { expect not mistake.advice().is_empty() }
}

test "advice doesn't pass control characters to the terminal" {
  expect not Mistake.unknown("\u{1b}[J").advice().contains("\u{1b}")
}
