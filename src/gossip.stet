// What the player hears after market day, so that they can learn from it.
import ./forecast { Clue }
import ./market { pence_per_bottle }
import ./news { News }
import ./offers { Barber, Offer }
import ./season { WeekReport }
import ./villagers { Outlook, Villager }

// Why a villager with an ache went to nobody.
table Excuse   | words: Str {
  no_seat      | "would have come, but you had no seat left"
  holding_out  | "held out for a cheaper visitor"
  too_poor     | "couldn't pay your price"
  not_worth_it | "thought the ache the lesser evil"
}

table rumor(clue: Clue) -> Str {
  :habit(:keeps_stride)   => "each week you ride just as you did the last"
  :habit(:retraces_route) => "you always take the same road"
  :habit(:chases_aches)   => "you always go where it hurts most"
  :bills                  => "your bills gave you away"
}

fn excuse(villager: Villager, yours: Offer, outlook: Outlook) -> Excuse {
  if not villager.could_take(yours) { return :too_poor }
  if villager.gain(yours) < 0 { return :not_worth_it }
  if villager.finds_worthwhile(yours, outlook) { :no_seat } else { :holding_out }
}

// `news` is from the start of the week.
pub fn lines(news: News, report: WeekReport) -> List<Text> {
  yours = report.your_offer()
  bill_lines(news, yours)
    + ambush_lines(news, report, yours)
    + town_lines(news, report, yours)
    + tonic_lines(report, yours)
}

fn bill_lines(news: News, yours: Offer) -> List<Text> {
  bill = news.your_bill else return []
  town = bill.town.title
  if bill.is_kept_by(yours.plan) { return ["You kept your word to {town}."] }
  ["You broke your word to {town}, and began work with a repute of {yours.reputation}."]
}

fn ambush_lines(news: News, report: WeekReport, yours: Offer) -> List<Text> {
  early = report.eve.offers.first() else return []
  forecast = news.forecast() else panic("a rival only slips in on a forecast")
  rival = early.barber.title
  town = early.plan.town.title
  if early.plan.town != yours.plan.town {
    return ["{rival} hurried to {town} to get there before you, and guessed wrong."]
  }

  ["{rival} slipped into {town} a day ahead of you!", "The word is that {rumor(forecast.clue)}."]
}

// Accounts for everyone in the player's town who began the week with an ache.
fn town_lines(news: News, report: WeekReport, yours: Offer) -> List<Text> {
  var served_by = List<Barber>(), excuses = List<Excuse>()
  for at, villager in report.eve.villagers {
    if villager.home != yours.plan.town or not villager.is_aching() { continue }
    match report.eve.choices[at] else report.market_day.choices[at] {
      some(sale) => served_by.push(sale.offer.barber)
      none => excuses.push(excuse(villager, yours, news.outlook(:market)))
    }
  }

  aching = served_by.size + excuses.size
  town = yours.plan.town.title
  var told: List<Text> = [
    if aching == 0 { "Nobody ached in {town}." } else { "Of the {aching} who ached in {town}:" },
  ]

  for barber in Barber.all {
    words = if barber == :you { "sat in your chair" } else { "went to {barber.title}" }
    tally(edit told, served_by.count(each => each == barber), words)
  }

  for reason in Excuse.all {
    tally(edit told, excuses.count(each => each == reason), reason.words)
  }

  locals = served_by.count(each => each == :you)
  walkers = market.customers(report.market_day.choices, yours) - locals
  if walkers > 0 { told.push("{walkers} walked in from elsewhere to see you.") }
  told
}

fn tonic_lines(report: WeekReport, yours: Offer) -> List<Text> {
  if not yours.plan.sells_tonic { return [] }
  sold = bottles_line(market.bottles_sold(report.market_day.choices))
  short = market.short_of_a_bottle(report.market_day.choices)
  if short == 0 { return [sold] }
  ["{short} of your customers had too little left for a bottle.", sold]
}

fn bottles_line(bottles: Size) -> Text {
  if bottles == 0 { return "You sold no tonic." }
  "You sold {bottles.with_noun("bottle", "bottles")} of tonic for {bottles * pence_per_bottle}d."
}

fn tally(edit told: List<Text>, count: Size, words: Str) {
  if count > 0 { told.push("{"{count}".pad_start(4)} {words}") }
}
