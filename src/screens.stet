// The welcome, the prompt, the board, the week's table and the closing, as text that fits in 80
// columns. The rest of what the game says is in help.stet, in gossip.stet for the week's news, and
// in commands.stet for the replies to mistakes.
import unicode { format_table, truncate }
import ./bills { Bill }
import ./market
import ./news { News }
import ./offers { Barber, Day, Style, seats_after, trust }
import ./ranking
import ./season { DayReport, Season, WeekReport, weeks_in_season }
import ./towns { Town }
import ./villagers { Ache }

pub const prompt = "Your town, price and style? (such as \"acheford 8 gentle\" or \"a 8 g\")"

pub fn welcome(seed: Int) -> Text {
  """
    BARBERS ON MARKET DAY (season {seed})

    Six towns lie on a ring road, and everyone in them has one bad tooth. You have
    {weeks_in_season} market days and a pair of pliers. The barber who takes the most pence wins.
    Against you ride Widow Clove, who is gentle and dear; Hasty Hob, who is neither;
    and Doctor Fox, who would very much like to know where you're going next.
    Type "help" to learn how villagers choose, or "quit" to close the season.
    Add "then" and a town to a plan to post bills there for next week.
    """
}

pub fn board(news: News) -> Text {
  you = news.standing(:you)
  var rows: List<List<Text>> = [
    ["Town", "Purse", "Twinge", "Throb", "Agony", "Seats q/g", "Now here"],
  ]
  for town in Town.all {
    ride = you.town.legs_to(town)
    here = Barber.all.filter(barber => news.standing(barber).town == town)
    rows.push(
      [town.title, "{news.mean_purse(town)}d"]
        + Ache.all.map(ache => count_or_dot(news.count(town, ache)))
        + ["{seats_after(ride, :quick)}/{seats_after(ride, :gentle)}"]
        + [here.map(barber => barber.nickname).join(", ")]
    )
  }

  screen = """

    === Week {weeks_in_season - news.weeks_left} of {weeks_in_season} ===
    {format_table(rows, [:left, :right, :right, :right, :right, :right]).trim_end()}
    Your reputation is {you.reputation}, which is worth {trust(you.reputation)}d to a customer.
    """

  if news.your_bill is some(bill) { "{screen}\n{reminder(bill)}" } else { screen }
}

fn reminder(bill: Bill) -> Text {
  doubt = if bill.is_believed { "" } else { ", but your word is in doubt" }
  "Your bills promise {bill.town.title} this week{doubt}."
}

fn count_or_dot(count: Size) -> Text {
  if count == 0 { "." } else { "{count}" }
}

const columns_for_price = 10  // This is what the widest row leaves of an 80-column line.

// `season` is as the week left it.
pub fn week(report: WeekReport, season: Season) -> Text {
  var rows: List<List<Text>> = [
    ["Barber", "Town", "Day", "Offer", "Teeth", "Took", "In all", "Repute"],
  ]
  for day in [report.eve, report.market_day] {
    sales = market.sales(day.choices)
    for offer in day.offers {
      teeth = market.customers(day.choices, offer)
      rows.push([
        offer.barber.title,
        offer.plan.town.title,
        offer.day.name,
        "{truncate("{offer.plan.price}", columns_for_price)}d {offer.plan.style.name}",
        "{teeth}/{offer.seats}",
        "{market.takings(sales, offer.barber)}d",
        "{season.takings(offer.barber)}d",
        "{season.standing(offer.barber).reputation}",
      ])
    }
  }

  "\n" + format_table(rows, [:left, :left, :left, :left, :right, :right, :right, :right]).trim_end()
}

pub fn closing(season: Season) -> Text {
  var rows: List<List<Text>> = [["Barber", "Teeth", "Repute", "Takings"]]
  for barber in ranking.by_takings(season) {
    rows.push([
      barber.title,
      "{season.teeth(barber)}",
      "{season.standing(barber).reputation}",
      "{season.takings(barber)}d",
    ])
  }

  aching = season.villagers.count(villager => villager.is_aching())
  """

    === The season closes after {season.weeks_played.with_noun("week", "weeks")} ===
    {format_table(rows, [:left, :right, :right, :right]).trim_end()}
    {verdict(season)} {aching.with_noun("villager still aches", "villagers still ache")}.
    """
}

fn verdict(season: Season) -> Text {
  // A barber is called the winner just when they've taken more than each of the others.
  claim (result == "You win the season!") == has_won(:you, season)
  claim (result == "Doctor Fox wins the season.") == has_won(:fox, season)
  claim (result == "Widow Clove wins the season.") == has_won(:widow, season)
  claim (result == "Hasty Hob wins the season.") == has_won(:hob, season)

  winners = ranking.leaders(season)
  match winners[..] {
    [:you] => "You win the season!"
    [winner] => "{winner.title} wins the season."
    else => "It's a tie: {winners.map(barber => barber.nickname).join(", ")}."
  }
}

spec fn has_won(barber: Barber, season: Season) -> Bool {
  Barber.all.all(other => other == barber or ranking.outearned(season, barber, other))
}
