// Plays whole seasons with simple strategies, to check that the game rewards what it should.
import ./news { News }
import ./offers { Barber, Plan, Style, trust }
import ./ranking
import ./season { Season }
import ./towns { Town }
import ./villagers { Ache }

const seasons = 12

type Route = stays | tours | doubles_back | dodges

fn Route.next_town(self, news: News) -> Town {
  here = news.standing(:you).town
  match self {
    :stays => :fangfoss
    :tours => here.ahead(1)
    :doubles_back => Town.fangfoss.ahead([0, 1, 0, -1][(11 - news.weeks_left) % 4])
    :dodges => {
      unexpected = Town.all.filter(town => town != news.forecast()?.town)
      unexpected.max_by(town => appeal(news, here, town)) else panic("there are other towns")
    }
  }
}

fn appeal(news: News, here: Town, town: Town) -> Int {
  relief = Ache.all.sum(ache => ache.relief * news.count(town, ache))
  relief * news.mean_purse(town) * (6 - max(here.legs_to(town), 1))
}

// Returns what a twinge is worth, less a cut to fill a quick worker's seats, if the town can pay
// it.
fn fair_price(news: News, town: Town, style: Style) -> Int {
  cut = if style == :quick { 3 } else { 0 }
  worth = Ache.twinge.relief + trust(news.standing(:you).reputation)
  min(worth - cut, news.mean_purse(town))
}

data Record { wins: [Int; 4] = [0; 4], takings: Int = 0, ambushes: Int = 0 }

// The player works gently until the last `quick_weeks`.
fn record_of(route: Route, quick_weeks: Int = 0) -> Record {
  var record = Record {}
  for seed in 0..seasons {
    var season = Season.new(seed)
    while not season.is_over() {
      news = season.news()
      town = route.next_town(news)
      style: Style = if news.weeks_left < quick_weeks { :quick } else { :gentle }
      report = season.play_week(Plan { town, price: fair_price(news, town, style), style })
      record.ambushes += report.eve.offers.count(offer => offer.plan.town == town)
    }

    record.takings += season.takings(:you)
    for barber in ranking.leaders(season) { record.wins[Int(barber)] += 1 }
  }

  record
}

test "without bills or tonic, one who is easy to forecast is often ambushed, and seldom wins" {
  record = record_of(each(Route.stays, Route.tours, Route.doubles_back))
  expect record.ambushes >= 3 * seasons
  expect record.wins[Int(Barber.you)] <= seasons / 4
}

test "every rival wins some seasons" { expect record_of(:tours).wins[1..].all(wins => wins > 0) }

test "a player who dodges the forecast is never ambushed, and usually wins" {
  record = record_of(:dodges)
  expect record.ambushes == 0
  expect record.wins[Int(Barber.you)] > seasons / 2
}

test "it pays to build a reputation first, and spend it at the end" {
  mixed = record_of(:dodges, quick_weeks: 3).takings
  expect mixed > record_of(:dodges, quick_weeks: each(0, 12)).takings
}

// A player who never looks at the board. They ride one lap over and over, and work gently for nine
// weeks and quickly for three.
data FixedRoute { lap: List<Town>, gentle_price: Int, quick_price: Int }

// Bills announce every next stop, and the tonic is sold every week.
table Extras | posts_bills: Bool | sells_tonic: Bool {
  neither    | false             | false
  bills      | true              | false
  tonic      | false             | true
  both       | true              | true
}

fn FixedRoute.stop(self, week: Int) -> Town { @lap[week % @lap.size] }

// A shared win doesn't count.
fn FixedRoute.wins(self, extras: Extras, seed: Int) -> Bool {
  var season = Season.new(seed)
  for week in 0..12 {
    plan = Plan {
      town: @stop(week),
      price: if week < 9 { @gentle_price } else { @quick_price },
      style: if week < 9 { :gentle } else { :quick },
      sells_tonic: extras.sells_tonic,
    }

    _ = season.play_week(
      plan,
      if extras.posts_bills and week < 11 { @stop(week + 1) } else { none },
    )
  }

  ranking.leaders(season) == [Barber.you]
}

// test/balance.sh counts the wins of README.md's routes, which would be too slow here.
fn FixedRoute.is_beatable(self, extras: Extras) -> Bool {
  for seed in 0..200 {
    if not @wins(extras, seed) { return true }
  }

  false
}

test "no lap of one or two weeks is unbeatable, with bills, the tonic, both or neither" {
  set_time_limit(120s)
  var lap = List<Town>()
  for _ in 0..each(1, 2) { lap.push(each(Town.all)) }
  (gentle_price, quick_price) = each((9, 4), (8, 5))
  for extras in Extras.all {
    expect FixedRoute { lap, gentle_price, quick_price }.is_beatable(extras)
  }
}

type Price = Int where 3 <= it <= 12

test "no fixed route of twelve stops is unbeatable, at any prices from 3d to 12d" (
  stops: [Town; 12],
  gentle_price: Price,
  quick_price: Price,
) {
  set_time_limit(120s)
  for extras in Extras.all {
    expect FixedRoute { lap: stops, gentle_price, quick_price }.is_beatable(extras)
  }
}
