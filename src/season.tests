import ./forecast { Forecast }
import ./samples { gently_in, throbbing }
import ./towns { Town }

test "a week moves the barber, fills their purse and changes their reputation" {
  var season = Season.among(List.filled(8, Villager { ..throbbing, home: :crownhill }))
  _ = season.play_week(gently_in(:crownhill, 3))

  // The ride of two legs left time for four teeth.
  expect season.teeth(:you) == 4 and season.takings(:you) == 12
  expect season.standing(:you) == Standing { town: :crownhill, reputation: 24 }
}

test "a tooth that isn't pulled gets a week worse" {
  var season = Season.among(List.filled(4, Villager { ..throbbing, purse: 0 }))
  _ = season.play_week(gently_in(:acheford, 3))
  expect season.villagers.count(villager => villager.tooth == :rotting(4)) == 4
}

test "a season has twelve weeks, and a seed repeats it" {
  var season = Season.new(7), weeks = 0
  expect season == Season.new(7) and season != Season.new(8)
  while not season.is_over() {
    _ = season.play_week(Plan { town: Town.acheford.ahead(weeks), price: 6, style: :quick })
    weeks += 1
  }

  expect weeks == 12
  expect season.takings(:you) == 6 * season.teeth(:you) > 0
}

test "a rival who has forecast your town takes its customers the day before" {
  // These teeth begin to ache in the fourth week.
  var season = Season.among(List.filled(6, Villager { ..throbbing, tooth: :rotting(-3) }))
  plan = gently_in(:acheford, 0)
  for _ in 0..3 { _ = season.play_week(plan) }
  report = season.play_week(plan)
  expect report.eve.offers.map(offer => offer.plan.town) == [:acheford]

  stolen = market.customers(report.eve.choices, report.eve.offers[0])
  expect stolen > 1 and season.teeth(:you) == 6 - stolen
}

// Five villagers in Acheford will pay up to 19d, and the rivals are busy far away.
fn season_after_charging(price: Int) -> Season {
  sore = Villager { ..throbbing, tooth: :rotting(6), purse: 26 }
  far_away = List.filled(90, Villager { ..sore, home: :dentdale })
  var season = Season.among(List.filled(5, sore) + far_away)
  _ = season.play_week(gently_in(:acheford, price))
  expect season.takings(:you) == 5 * price and season.teeth(:you) == 5
  season
}

test "what you charged makes no difference to the rivals, if the same villagers came" {
  var free = season_after_charging(0), dear = season_after_charging(each(1..=19))
  plan = gently_in(:dentdale, 9)
  for _ in 0..2 {
    expect free.news() == dear.news()
    this = free.play_week(plan)
    that = dear.play_week(plan)
    expect this.eve.offers + this.market_day.offers == that.eve.offers + that.market_day.offers
  }
}

test "a bill changes nothing in the week when it's posted, and names just the next" (
  seed: Int,
  plan: Plan,
  town: Town,
) {
  var silent = Season.new(seed), billed = Season.new(seed)
  expect billed.play_week(plan, town) == silent.play_week(plan)
  expect billed.news().your_bill?.town == town
  expect News { ..billed.news(), your_bill: none } == silent.news()

  _ = billed.play_week(plan)
  expect billed.news().your_bill is none
}

test "each broken bill costs 5 points, once, down to 0" {
  var season = Season.among([])
  for left in [15, 10, 5, 0, 0] {
    _ = season.play_week(gently_in(:acheford), :crownhill)
    expect season.play_week(gently_in(:acheford)).your_offer().reputation == left
    expect season.standing(:you).reputation == left
  }
}

test "a broken bill is remembered, however long ago, until another is kept" {
  var season = Season.among([])
  _ = season.play_week(gently_in(:acheford), :crownhill)
  expect season.news().your_bill == Bill { town: :crownhill, is_believed: true }

  for _ in 0..each(0, 1, 8) { _ = season.play_week(gently_in(:acheford)) }
  _ = season.play_week(gently_in(:acheford), :dentdale)
  expect season.news().your_bill == Bill { town: :dentdale, is_believed: false }

  _ = season.play_week(gently_in(:dentdale), :dentdale)
  expect season.news().your_bill == Bill { town: :dentdale, is_believed: true }
}

test "a believed bill replaces the forecast for a week, and habits are learned from real rides" {
  var billed = Season.among([]), silent = Season.among([])
  for week in 1..=5 {
    plan = gently_in(Town.acheford.ahead(week))
    _ = billed.play_week(plan, :acheford)
    _ = silent.play_week(plan)
    expected = if week == 1 {
      Forecast { town: :acheford, clue: :bills, confidence: 6 }
    } else {
      silent.news().forecast()
    }

    expect billed.news().forecast() == expected
  }
}

test "the tonic adds to your takings for its own week, and not to your reputation" {
  var season = Season.among(List.filled(60, throbbing))  // These fill every chair for two weeks.
  plan = gently_in(:acheford, 1)
  _ = season.play_week(Plan { ..plan, sells_tonic: true })
  expect season.takings(:you) == 16 and season.standing(:you).reputation == 24

  expect season.play_week(plan).your_offer().seats == 5
  expect season.takings(:you) == 21 and season.standing(:you).reputation == 29
}
