import ./bills { Bill }
import ./forecast { Ride }
import ./offers { Standing }
import ./samples { news_of, throbbing }
import ./towns { Purse }

fn crowd(home: Town, count: Size, decay: Int = 3, purse: Purse = 20) -> List<Villager> {
  List.filled(count, Villager { ..throbbing, home, purse, tooth: :rotting(decay) })
}

test "each rival makes one visit in their own style, even when nobody aches" {
  chosen = visits(news_of(crowd(:crownhill, each(0, 10))))
  expect chosen.map(visit => visit.barber) == [:fox, :widow, :hob]
  expect chosen[1].plan.style == :gentle and chosen[2].plan.style == :quick
}

test "rivals go where the aches are" {
  town = each(Town.all)
  expect visits(news_of(crowd(town, 12))).all(visit => visit.plan.town == town)
}

test "rivals pass over a rich town where only the poor still ache" {
  chosen = visits(news_of(crowd(:fangfoss, 12, purse: 2) + crowd(:bridgework, 9, purse: 12)))
  expect chosen[0].plan.town == :bridgework
}

test "a rival would sooner have a town to themselves" {
  chosen = visits(news_of(crowd(:crownhill, 6) + crowd(:fangfoss, 6)))
  expect chosen[0].plan.town != chosen[1].plan.town
}

test "rivals charge more for worse aches, and for fuller purses" {
  for rival in 0..3 {
    dear = visits(news_of(crowd(:fangfoss, 12, decay: 6)))[rival].plan.price
    expect visits(news_of(crowd(:fangfoss, 12, decay: 0)))[rival].plan.price < dear
    expect visits(news_of(crowd(:fangfoss, 12, decay: 6, purse: 6)))[rival].plan.price < dear
  }
}

// The player has stayed in Acheford for this many weeks.
fn after_staying(weeks: Size, villagers: [Villager]) -> News {
  ride = Ride { from: :acheford, to: :acheford, sorest: :dentdale }
  News { ..news_of(villagers), your_rides: List.filled(weeks, ride) }
}

fn early_towns(news: News) -> List<Town> {
  visits(news).filter(visit => visit.day == :eve).map(visit => visit.plan.town)
}

test "one rival slips in ahead of a player whose habit has shown" {
  villagers = crowd(:acheford, 10) + crowd(:fangfoss, 10)
  expect early_towns(after_staying(each(0, 1), villagers)) == []
  expect early_towns(after_staying(each(2..6), villagers)) == [:acheford]
}

test "no rival wastes a week on a town with nothing to steal" {
  expect early_towns(after_staying(5, crowd(:fangfoss, each(0, 10)))) == []
}

test "a believed bill draws the ambush, whatever the player's habits" {
  news = after_staying(each(0, 5), crowd(:acheford, 10) + crowd(:fangfoss, 10))
  bill = Bill { town: :fangfoss, is_believed: true }
  expect early_towns(News { ..news, your_bill: bill }) == [:fangfoss]
}

test "a rival who slips in on a bill allows for the 3d that its town holds out for" {
  // In the last week the thrifty hold out for nothing, and the habit is as sure as a bill.
  by_habit = News { ..after_staying(5, crowd(:acheford, 10, decay: 6, purse: 26)), weeks_left: 0 }
  by_bill = News { ..by_habit, your_bill: Bill { town: :acheford, is_believed: true } }
  price_on = Day.all.map(day => [by_habit, by_bill].map(news => {
    Rival.widow.best_prospect(news, [:acheford], day, []).visit.plan.price
  }))

  expect price_on[Int(Day.eve)] == [19, 16]
  expect price_on[Int(Day.market)] == [19, 19]
}

test "rivals pay no heed to a doubted bill" {
  news = after_staying(each(0, 5), crowd(:acheford, 10) + crowd(:fangfoss, 10))
  bill = Bill { town: each(Town.all), is_believed: false }
  expect visits(News { ..news, your_bill: bill }) == visits(news)
}

test "a rival goes by their own standing, and nobody else's" (yours: Standing, hobs: Standing) {
  news = after_staying(each(0, 5), crowd(:acheford, 10) + crowd(:fangfoss, 10))
  var changed = copy news
  changed.standings[Int(Barber.you)] = yours
  expect visits(changed) == visits(news)

  changed.standings[Int(Barber.hob)] = hobs
  expect Rival.fox.best_prospect(changed, Town.all, :market, []).visit
    == Rival.fox.best_prospect(news, Town.all, :market, []).visit
}
