import ./news { survey }
import ./offers { Standing }
import ./samples { throbbing }

// Every barber is in Acheford.
fn news_of(villagers: [Villager]) -> News {
  standings = [Standing { town: :acheford, reputation: 20 }; 4]
  News { weeks_left: 5, sufferers: survey(villagers), standings }
}

fn crowd(home: Town, count: Size, decay: Int = 3) -> List<Villager> {
  List.filled(count, Villager { ..throbbing, home, tooth: :rotting(decay) })
}

test "each rival makes one visit in their own style, even when nobody aches" {
  chosen = visits(news_of(crowd(:crownhill, each(0, 10))))
  expect chosen.map(visit => visit.barber) == [:fox, :widow, :hob]
  expect chosen[1].plan.style == :gentle and chosen[2].plan.style == :quick
}

test "rivals go where the aches are" {
  town = each(Town.all)
  expect visits(news_of(crowd(town, 12))).all(visit => visit.plan.town == town)
}

test "a rival would sooner have a town to themselves" {
  chosen = visits(news_of(crowd(:crownhill, 6) + crowd(:fangfoss, 6)))
  expect chosen[0].plan.town != chosen[1].plan.town
}

test "rivals charge more for worse aches, and for fuller purses" {
  for rival in 0..3 {
    dear = visits(news_of(crowd(:fangfoss, 12, decay: 6)))[rival].plan.price
    expect visits(news_of(crowd(:fangfoss, 12, decay: 0)))[rival].plan.price < dear
    expect visits(news_of(crowd(:bridgework, 12, decay: 6)))[rival].plan.price < dear
  }
}
