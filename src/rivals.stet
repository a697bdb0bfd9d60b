// The computer's barbers. They decide from the news alone.
import ./news { News, Sufferers }
import ./offers { Barber, Day, Offer, Plan, Style, Visit }
import ./towns { Town, Wealth }
import ./villagers { Temper, Tooth, Villager }

// `counts_on` is the share of willing villagers that a rival expects to turn up. One who counts on
// fewer asks less, to fill the seats.
// `proof_needed` is how confident a forecast has to be before the rival will bet a week on it.
table Rival | barber: Barber | styles: [Style]   | counts_on: F64 | proof_needed: Int {
  fox       | :fox           | [:quick, :gentle] | 0.9            | 3
  widow     | :widow         | [:gentle]         | 1.0            | 6
  hob       | :hob           | [:quick]          | 0.7            | 5
}

// To spoil the player's market, a rival will settle for this share of their best prospect.
const least_share_for_spite = 0.6

// A visit, and the pence that a rival expects from it.
data Prospect { visit: Visit, takings: F64 }

// The rivals set out in turn, so each knows where the earlier ones are going, though not what
// they'll charge. One who is slipping in ahead of the player goes first.
pub fn visits(news: News) -> List<Visit> {
  var chosen = List<Visit>()
  if ambush(news) is some(visit) { chosen.push(visit) }
  for rival in Rival.all {
    if chosen.any(visit => visit.barber == rival.barber) { continue }
    contested = chosen.map(visit => visit.plan.town)
    chosen.push(rival.best_prospect(news, Town.all, :market, contested).visit)
  }

  chosen
}

// Returns a visit to the player's forecast town on the eve of market day. Of the rivals who trust
// the forecast, it's made by the one who gives up least by it.
fn ambush(news: News) -> Visit? {
  forecast = try news.forecast()
  var best: Visit? = none, best_share = least_share_for_spite
  for rival in Rival.all {
    if forecast.confidence < rival.proof_needed { continue }
    early = rival.best_prospect(news, [forecast.town], :eve, [])
    usual = rival.best_prospect(news, Town.all, :market, [])
    if early.takings > best_share * usual.takings {
      best = early.visit
      best_share = early.takings / usual.takings
    }
  }

  best
}

fn Rival.best_prospect(self, news: News, towns: [Town], day: Day, contested: [Town]) -> Prospect {
  var prospects = List<Prospect>()
  for town in towns {
    for style in @styles {
      for price in 1..=Wealth.rich.most {
        visit = Visit { barber: @barber, plan: Plan { town, price, style }, day }
        prospects.push(@prospect(news, visit, contested))
      }
    }
  }

  prospects.max_by(prospect => prospect.takings) else panic("a rival has a town and a style")
}

fn Rival.prospect(self, news: News, visit: Visit, contested: [Town]) -> Prospect {
  offer = visit.offer(news.standing(@barber))
  var customers = 0.0
  for group in news.sufferers {
    share = share_of_trade(group.home == visit.plan.town, contested.has(group.home))
    customers += share * @counts_on * expected_customers(group, offer, news.weeks_left)
  }

  Prospect { visit, takings: min(customers, F64(offer.seats)) * F64(offer.plan.price) }
}

// Returns how much of a town's trade a rival expects to win. Those who have to walk may find
// another barber nearer, and so may those whose town has one already.
table share_of_trade(is_local: Bool, is_contested: Bool) -> F64 {
  true  | false => 1.0
  false | false => 0.7
  true  | true  => 0.5
  false | true  => 0.2
}

// A rival can't see tempers or purses, and so takes each as equally likely.
fn expected_customers(group: Sufferers, offer: Offer, weeks_left: Size) -> F64 {
  least = group.home.wealth.least
  most = group.home.wealth.most
  tooth = Tooth.rotting(group.ache.first_decay)
  willing = Temper.all.count(temper => {
    Villager { home: group.home, temper, purse: most, tooth }.finds_worthwhile(offer, weeks_left)
  })

  can_pay = max(most - max(least, offer.plan.price) + 1, 0)
  F64(group.count * willing * can_pay) / F64(Temper.all.size * (most - least + 1))
}
