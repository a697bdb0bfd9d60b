// The computer's barbers. They decide from the news alone.
import ./news { News, Sufferers }
import ./offers { Barber, Day, Offer, Plan, Style, Visit }
import ./towns { Town, Wealth }
import ./villagers { Temper, Tooth, Villager }

// `counts_on` is the share of willing villagers that a rival expects to turn up. One who counts on
// fewer asks less, to fill the seats.
// `proof_needed` is how confident a forecast has to be before the rival will bet a week on it.
table Rival | barber: Barber | styles: [Style]   | counts_on: F64 | proof_needed: Int {
  fox       | :fox           | [:quick, :gentle] | 0.9            | 3
  widow     | :widow         | [:gentle]         | 1.0            | 6
  hob       | :hob           | [:quick]          | 0.7            | 5
}

// What it's worth to a rival, over and above the fee, to take a customer from under the player.
const spite_per_tooth = 4

// A visit, and what a rival expects it to be worth, in pence.
data Prospect { visit: Visit, worth: F64 }

// The rivals set out in turn, so each knows where the earlier ones are going, though not what
// they'll charge. One who is slipping in ahead of the player goes first.
pub fn visits(news: News) -> List<Visit> {
  // Each rival makes just one visit, and none of them does so in the player's name.
  claim every barber: Barber {
    result.count(visit => visit.barber == barber) == if barber == :you { 0 } else { 1 }
  }

  // At most one slips in, and only in the town that's forecast.
  claim result.count(visit => visit.day == :eve) <= 1
  claim every visit in result {
    visit.day == :market or visit.plan.town == news.forecast()?.town
  }

  claim every visit in result { not visit.plan.sells_tonic }

  var chosen = List<Visit>()
  if ambush(news) is some(visit) { chosen.push(visit) }
  for rival in Rival.all {
    if chosen.any(visit => visit.barber == rival.barber) { continue }
    contested = chosen.map(visit => visit.plan.town)
    chosen.push(rival.best_prospect(news, Town.all, :market, contested).visit)
  }

  chosen
}

// Returns a visit to the player's forecast town on the eve of market day. Of the rivals who trust
// the forecast, it's made by the one who gains most by it.
fn ambush(news: News) -> Visit? {
  claim if result is some(visit) {
    visit.barber != :you and not visit.plan.sells_tonic and visit.plan.town == news.forecast()?.town
  }

  forecast = try news.forecast()
  var best: Visit? = none, best_gain = 0.0
  for rival in Rival.all {
    if forecast.confidence < rival.proof_needed { continue }
    early = rival.best_prospect(news, [forecast.town], :eve, [])
    gain = early.worth - rival.best_prospect(news, Town.all, :market, []).worth
    if gain > best_gain {
      best = early.visit
      best_gain = gain
    }
  }

  best
}

fn Rival.best_prospect(self, news: News, towns: [Town], day: Day, contested: [Town]) -> Prospect {
  claim result.visit.barber == @barber and result.visit.day == day
  claim towns.has(result.visit.plan.town) and not result.visit.plan.sells_tonic

  var prospects = List<Prospect>()
  for town in towns {
    for style in @styles {
      for price in 1..=Wealth.rich.most {
        visit = Visit { barber: @barber, plan: Plan { town, price, style }, day }
        prospects.push(@prospect(news, visit, contested))
      }
    }
  }

  prospects.max_by(prospect => prospect.worth) else panic("a rival has a town and a style")
}

fn Rival.prospect(self, news: News, visit: Visit, contested: [Town]) -> Prospect {
  claim result.visit == visit

  offer = visit.offer(news.standing(@barber))
  var customers = 0.0
  for group in news.sufferers {
    share = share_of_trade(group.home == visit.plan.town, contested.has(group.home))
    customers += share * @counts_on * expected_customers(news, group, offer)
  }

  per_tooth = offer.plan.price + if visit.day == :eve { spite_per_tooth } else { 0 }
  Prospect { visit, worth: min(customers, F64(offer.seats)) * F64(per_tooth) }
}

// Returns how much of a town's trade a rival expects to win. Those who have to walk may find
// another barber nearer, and so may those whose town has one already.
table share_of_trade(is_local: Bool, is_contested: Bool) -> F64 {
  true  | false => 1.0
  false | false => 0.7
  true  | true  => 0.5
  false | true  => 0.2
}

// A rival can't see anyone's temper or purse. So each temper is taken as equally likely, and so is
// each purse within half of the town's mean.
fn expected_customers(news: News, group: Sufferers, offer: Offer) -> F64 {
  tooth = Tooth.rotting(group.ache.first_decay)
  willing = Temper.all.count(temper => {
    well_off = Villager { home: group.home, temper, purse: Wealth.rich.most, tooth }
    well_off.finds_worthwhile(offer, news.outlook(offer.day))
  })

  mean = news.mean_purse(group.home)
  least = mean - mean / 2
  most = mean + mean / 2
  can_pay = max(most - max(least, offer.plan.price) + 1, 0)
  F64(group.count * willing * can_pay) / F64(Temper.all.size * (most - least + 1))
}
