// Plain villagers, plans, offers, routes and news, for tests to vary.
import ./forecast { Ride }
import ./news { News, mean_purses, survey }
import ./offers { Barber, Offer, Pence, Plan, Standing, Style }
import ./towns { Town }
import ./villagers { Villager }

// A throb is worth 11d to be rid of.
pub const throbbing = Villager { home: :acheford, temper: :steady, purse: 20, tooth: :rotting(3) }

pub fn gently_in(town: Town, price: Pence = 9) -> Plan { Plan { town, price, style: :gentle } }

pub fn offer(
  barber: Barber,
  price: Pence,
  style: Style = :gentle,
  town: Town = :acheford,
) -> Offer {
  Offer { barber, plan: Plan { town, price, style }, day: :market, reputation: 0, seats: 5 }
}

pub fn with_tonic(plain: Offer) -> Offer {
  Offer { ..plain, plan: Plan { ..plain.plan, sells_tonic: true } }
}

// Returns the rides along a route of initials. The same town always aches most.
pub fn rides_along(route: Str, sorest: Town = :fangfoss) -> List<Ride> {
  towns = route.bytes.map(initial => Town.all[Int(initial - 'a')])
  List.filled_by(towns.size - 1, at => Ride { from: towns[at], to: towns[at + 1], sorest })
}

// Every barber is in Acheford.
pub fn news_of(villagers: [Villager]) -> News {
  News {
    weeks_left: 5,
    sufferers: survey(villagers),
    mean_purses: mean_purses(villagers),
    standings: List.filled(4, Standing { town: :acheford, reputation: 20 }),
    your_rides: [],
  }
}
