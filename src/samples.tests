// Plain villagers and offers, for tests to vary.
import ./offers { Barber, Offer, Pence, Plan, Style }
import ./towns { Town }
import ./villagers { Villager }

// A throb is worth 11d to be rid of.
pub const throbbing = Villager { home: :acheford, temper: :steady, purse: 20, tooth: :rotting(3) }

pub fn offer(
  barber: Barber,
  price: Pence,
  style: Style = :gentle,
  town: Town = :acheford,
) -> Offer {
  Offer { barber, plan: Plan { town, price, style }, day: :market, reputation: 0, seats: 5 }
}

pub fn with_tonic(plain: Offer) -> Offer {
  Offer { ..plain, plan: Plan { ..plain.plan, sells_tonic: true } }
}
