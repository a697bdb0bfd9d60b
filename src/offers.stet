// The barbers, and what they offer the villagers.
import ./towns { Legs, Town, distance }

pub type Pence = Int where it >= 0

pub table Barber | title: Str    | nickname: Str | home: Town {
  you            | "You"         | "You"         | :acheford
  fox            | "Doctor Fox"  | "Fox"         | :dentdale
  widow          | "Widow Clove" | "Clove"       | :crownhill
  hob            | "Hasty Hob"   | "Hob"         | :eyetooth
}

// `talk` is what each pull does to the barber's reputation.
pub table Style | hours_per_tooth: Int | talk: Int {
  quick         | 1                    | -1
  gentle        | 2                    | 1
}

// A walk costs a villager less on market day, when there are other reasons to go to town.
pub table Day | pence_per_leg: Int {
  eve         | 8
  market      | 4
}

pub const best_reputation = 60
pub const first_reputation = 20
pub const points_per_penny = 10

pub type Reputation = Int where 0 <= it <= best_reputation

// What a barber decides each week.
pub data Plan { town: Town, price: Pence, style: Style, sells_tonic: Bool = false }

// A plan, with who has made it and the day on which they'll work.
pub data Visit { barber: Barber, plan: Plan, day: Day }

// Where a barber is between visits, and how they're thought of.
pub data Standing { town: Town, reputation: Reputation }

// A visit as the villagers find it.
pub data Offer {
  barber: Barber,
  plan: Plan,
  day: Day,
  reputation: Reputation,
  seats: Size,
  is_as_promised: Bool = false,  // The barber's own bills named this town.
}

pub const pence_per_promised_leg = 2

// Returns what each leg of the walk to this barber's chair costs a villager.
pub fn Offer.pence_per_leg(self) -> Int {
  if @is_as_promised { pence_per_promised_leg } else { @day.pence_per_leg }
}

const working_hours = 10
const hours_per_leg = 2
pub const hours_of_patter = 2  // This is what it takes to sell the tonic.

// Returns how many teeth there's time for after a ride. Its first leg is ridden before dawn.
pub fn seats_after(ride: Legs, style: Style, sells_tonic: Bool = false) -> Size {
  claim result > 0
  claim result * style.hours_per_tooth + max(ride - 1, 0) * hours_per_leg
    == if sells_tonic { working_hours - hours_of_patter } else { working_hours }

  patter = if sells_tonic { hours_of_patter } else { 0 }
  (working_hours - patter - max(ride - 1, 0) * hours_per_leg) / style.hours_per_tooth
}

// Says that the offer is that of a barber who set out with this standing: it has their reputation,
// and its seats fill the hours that the ride and any patter have left.
pub spec fn is_made_from(standing: Standing, offer: Offer) -> Bool {
  pulling = offer.seats * if offer.plan.style == :gentle { 2 } else { 1 }
  riding = max(distance(standing.town, offer.plan.town) - 1, 0) * 2
  patter = if offer.plan.sells_tonic { 2 } else { 0 }
  pulling + riding + patter == 10 and offer.reputation == standing.reputation
}

// Says that this is where the barber stands, after pulling so many teeth under the offer.
pub spec fn is_left_by(offer: Offer, teeth: Int, standing: Standing) -> Bool {
  talk = if offer.plan.style == :gentle { teeth } else { -teeth }
  standing.town == offer.plan.town
    and standing.reputation == min(max(offer.reputation + talk, 0), 60)
}

pub fn Visit.offer(self, standing: Standing) -> Offer {
  claim result.barber == @barber and result.plan == @plan and result.day == @day
  claim is_made_from(standing, result) and not result.is_as_promised

  seats = seats_after(standing.town.legs_to(@plan.town), @plan.style, @plan.sells_tonic)
  Offer { barber: @barber, plan: @plan, day: @day, reputation: standing.reputation, seats }
}

// Returns how much more a villager will pay a barber with this reputation.
pub fn trust(reputation: Reputation) -> Pence { reputation / points_per_penny }

// A reputation stops at the ends of its scale.
pub fn reputation_after(reputation: Reputation, style: Style, teeth: Size) -> Reputation {
  (reputation + style.talk * teeth).clamp(0, best_reputation)
}

test "quick work and a short ride leave time for more teeth" {
  expect [0, 1, 2, 3].map(ride => seats_after(ride, :quick)) == [10, 10, 8, 6]
  expect [0, 1, 2, 3].map(ride => seats_after(ride, :gentle)) == [5, 5, 4, 3]
}

test "the patter costs two quick seats or one gentle, however long the ride" {
  expect [0, 1, 2, 3].map(ride => seats_after(ride, :quick, sells_tonic: true)) == [8, 8, 6, 4]
  expect [0, 1, 2, 3].map(ride => seats_after(ride, :gentle, sells_tonic: true)) == [4, 4, 3, 2]
}

test "gentle work builds a reputation, and quick work spends it" {
  expect reputation_after(20, :gentle, 5) == 25
  expect reputation_after(20, :quick, 7) == 13
  expect reputation_after(20, :quick, 0) == 20
  expect reputation_after(58, :gentle, 5) == 60
  expect reputation_after(3, :quick, 10) == 0
}
