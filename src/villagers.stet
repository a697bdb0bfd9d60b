// A villager, their one bad tooth, and how they choose a barber.
import random
import ./offers { Offer, Pence, Style, trust }
import ./towns { Purse, Town, distance }

// `relief` is what it's worth to be rid of the ache, in pence.
pub table Ache | relief: Int | first_decay: Int {
  twinge       | 6           | 0
  throb        | 11          | 3
  agony        | 17          | 6
}

// Decay grows with the weeks, and the tooth begins to ache when it reaches 0.
pub type Tooth = rotting(decay: Int) | pulled

pub fn Tooth.ache(self) -> Ache? {
  claim if self == :pulled { result is none }
  claim (result?.relief else 0) == pain(self)

  :rotting(decay) = self else return none
  Ache.all.last_where(ache => ache.first_decay <= decay)
}

pub type Temper = steady | timid | thrifty

// Returns how many pence the fear of the pliers takes off an offer.
pub table dread(temper: Temper, style: Style) -> Pence {
  _      | :gentle => 0
  :timid | :quick  => 6
  _      | :quick  => 1
}

pub const most_patience = 4
pub const patience_for_bills = 3

// What the villagers have to look forward to, if they wait today.
pub data Outlook {
  weeks_left: Size,
  awaiting_you: Town? = none,  // The town that expects the player tomorrow.
}

pub data Villager { home: Town, temper: Temper, purse: Purse, tooth: Tooth }

pub const villagers_per_town = 40

// Returns everyone on the circuit, in the order in which they queue.
pub fn populate(edit rng: random.Rng) -> List<Villager> {
  var villagers = List<Villager>()
  for home in Town.all {
    for _ in 0..villagers_per_town {
      villagers.push(Villager {
        home,
        temper: Temper.all[rng.below(Temper.all.size)],
        purse: rng.between(home.wealth.least, home.wealth.most),
        tooth: :rotting(rng.between(-9, 6)),
      })
    }
  }

  rng.shuffle(edit villagers)
  villagers
}

// The sums that `help` tells the player, for claims to use. They spell out their own numbers, so
// that a slip in the game's tables or functions can't change them too.
pub spec fn pain(tooth: Tooth) -> Int {
  :rotting(decay) = tooth else return 0
  if decay < 0 { 0 } else if decay < 3 { 6 } else if decay < 6 { 11 } else { 17 }
}

pub spec fn worth(villager: Villager, offer: Offer) -> Int {
  per_leg = if offer.is_as_promised { 2 } else if offer.day == :eve { 8 } else { 4 }
  walk = distance(villager.home, offer.plan.town) * per_leg
  fear = if offer.plan.style == :gentle { 0 } else if villager.temper == :timid { 6 } else { 1 }
  pain(villager.tooth) + offer.reputation / 10 - walk - fear - offer.plan.price
}

pub spec fn is_worth_it(villager: Villager, offer: Offer, outlook: Outlook) -> Bool {
  wanted = if villager.temper == :thrifty { min(outlook.weeks_left, 4) } else { 0 }
  pain(villager.tooth) > 0
    and offer.plan.price <= villager.purse
    and worth(villager, offer) >= wanted
    and (villager.home != outlook.awaiting_you or worth(villager, offer) >= 3)
}

pub fn Villager.is_aching(self) -> Bool {
  claim result == (pain(@tooth) > 0)

  @tooth.ache() is not none
}

pub fn Villager.could_take(self, offer: Offer) -> Bool {
  claim result == (pain(@tooth) > 0 and offer.plan.price <= @purse)

  @is_aching() and offer.plan.price <= @purse
}

// Returns what the villager would gain by the offer, in pence. This is inline since the rivals call
// it for every plan that they weigh.
pub inline fn Villager.gain(self, offer: Offer) -> Int {
  require @could_take(offer)
  claim result == worth(self, offer)

  ache = @tooth.ache() else panic("only a villager with an ache could take an offer")
  walk = @home.legs_to(offer.plan.town) * offer.pence_per_leg()
  ache.relief + trust(offer.reputation) - walk - dread(@temper, offer.plan.style) - offer.plan.price
}

// Returns what the villager expects to gain by waiting. The thrifty hope for a cheaper visitor,
// though less as the season runs out, and a town that expects the player hopes for them.
pub fn Villager.hope(self, outlook: Outlook) -> Pence {
  thrift = if @temper == :thrifty { min(outlook.weeks_left, most_patience) } else { 0 }
  if @home == outlook.awaiting_you { max(thrift, patience_for_bills) } else { thrift }
}

pub fn Villager.finds_worthwhile(self, offer: Offer, outlook: Outlook) -> Bool {
  claim result == is_worth_it(self, offer, outlook)

  @could_take(offer) and @gain(offer) >= @hope(outlook)
}

// Returns the offer that the villager takes, or none if they wait. The first of equals wins.
pub fn Villager.choose(self, offers: [Offer], outlook: Outlook) -> Offer? {
  // They wait only if no offer is worth it, and otherwise no offer beats the one that they take.
  claim (result is none) == offers.all(offer => not @finds_worthwhile(offer, outlook))
  claim if result is some(chosen) {
    offers.has(chosen) and @finds_worthwhile(chosen, outlook) and every other in offers {
      if @could_take(other) { @gain(other) <= @gain(chosen) }
    }
  }

  // Nobody takes an offer that they can't pay for, or for a tooth that's gone.
  claim if result is some(chosen) { chosen.plan.price <= @purse and @tooth != :pulled }

  // Nobody with a quiet tooth is a customer, and the best of names adds only 6d to what they'll
  // pay.
  claim if result is some(chosen) { pain(@tooth) > 0 and chosen.plan.price <= pain(@tooth) + 6 }

  offers.filter(offer => @finds_worthwhile(offer, outlook)).max_by(offer => @gain(offer))
}

// Nobody pays more than they need to: of two offers that differ only in price, the dearer is never
// taken, whoever makes it.
pub proof fn the_dearer_twin_is_never_taken(
  villager: Villager,
  offers: [Offer],
  cheap: Offer,
  dear: Offer,
  outlook: Outlook,
) {
  require offers.has(cheap), dear.plan.price > cheap.plan.price
  require dear.plan.town == cheap.plan.town, dear.plan.style == cheap.plan.style
  require dear.day == cheap.day, dear.reputation == cheap.reputation
  require dear.is_as_promised == cheap.is_as_promised

  claim villager.choose(offers, outlook) != dear
}

pub spec fn is_week_older(before: Villager, after: Villager) -> Bool {
  :rotting(decay) = before.tooth else return after == before
  after.tooth is :rotting(worse)
    and worse == decay + 1
    and after == Villager { ..before, tooth: after.tooth }
}

pub fn Villager.rot(edit self, weeks: Size) {
  claim (@tooth == :pulled) == (old @tooth == :pulled)
  claim self == Villager { ..old self, tooth: @tooth }
  claim if old @tooth is :rotting(decay) { @tooth is :rotting(worse) and worse == decay + weeks }

  if @tooth is :rotting(decay) { @tooth = :rotting(decay + weeks) }
}
