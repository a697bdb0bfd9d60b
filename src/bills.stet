// The bills that the player posts, to promise a town for the next week.
import ./offers { Offer, Plan, Standing }
import ./towns { Town }

pub const cost_of_breaking = 5  // This is in points of reputation.

// A bill in the week that it names, as the news gives it. A Season keeps only the town, and works
// out `is_believed` from whether the player's word is good.
pub data Bill { town: Town, is_believed: Bool }

pub fn Bill.is_kept_by(self, plan: Plan) -> Bool { plan.town == @town }

// Returns where the player stands as they begin work in a town, for claims to use.
pub spec fn standing_to_work(standing: Standing, promised: Town?, town: Town) -> Standing {
  if promised is none or promised == town { return standing }
  Standing { ..standing, reputation: max(standing.reputation - 5, 0) }
}

// Returns the player's offer as the villagers find it, once the bill has been kept or broken.
pub fn Bill.settle(self, offer: Offer) -> Offer {
  if @is_kept_by(offer.plan) { return Offer { ..offer, is_as_promised: true } }
  Offer { ..offer, reputation: max(offer.reputation - cost_of_breaking, 0) }
}
