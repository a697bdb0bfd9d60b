// Guesses the player's next town, from their bills or by trying a few habits against the weeks gone
// by.
import ./towns { Town }

// One of the player's journeys. `sorest` is the town that ached most when they set out.
pub data Ride { from: Town, to: Town, sorest: Town }

pub type Habit = keeps_stride | retraces_route | chases_aches

// A habit scores for each of the last three weeks that it would have called, latest first.
const points_for_hit = [3, 2, 1]

// What a forecast goes by.
pub type Clue = habit(Habit) | bills

// `confidence` is on the scale of a habit's score, from 1 to 6.
pub data Forecast { town: Town, clue: Clue, confidence: Int }

// A bill that's believed is as sure as a habit that has called every week.
pub fn from_bills(town: Town) -> Forecast {
  Forecast { town, clue: :bills, confidence: points_for_hit.sum() }
}

// Returns the earlier ride out of `from` that followed the most weeks like those just gone, since a
// circuit may leave a town by two roads. The latest of equals wins.
fn precedent(earlier: [Ride], from: Town) -> Ride? {
  var best: Ride? = none, most = 0
  for at, ride in earlier {
    if ride.from != from { continue }
    weeks = weeks_alike(earlier[..at], earlier)
    if weeks >= most {
      best = ride
      most = weeks
    }
  }

  best
}

// Counts back from the ends of two routes, for as long as they set out from the same towns.
fn weeks_alike(one: [Ride], another: [Ride]) -> Size {
  shorter = min(one.size, another.size)
  for weeks in 0..shorter {
    if one[one.size - 1 - weeks].from != another[another.size - 1 - weeks].from { return weeks }
  }

  shorter
}

fn Habit.guess(self, earlier: [Ride], from: Town, sorest: Town) -> Town? {
  match self {
    :keeps_stride => earlier.last().map(ride => from.ahead(ride.from.stride_to(ride.to)))
    :retraces_route => precedent(earlier, from)?.to
    :chases_aches => sorest
  }
}

fn Habit.score(self, rides: [Ride]) -> Int {
  var score = 0
  for weeks_ago, points in points_for_hit {
    at = rides.size - 1 - weeks_ago
    ride = rides.get(at) else break
    if @guess(rides[..at], ride.from, ride.sorest) == ride.to { score += points }
  }

  score
}

// Returns none if no habit has fitted lately.
pub fn next_town(rides: [Ride], sorest: Town) -> Forecast? {
  from = (try rides.last()).to
  forecasts = Habit.all.filter_map(habit => {
    town = try habit.guess(rides, from, sorest)
    Forecast { town, clue: :habit(habit), confidence: habit.score(rides) }
  })

  forecasts.filter(each => each.confidence > 0).max_by(each => each.confidence)
}
