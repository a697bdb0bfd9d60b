// The state of a game, and what holds of it all season. week.stet has the play that changes it.
part week, proofs/season, proofs/week

import random
import ./bills { Bill, standing_to_work }
import ./forecast { Ride }
import ./market {
  Choices, Sale, all_chose_best, amount_paid, takings_booked, is_outcome, paid_to, pulled_by,
  teeth_booked,
}
import ./news { News, mean_purses, sufferers_in, survey }
import ./offers {
  Barber, Day, Offer, Plan, Standing, Visit, first_reputation, is_left_by, is_made_from,
  reputation_after,
}
import ./rivals
import ./towns { Town }
import ./villagers { Ache, Outlook, Villager, is_week_older, populate }

pub const weeks_in_season = 12

pub type Season {
  pub readonly weeks_played: Size,
  pub readonly villagers: List<Villager>,
  pub readonly sales: List<Sale>,  // What was bought, for each tooth pulled so far.
  standings: List<Standing>,       // In the order of Barber.all.
  your_rides: List<Ride>,
  promised_town: Town?,  // Where your bill says that you'll work in the coming week.
  is_word_good: Bool,    // This is false from when a bill is broken until another is kept.
  opening_money: Int,
}
  claim @standings.size == Barber.all.size

  // Money is neither made nor lost.
  claim @villagers.sum(villager => villager.purse) + @sales.sum(sale => amount_paid(sale))
    == @opening_money

  // A pulled tooth never aches again, and its owner never pays again. No purse ever grows.
  claim every method {
    @opening_money == old @opening_money
      and @villagers.size == (old @villagers).size
      and every at, before in old @villagers {
        after = @villagers[at]
        if before.tooth == :pulled {
          after == before and not after.is_aching()
        } else {
          0 <= after.purse <= before.purse
        }
      }
  }

pub fn Season.new(seed: Int) -> Season {
  // Nobody has takings until a villager has paid them.
  claim result.weeks_played == 0 and result.sales.is_empty()
  claim result.promised_town is none and result.is_word_good

  var rng = random.new(seed)
  Season.among(populate(edit rng))
}

pub fn Season.among(take villagers: List<Villager>) -> Season {
  claim result.weeks_played == 0 and result.sales.is_empty()
  claim result.promised_town is none and result.is_word_good

  Season {
    weeks_played: 0,
    opening_money: villagers.sum(villager => villager.purse),
    villagers,
    sales: [],
    your_rides: [],
    promised_town: none,
    is_word_good: true,
    standings: Barber.all.map(barber => Standing {
      town: barber.home,
      reputation: first_reputation,
    }),
  }
}

pub fn Season.is_over(self) -> Bool {
  claim result == (@weeks_played >= 12)

  @weeks_played >= weeks_in_season
}

// Returns how many weeks will follow the one that's about to be played.
pub fn Season.weeks_left(self) -> Size {
  require not @is_over()

  weeks_in_season - @weeks_played - 1
}

pub fn Season.standing(self, barber: Barber) -> Standing { @standings[Int(barber)] }

// Returns the bill that names the coming week.
fn Season.your_bill(self) -> Bill? {
  // A bill is believed unless the latest one was broken.
  claim result?.town == @promised_town
  claim if result is some(bill) { bill.is_believed == @is_word_good }

  @promised_town.map(town => Bill { town, is_believed: @is_word_good })
}

pub fn Season.news(self) -> News {
  require not @is_over()

  News {
    weeks_left: @weeks_left(),
    sufferers: survey(@villagers),
    mean_purses: mean_purses(@villagers),
    standings: @standings,
    your_rides: @your_rides,
    your_bill: @your_bill(),
  }
}

pub fn Season.teeth(self, barber: Barber) -> Size {
  claim result == teeth_booked(barber, @sales)

  @sales.count(sale => sale.offer.barber == barber)
}

pub fn Season.takings(self, barber: Barber) -> Int {
  claim result == takings_booked(barber, @sales)

  market.takings(@sales, barber)
}
