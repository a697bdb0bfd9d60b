// Theorems about seasons, which are proved but which the game never calls. A claim can't play a
// week, so a theorem that has to is a plain function, which is proved to return true.
part of season

// The barbers' takings add up to just what the villagers have spent.
pub proof fn takings_are_what_was_spent(season: Season) {
  claim season.takings(:you) + season.takings(:fox) + season.takings(:widow) + season.takings(:hob)
    == season.opening_money - season.villagers.sum(villager => villager.purse)
}

// Whatever you plan, with tonic or without, your rivals make the same offers that week. So they
// can't tell whether you're about to keep your word.
pub fn rivals_ignore_your_plan(
  season: Season,
  one: Plan,
  another: Plan,
  promised_town: Town?,
) -> Bool {
  require not season.is_over()
  claim result

  var first = copy season, second = copy season
  this = first.play_week(one, promised_town)
  that = second.play_week(another)
  this.eve.offers == that.eve.offers and this.market_day.offers[1..] == that.market_day.offers[1..]
}

// A week is just what `work_both_days` makes it, whatever you post, and posting leaves nothing
// behind but the bill.
pub fn posting_changes_nothing(season: Season, plan: Plan, promised_town: Town?) -> Bool {
  require not season.is_over()
  claim result

  var billed = copy season, silent = copy season
  this = billed.play_week(plan, promised_town)
  that = silent.work_both_days(plan)
  billed.promised_town = none
  this == that and billed == silent
}

// In a week with the tonic, each tooth that you pull is counted once: as a bottle that was sold, or
// as a customer who had too little left for one.
pub fn tonic_adds_up(season: Season, plan: Plan) -> Bool {
  require not season.is_over(), plan.sells_tonic
  claim result

  var played = copy season
  report = played.work_both_days(plan)
  choices = report.market_day.choices

  // You work only on market day, and yours is the only offer with the tonic.
  prove every offer in report.eve.offers { offer.barber != :you and not offer.plan.sells_tonic }
  prove every offer in report.market_day.offers { offer.plan.sells_tonic == (offer.barber == :you) }
  prove every choice in report.eve.choices { choice?.offer.barber != :you }
  prove every choice in choices {
    if choice is some(sale) { sale.offer.plan.sells_tonic == (sale.offer.barber == :you) }
  }

  prove pulled_by(:you, report.eve.choices) == 0
  prove market.bottles_sold(choices) + market.short_of_a_bottle(choices) == pulled_by(:you, choices)
  market.bottles_sold(choices) + market.short_of_a_bottle(choices)
    == played.teeth(:you) - season.teeth(:you)
}

// Rivals can't tell two seasons apart unless the board or your route does, so they never learn an
// earlier price, whether from the sales, a customer's purse or anything else that a Season keeps.
pub proof fn rivals_know_no_earlier_price(one: Season, another: Season) {
  require not one.is_over(), look_alike(one, another)
  claim one.rival_offers() == another.rival_offers()
}

// All that rivals may know. This names each field, so that one which is added later stays secret.
spec fn look_alike(one: Season, another: Season) -> Bool {
  one.weeks_played == another.weeks_played
    and every town: Town {
      every ache: Ache {
        sufferers_in(town, ache, one.villagers) == sufferers_in(town, ache, another.villagers)
      }
    }
    and mean_purses(one.villagers) == mean_purses(another.villagers)
    and one.standings.map(each => (each.town, each.reputation))
      == another.standings.map(each => (each.town, each.reputation))
    and one.your_rides.map(ride => (ride.from, ride.to, ride.sorest))
      == another.your_rides.map(ride => (ride.from, ride.to, ride.sorest))
    and one.promised_town == another.promised_town
    and (one.promised_town is none or one.is_word_good == another.is_word_good)
}
