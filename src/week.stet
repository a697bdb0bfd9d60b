// How a week is played. This is a part of season, since nothing else may change a Season.
part of season

// What happened on one day. `villagers` are as they were that morning.
pub data DayReport { offers: List<Offer>, villagers: List<Villager>, choices: Choices }
pub data WeekReport { eve: DayReport, market_day: DayReport }

pub fn WeekReport.your_offer(self) -> Offer {
  @market_day.offers.first_where(offer => offer.barber == :you)
    else panic("the player works on every market day")
}

// Plays a whole week: both days' work, and then the posting of any bill, which promises
// `promised_town` for next week.
pub fn Season.play_week(edit self, plan: Plan, promised_town: Town? = none) -> WeekReport {
  require not @is_over()
  require promised_town is none or @weeks_left() > 0
  claim @weeks_played == old @weeks_played + 1

  // The bill names just the next week.
  claim @promised_town == promised_town

  report = @work_both_days(plan)
  @promised_town = promised_town
  report
}

// Works the eve and market day, and ends the week. This isn't told of next week's bill, so that the
// bill can have no part in it.
fn Season.work_both_days(edit self, plan: Plan) -> WeekReport {
  require not @is_over()
  spec all_offers = result.eve.offers + result.market_day.offers
  spec choices = result.eve.choices + result.market_day.choices
  claim @weeks_played == old @weeks_played + 1

  // Offers. Yours is the first on market day, and all the others were settled beforehand. Every
  // barber works on just one of the two days.
  claim result.market_day.offers.first() is some(yours)
    and yours.barber == :you
    and yours.plan == plan
  claim result.market_day.offers[1..] == on_day((old self).rival_offers(), :market)
  claim result.eve.offers == on_day((old self).rival_offers(), :eve)
  claim every barber: Barber {
    offers_by(result.eve.offers, barber) + offers_by(result.market_day.offers, barber) == 1
  }

  // Bills. This week's is kept or broken, and then it's gone. The walk is cheaper only to your
  // chair, and just when you work where you promised.
  spec believed = if old @is_word_good { old @promised_town } else { none }
  spec is_kept = old @promised_town == plan.town
  claim @promised_town is none
  claim @is_word_good == if old @promised_town is none { old @is_word_good } else { is_kept }
  claim every offer in all_offers { offer.is_as_promised == (offer.barber == :you and is_kept) }

  // Ambushes. At most one rival slips in, and the rest wait for market day. It's only in the town
  // that's forecast, and never in any other than a believed bill's.
  claim result.eve.offers.size <= 1 and result.market_day.offers.all(offer => offer.day == :market)
  claim every offer in result.eve.offers {
    offer.day == :eve and offer.plan.town == (old self).news().forecast()?.town
  }

  claim every offer in result.eve.offers { believed is none or offer.plan.town == believed }

  // Choices. On both days, each villager takes the best of all that day's offers, or waits. A bill
  // only makes its town hold out if it's believed, and only on the eve.
  claim is_fair(result.eve, Outlook { weeks_left: 12 - @weeks_played, awaiting_you: believed })
  claim is_fair(result.market_day, Outlook { weeks_left: 12 - @weeks_played, awaiting_you: none })

  // Purses and teeth. The report is what happened: each day begins where the last ended, and only a
  // choice changes a purse or pulls a tooth.
  claim result.eve.villagers == old @villagers
    and result.market_day.villagers.size == @villagers.size
  claim every at, villager in old @villagers {
    is_outcome(villager, result.eve.choices[at], result.market_day.villagers[at])
  }

  claim every at, villager in result.market_day.villagers {
    match result.market_day.choices[at] {
      none => is_week_older(villager, @villagers[at])
      some(sale) => is_outcome(villager, sale, @villagers[at])
    }
  }

  // Takings. Each penny and each tooth is credited to the barber whom the villager chose. Bottles
  // are sold only to your own customers, and only if this week's plan says so.
  claim every barber: Barber {
    takings_booked(barber, @sales) == takings_booked(barber, old @sales) + paid_to(barber, choices)
      and teeth_booked(barber, @sales)
        == teeth_booked(barber, old @sales) + pulled_by(barber, choices)
  }

  claim every choice in choices {
    if choice is some(sale) and sale.has_bottle { sale.offer.barber == :you and plan.sells_tonic }
  }

  // Seats and reputations. No barber pulls more teeth than the day has time for. Only their work
  // moves their name, or a bill that you break.
  claim every offer in all_offers {
    teeth = pulled_by(offer.barber, choices)
    promised = if offer.barber == :you { old @promised_town } else { none }
    standing = standing_to_work((old self).standing(offer.barber), promised, offer.plan.town)
    is_made_from(standing, offer)
      and teeth <= offer.seats
      and is_left_by(offer, teeth, @standing(offer.barber))
  }

  // Your route. All that's remembered of it is where you rode, and where the aches were worst.
  claim @your_rides
    == old @your_rides + [
      Ride {
        from: (old self).standing(:you).town,
        to: plan.town,
        sorest: (old self).news().sorest_town(),
      },
    ]

  news = @news()
  theirs = @rival_offers()
  proof days_divide(theirs)
  var your_offer = Visit { barber: :you, plan, day: :market }.offer(@standing(:you))
  if news.your_bill is some(bill) {
    your_offer = bill.settle(your_offer)
    @is_word_good = bill.is_kept_by(plan)
    @promised_town = none
  }

  ride = Ride { from: @standing(:you).town, to: plan.town, sorest: news.sorest_town() }
  eve = @work_one_day(on_day(theirs, :eve), news.outlook(:eve))

  // Your offer goes first, since a villager takes the first of equally good ones.
  market_day = @work_one_day([your_offer] + on_day(theirs, :market), news.outlook(:market))
  proof each_works_once(eve.offers, market_day.offers)
  for edit villager in @villagers { villager.rot(1) }
  @your_rides.push(ride)
  @weeks_played += 1
  WeekReport { eve, market_day }
}

// Lets the villagers choose among one day's offers, and records the sales and where each of those
// barbers now stands.
fn Season.work_one_day(edit self, take offers: List<Offer>, outlook: Outlook) -> DayReport {
  claim result.offers == old offers and result.villagers == old @villagers
  claim is_fair(result, outlook)
  claim every at, villager in old @villagers {
    is_outcome(villager, result.choices[at], @villagers[at])
  }

  claim every barber: Barber {
    takings_booked(barber, @sales)
        == takings_booked(barber, old @sales) + paid_to(barber, result.choices)
      and teeth_booked(barber, @sales)
        == teeth_booked(barber, old @sales) + pulled_by(barber, result.choices)
  }

  claim every barber: Barber {
    if is_absent(barber, old offers) {
      pulled_by(barber, result.choices) == 0
        and @standings[Int(barber)] == (old @standings)[Int(barber)]
    }
  }

  claim every offer in old offers {
    teeth = pulled_by(offer.barber, result.choices)
    if is_sole(offer, old offers) {
      teeth <= offer.seats and is_left_by(offer, teeth, @standings[Int(offer.barber)])
    }
  }

  villagers = copy @villagers
  choices = market.trade(edit @villagers, offers, outlook)
  @sales.append(market.sales(choices))
  proof customers_are_the_barbers(offers, choices)
  for at, offer in offers {
    invariant @standings.size == 4

    invariant every done in offers[..at] {
      if is_sole(done, offers) {
        is_left_by(done, pulled_by(done.barber, choices), @standings[Int(done.barber)])
      }
    }

    teeth = market.customers(choices, offer)
    @standings[Int(offer.barber)] = Standing {
      town: offer.plan.town,
      reputation: reputation_after(offer.reputation, offer.plan.style, teeth),
    }
  }

  DayReport { offers, villagers, choices }
}

// The rivals' offers for the coming week. They're settled before the player has a plan.
fn Season.rival_offers(self) -> List<Offer> {
  require not @is_over()
  claim every barber: Barber {
    offers_by(result, barber) == if barber == :you { 0 } else { 1 }
  }

  claim result.count(offer => offer.day == :eve) <= 1
  claim every offer in result {
    offer.day == :market or offer.plan.town == @news().forecast()?.town
  }

  claim every offer in result { is_made_from(@standing(offer.barber), offer) }
  claim every offer in result { not offer.is_as_promised and not offer.plan.sells_tonic }

  rivals.visits(@news()).map(visit => visit.offer(@standing(visit.barber)))
}

fn on_day(offers: [Offer], day: Day) -> List<Offer> { offers.filter(offer => offer.day == day) }

// The rest are terms for the claims above, and never run.

spec fn is_fair(day: DayReport, outlook: Outlook) -> Bool {
  all_chose_best(day.villagers, day.offers, outlook, day.choices)
}

spec fn offers_by(offers: [Offer], barber: Barber) -> Int {
  offers.count(offer => offer.barber == barber)
}

spec fn is_absent(barber: Barber, offers: [Offer]) -> Bool {
  every offer in offers { offer.barber != barber }
}

// Says that the offer's barber has made no other.
spec fn is_sole(offer: Offer, offers: [Offer]) -> Bool {
  every other in offers { other.barber != offer.barber or other == offer }
}
