// Checks whole seasons against a model of the rules, which calls none of the game's own.
import ./offers { Barber, Offer, Plan, Style }
import ./season { DayReport, Season }
import ./towns { Town }
import ./villagers { Villager }

type Price = Int where 0 <= it <= 20
data Move { town: Town, price: Price, style: Style }

fn legs(from: Town, to: Town) -> Int { [0, 1, 2, 3, 2, 1][(Int(from) - Int(to)).abs()] }

// Returns what the villager would have to spare, or none if they wouldn't take the offer.
fn to_spare(villager: Villager, offer: Offer, week: Int) -> Int? {
  :rotting(decay) = villager.tooth else return none
  if decay < 0 or offer.plan.price > villager.purse { return none }
  var pence = (if decay < 3 { 6 } else if decay < 6 { 11 } else { 17 }) + offer.reputation / 10
  pence -= offer.plan.price
  pence -= legs(villager.home, offer.plan.town) * if offer.day == :eve { 8 } else { 4 }
  if offer.plan.style == :quick {
    pence -= if villager.temper == :timid { 6 } else { 1 }
  }

  wanted = if villager.temper == :thrifty { min(12 - week, 4) } else { 0 }
  if pence >= wanted { pence } else { none }
}

data Account { town: Town, reputation: Int = 20, takings: Int = 0, teeth: Int = 0 }
data Model { villagers: List<Villager>, accounts: List<Account> }

fn Model.check_day(edit self, day: DayReport, week: Int) {
  expect day.villagers == @villagers
  var seats = List<Int>()
  for offer in day.offers {
    edit account = @accounts[Int(offer.barber)]
    quick_seats = [10, 10, 8, 6][legs(account.town, offer.plan.town)]
    seats.push(if offer.plan.style == :quick { quick_seats } else { quick_seats / 2 })
    expect offer.reputation == account.reputation
    account.town = offer.plan.town
  }

  for turn in 0..@villagers.size {
    var best: Int? = none, most = -1
    for at, offer in day.offers {
      pence = to_spare(@villagers[turn], offer, week) else continue
      if seats[at] > 0 and pence > most {
        best = at
        most = pence
      }
    }

    expect day.choices[turn] == best.map(at => day.offers[at])
    if best is some(at) {
      seats[at] -= 1
      @pull(turn, day.offers[at])
    }
  }
}

fn Model.pull(edit self, turn: Int, offer: Offer) {
  @villagers[turn].purse -= offer.plan.price
  @villagers[turn].tooth = :pulled
  edit account = @accounts[Int(offer.barber)]
  account.takings += offer.plan.price
  account.teeth += 1
  if offer.plan.style == :gentle and account.reputation < 60 { account.reputation += 1 }
  if offer.plan.style == :quick and account.reputation > 0 { account.reputation -= 1 }
}

test "a whole season agrees with the model" (seed: Int, moves: [Move; 12]) {
  set_time_limit(120s)
  var season = Season.new(seed)
  var model = Model {
    villagers: season.villagers,
    accounts: Barber.all.map(barber => Account { town: barber.home }),
  }

  for at, move in moves {
    report = season.play_week(Plan { town: move.town, price: move.price, style: move.style })
    offers = report.eve.offers + report.market.offers
    expect offers.map(offer => Int(offer.barber)).sorted() == [0, 1, 2, 3]
    expect report.eve.offers.size <= 1

    model.check_day(report.eve, at + 1)
    model.check_day(report.market, at + 1)
    for edit villager in model.villagers {
      if villager.tooth is :rotting(decay) { villager.tooth = :rotting(decay + 1) }
    }

    expect season.villagers == model.villagers
    for barber in Barber.all {
      expect model.accounts[Int(barber)] == Account {
        town: season.standing(barber).town,
        reputation: season.standing(barber).reputation,
        takings: season.takings(barber),
        teeth: season.teeth(barber),
      }
    }
  }

  expect season.is_over()
}
