// One day's trade. The villagers choose in turn, among the offers that still have a seat.
import ./offers { Barber, Offer, Pence }
import ./villagers { Outlook, Villager, is_worth_it, worth }

pub const pence_per_bottle = 3

// What one customer bought: a pull, and perhaps a bottle of tonic.
pub data Sale { offer: Offer, has_bottle: Bool }

pub fn Sale.cost(self) -> Pence {
  @offer.plan.price + if @has_bottle { pence_per_bottle } else { 0 }
}

// A customer buys any tonic that's on sale, unless the pull has left them too little for it.
fn sell_to(customer: Villager, offer: Offer) -> Sale {
  left = customer.purse - offer.plan.price
  Sale { offer, has_bottle: offer.plan.sells_tonic and left >= pence_per_bottle }
}

// Each villager's choice, in the villagers' order. A choice is the sale that was made to them, or
// none if they waited.
pub type Choices = List<Sale?>

pub fn customers(choices: [Sale?], offer: Offer) -> Size {
  choices.count(choice => choice?.offer == offer)
}

pub fn bottles_sold(choices: [Sale?]) -> Size {
  choices.count(choice => choice?.has_bottle == true)
}

// Counts the customers who were offered the tonic, but had too little left for it.
pub fn short_of_a_bottle(choices: [Sale?]) -> Size {
  choices.count(
    choice => choice is some(sale) and sale.offer.plan.sells_tonic and not sale.has_bottle
  )
}

pub fn takings(sales: [Sale], barber: Barber) -> Int {
  claim result == takings_booked(barber, sales)

  sales.sum(sale => if sale.offer.barber == barber { sale.cost() } else { 0 })
}

pub fn with_a_seat(offers: [Offer], earlier: [Sale?]) -> List<Offer> {
  claim every offer: Offer {
    result.has(offer)
      == (offers.has(offer) and earlier.count(choice => choice?.offer == offer) < offer.seats)
  }

  offers.filter(offer => customers(earlier, offer) < offer.seats)
}

pub fn sales(choices: [Sale?]) -> List<Sale> {
  claim result.sum(sale => amount_paid(sale)) == choices.sum(choice => amount_paid(choice))
  claim every offer: Offer {
    result.count(sale => sale.offer == offer) == choices.count(choice => choice?.offer == offer)
  }

  claim every barber: Barber { takings_booked(barber, result) == paid_to(barber, choices) }
  claim every barber: Barber { teeth_booked(barber, result) == pulled_by(barber, choices) }

  var made = List<Sale>()
  for choice in choices {
    if choice is some(sale) { made.push(sale) }
  }

  made
}

pub fn trade(edit villagers: List<Villager>, offers: [Offer], outlook: Outlook) -> Choices {
  claim result.size == villagers.size == (old villagers).size

  // Each villager makes their own choice, among all the offers that had a seat at their turn.
  claim every at, villager in old villagers {
    result[at]?.offer == villager.choose(with_a_seat(offers, result[..at]), outlook)
  }

  claim all_chose_best(old villagers, offers, outlook, result)

  // A customer pays the posted price and for any bottle, and loses the tooth. Nothing happens to
  // one who waits.
  claim every at, villager in old villagers { is_outcome(villager, result[at], villagers[at]) }
  claim villagers.sum(each => each.purse) + result.sum(choice => amount_paid(choice))
    == (old villagers).sum(each => each.purse)

  claim every offer: Offer {
    result.count(choice => choice?.offer == offer) <= offer.seats
  }

  var choices = List<Sale?>()
  for at in 0..villagers.size {
    best_offer = villagers[at].choose(with_a_seat(offers, choices), outlook)
    choice = best_offer.map(offer => sell_to(villagers[at], offer))
    if choice is some(sale) {
      villagers[at].purse -= sale.cost()
      villagers[at].tooth = :pulled
    }

    choices.push(choice)
  }

  choices
}

// The rest of this file is for claims to use, and never runs. It states the same rules as the code
// above, but with its own sums and numbers, so that a slip in the code can't change the claims too.
// Don't merge the two, however alike they look.

// Returns what a villager paid in all: the price of the pull, and 3d for any bottle.
pub spec fn amount_paid(choice: Sale?) -> Int {
  sale = choice else return 0
  sale.offer.plan.price + if sale.has_bottle { 3 } else { 0 }
}

// A barber's part in a day's choices, and in the book of sales.
pub spec fn paid_to(barber: Barber, choices: [Sale?]) -> Int {
  choices.sum(choice => if choice?.offer.barber == barber { amount_paid(choice) } else { 0 })
}

pub spec fn pulled_by(barber: Barber, choices: [Sale?]) -> Int {
  choices.count(choice => choice?.offer.barber == barber)
}

pub spec fn takings_booked(barber: Barber, book: [Sale]) -> Int {
  book.sum(sale => if sale.offer.barber == barber { amount_paid(sale) } else { 0 })
}

pub spec fn teeth_booked(barber: Barber, book: [Sale]) -> Int {
  book.count(sale => sale.offer.barber == barber)
}

pub spec fn has_seat(offer: Offer, earlier: [Sale?]) -> Bool {
  earlier.count(choice => choice?.offer == offer) < offer.seats
}

// Says that the villager took the best offer that had a seat, or waited since none was worth it.
pub spec fn chose_best(
  villager: Villager,
  offers: [Offer],
  earlier: [Sale?],
  outlook: Outlook,
  choice: Sale?,
) -> Bool {
  match choice?.offer {
    none => every offer in offers {
      not (has_seat(offer, earlier) and is_worth_it(villager, offer, outlook))
    }
    some(chosen) => offers.has(chosen)
      and has_seat(chosen, earlier)
      and is_worth_it(villager, chosen, outlook)
      and every other in offers {
        if has_seat(other, earlier) and other.plan.price <= villager.purse {
          worth(villager, other) <= worth(villager, chosen)
        }
      }
  }
}

pub spec fn all_chose_best(
  villagers: [Villager],
  offers: [Offer],
  outlook: Outlook,
  choices: [Sale?],
) -> Bool {
  choices.size == villagers.size and every at, villager in villagers {
    chose_best(villager, offers, choices[..at], outlook, choices[at])
  }
}

// Says that the choice is all that has happened to the villager.
pub spec fn is_outcome(before: Villager, choice: Sale?, after: Villager) -> Bool {
  sale = choice else return after == before
  before.tooth != :pulled
    and after.tooth == :pulled
    and sale.has_bottle
      == (sale.offer.plan.sells_tonic and sale.offer.plan.price + 3 <= before.purse)
    and amount_paid(choice) <= before.purse
    and after.purse == before.purse - amount_paid(choice)
    and after.home == before.home
    and after.temper == before.temper
}
