// Lemmas about counting offers and customers, for the proofs of a week's play.
part of season

proof fn days_divide(offers: [Offer]) {
  spec eve = offers.filter(offer => offer.day == :eve)
  spec market_day = offers.filter(offer => offer.day == :market)
  claim every barber: Barber {
    offers_by(eve, barber) + offers_by(market_day, barber) == offers_by(offers, barber)
  }
}

proof fn customers_are_the_barbers(offers: [Offer], choices: [Sale?]) {
  require every choice in choices {
    if choice is some(sale) { offers.has(sale.offer) }
  }

  claim every barber: Barber {
    if is_absent(barber, offers) { pulled_by(barber, choices) == 0 }
  }

  claim every offer in offers {
    if is_sole(offer, offers) {
      pulled_by(offer.barber, choices) == choices.count(choice => choice?.offer == offer)
    }
  }
}

proof fn each_works_once(eve: [Offer], market_day: [Offer]) {
  require every barber: Barber { offers_by(eve, barber) + offers_by(market_day, barber) == 1 }
  claim every offer in eve { is_sole(offer, eve) and is_absent(offer.barber, market_day) }
  claim every offer in market_day { is_sole(offer, market_day) and is_absent(offer.barber, eve) }
}
