import ./samples { offer, throbbing }

fn barbers_chosen(choices: [Sale?]) -> Text {
  choices.map(choice => choice?.offer.barber.name else "-").join(" ")
}

test "a customer pays and loses the tooth, and comes no more" {
  var villagers: List<Villager> = [throbbing, Villager { ..throbbing, purse: 7 }]
  expect barbers_chosen(trade(edit villagers, [offer(:you, 8)], Outlook { weeks_left: 9 }))
    == "you -"
  expect villagers[0] == Villager { ..throbbing, purse: 12, tooth: :pulled }
  expect villagers[1] == Villager { ..throbbing, purse: 7 }
  expect barbers_chosen(trade(edit villagers, [offer(:hob, 0)], Outlook { weeks_left: 8 }))
    == "- hob"
}

test "when the best barber is full the next best is taken, and then people wait" {
  var villagers = List.filled(4, throbbing)
  offers = [Offer { ..offer(:you, 9), seats: 1 }, Offer { ..offer(:hob, 3), seats: 2 }]
  expect barbers_chosen(trade(edit villagers, offers, Outlook { weeks_left: 9 })) == "hob hob you -"
}

test "those who wait take up no seat" {
  var villagers: List<Villager> = [Villager { ..throbbing, tooth: :rotting(-1) }, throbbing]
  offers = [Offer { ..offer(:you, 9), seats: 1 }]
  expect barbers_chosen(trade(edit villagers, offers, Outlook { weeks_left: 9 })) == "- you"
}
