import ./samples { offer, throbbing, with_tonic }

fn barbers_chosen(choices: [Sale?]) -> Text {
  choices.map(choice => choice?.offer.barber.name else "-").join(" ")
}

test "a customer pays and loses the tooth, and comes no more" {
  var villagers: List<Villager> = [throbbing, Villager { ..throbbing, purse: 7 }]
  expect barbers_chosen(trade(edit villagers, [offer(:you, 8)], Outlook { weeks_left: 9 }))
    == "you -"
  expect villagers[0] == Villager { ..throbbing, purse: 12, tooth: :pulled }
  expect villagers[1] == Villager { ..throbbing, purse: 7 }
  expect barbers_chosen(trade(edit villagers, [offer(:hob, 0)], Outlook { weeks_left: 8 }))
    == "- hob"
}

test "when the best barber is full the next best is taken, and then people wait" {
  var villagers = List.filled(4, throbbing)
  offers = [Offer { ..offer(:you, 9), seats: 1 }, Offer { ..offer(:hob, 3), seats: 2 }]
  expect barbers_chosen(trade(edit villagers, offers, Outlook { weeks_left: 9 })) == "hob hob you -"
}

test "those who wait take up no seat" {
  var villagers: List<Villager> = [Villager { ..throbbing, tooth: :rotting(-1) }, throbbing]
  offers = [Offer { ..offer(:you, 9), seats: 1 }]
  expect barbers_chosen(trade(edit villagers, offers, Outlook { weeks_left: 9 })) == "- you"
}

test "a customer buys a bottle if the pull leaves them 3d, and has the tooth out either way" {
  (purse, left) = each((8, 0), (9, 1), (10, 2), (11, 0), (12, 1))
  var villagers: List<Villager> = [Villager { ..throbbing, purse }]
  yours = with_tonic(offer(:you, 8))
  choices = trade(edit villagers, [yours], Outlook { weeks_left: 9 })
  expect choices == [Sale { offer: yours, has_bottle: purse >= 11 }]
  expect villagers == [Villager { ..throbbing, purse: left, tooth: :pulled }]
  expect takings(sales(choices), :you) == purse - left
}

test "an offer with tonic is weighed on the pull alone, and only its customers buy a bottle" {
  var villagers = List.filled(3, throbbing)
  yours = Offer { ..with_tonic(offer(:you, 10)), seats: 1 }
  choices =
    trade(edit villagers, [yours, Offer { ..offer(:hob, 11), seats: 1 }], Outlook { weeks_left: 9 })
  expect barbers_chosen(choices) == "you hob -"
  expect villagers.map(villager => villager.purse) == [7, 9, 20]
}
