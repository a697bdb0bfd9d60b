import ./bills { Bill }
import ./offers { Plan }
import ./samples { gently_in, offer, rides_along, throbbing, with_tonic }
import ./season { DayReport, Season }

fn day(edit villagers: List<Villager>, take offers: List<Offer>) -> DayReport {
  morning = copy villagers
  choices = market.trade(edit villagers, offers, Outlook { weeks_left: 9 })
  DayReport { choices, offers, villagers: morning }
}

fn heard(take villagers: List<Villager>, market_offers: List<Offer>) -> List<Text> {
  news = Season.among(villagers).news()
  eve = day(edit villagers, [])
  lines(news, WeekReport { eve, market_day: day(edit villagers, market_offers) })
}

test "everyone who ached in your town is accounted for" {
  villagers: List<Villager> = [
    throbbing,
    Villager { ..throbbing, home: :bridgework, tooth: :rotting(6) },
    throbbing,
    throbbing,
    Villager { ..throbbing, temper: :thrifty },
    Villager { ..throbbing, purse: 7 },
    Villager { ..throbbing, tooth: :rotting(0) },
    Villager { ..throbbing, tooth: :pulled },
  ]

  offers: List<Offer> = [Offer { ..offer(:you, 8), seats: 2 }, Offer { ..offer(:hob, 2), seats: 1 }]
  expect heard(villagers, offers) == [
    "Of the 6 who ached in Acheford:",
    "   1 sat in your chair",
    "   1 went to Hasty Hob",
    "   1 would have come, but you had no seat left",
    "   1 held out for a cheaper visitor",
    "   1 couldn't pay your price",
    "   1 thought the ache the lesser evil",
    "1 walked in from elsewhere to see you.",
  ]
}

test "the news says so if nobody ached in your town" {
  expect heard([], [offer(:you, 8)]) == ["Nobody ached in Acheford."]
}

test "the news ends with the bottles that were sold, which may be fewer than the teeth" {
  (buyers, line) = each(
    (0, "You sold no tonic."),
    (1, "You sold 1 bottle of tonic for 3d."),
    (4, "You sold 4 bottles of tonic for 12d."),
  )
  villagers = List.filled(buyers, throbbing) + [Villager { ..throbbing, purse: 10 }]
  expect heard(villagers, [with_tonic(offer(:you, 8))])[1..] == [
    "   {buyers + 1} sat in your chair",
    "1 of your customers had too little left for a bottle.",
    line,
  ]
}

test "those with too little left for a bottle are your own customers, from any town" {
  villagers: List<Villager> = [
    Villager { ..throbbing, purse: 10 },
    Villager { ..throbbing, purse: 8, home: :bridgework, tooth: :rotting(6) },
    Villager { ..throbbing, purse: 11 },
    Villager { ..throbbing, purse: 7 },
    Villager { ..throbbing, purse: 8, home: :dentdale },
  ]

  hobs = offer(:hob, 8, town: :dentdale)
  expect heard(villagers, [with_tonic(offer(:you, 8)), hobs]).last_items(3) == [
    "1 walked in from elsewhere to see you.",
    "2 of your customers had too little left for a bottle.",
    "You sold 1 bottle of tonic for 3d.",
  ]
  expect not heard(villagers, [offer(:you, 8), hobs]).any(line => line.contains("bottle"))
}

test "you hear of an ambush, whether it worked or not" {
  // These teeth begin to ache in the fifth week, by when the player is expected to stay.
  var season = Season.among(List.filled(6, Villager { ..throbbing, tooth: :rotting(-4) }))
  stay = gently_in(:acheford, 9)
  for _ in 0..4 { _ = season.play_week(stay) }

  news = season.news()
  moves_on = each(false, true)
  told =
    lines(news, season.play_week(if moves_on { Plan { ..stay, town: :dentdale } } else { stay }))
  if moves_on {
    expect told[0].ends_with(" hurried to Acheford to get there before you, and guessed wrong.")
  } else {
    expect told[0].ends_with(" slipped into Acheford a day ahead of you!")
    expect told[1] == "The word is that each week you ride just as you did the last."
  }
}

// Returns what's heard when Widow Clove slips into Acheford ahead of the player, who has come by
// this route.
fn heard_of_ambush(route: Str, your_bill: Bill? = none) -> List<Text> {
  news = News { ..Season.among([]).news(), your_rides: rides_along(route), your_bill }
  var nobody = List<Villager>()
  report = WeekReport {
    eve: day(edit nobody, [Offer { ..offer(:widow, 8), day: :eve }]),
    market_day: day(edit nobody, [offer(:you, 8)]),
  }

  lines(news, report)
}

test "the word about you names the habit that gave you away" {
  (route, word) =
    each(("adcadc", "you always take the same road"), ("af", "you always go where it hurts most"))
  expect heard_of_ambush(route)[..2]
    == ["Widow Clove slipped into Acheford a day ahead of you!", "The word is that {word}."]
}

test "the news begins with your word, and blames your bills only if they were believed" {
  (is_believed, word) =
    each((true, "your bills gave you away"), (false, "you always go where it hurts most"))
  expect heard_of_ambush("af", Bill { town: :acheford, is_believed })[..3] == [
    "You kept your word to Acheford.",
    "Widow Clove slipped into Acheford a day ahead of you!",
    "The word is that {word}.",
  ]
}
