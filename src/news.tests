import ./samples { throbbing }

fn sorest(villagers: [Villager]) -> Town {
  News {
    weeks_left: 5,
    sufferers: survey(villagers),
    mean_purses: mean_purses(villagers),
    standings: [],
    your_rides: [],
  }.sorest_town()
}

test "the sorest town has the most relief to sell, and not the most sufferers" {
  agony = Villager { ..throbbing, home: :eyetooth, tooth: :rotting(6) }
  twinge = Villager { ..throbbing, home: :bridgework, tooth: :rotting(0) }
  expect sorest([twinge, twinge, agony]) == :eyetooth
  expect sorest([twinge, twinge, twinge, agony]) == :bridgework
}
