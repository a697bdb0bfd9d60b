import ./samples { news_of, throbbing }

test "the sorest town has the most relief to sell, and not the most sufferers" {
  agony = Villager { ..throbbing, home: :eyetooth, tooth: :rotting(6) }
  twinge = Villager { ..throbbing, home: :bridgework, tooth: :rotting(0) }
  expect news_of([twinge, twinge, agony]).sorest_town() == :eyetooth
  expect news_of([twinge, twinge, twinge, agony]).sorest_town() == :bridgework
}
