import ./news { Sufferers }
import ./offers { Standing }
import ./samples { gently_in, throbbing }
import ./villagers { Villager }

test "each row of the board is about its own town" {
  news = News {
    weeks_left: 9,
    sufferers: [
      Sufferers { home: :acheford, ache: :twinge, count: 1 },
      Sufferers { home: :bridgework, ache: :throb, count: 2 },
      Sufferers { home: :bridgework, ache: :agony, count: 3 },
      Sufferers { home: :crownhill, ache: :twinge, count: 40 },
      Sufferers { home: :dentdale, ache: :agony, count: 5 },
      Sufferers { home: :fangfoss, ache: :throb, count: 6 },
    ],
    mean_purses: [11, 7, 26, 12, 0, 19],
    standings: [
      Standing { town: :bridgework, reputation: 39 },
      Standing { town: :fangfoss, reputation: 0 },
      Standing { town: :bridgework, reputation: 60 },
      Standing { town: :dentdale, reputation: 10 },
    ],
    your_rides: [],
  }

  expect board(news) == """

    === Week 3 of 12 ===
    Town        Purse  Twinge  Throb  Agony  Seats q/g  Now here
    Acheford      11d       1      .      .       10/5
    Bridgework     7d       .      2      3       10/5  You, Clove
    Crownhill     26d      40      .      .       10/5
    Dentdale      12d       .      .      5        8/4  Hob
    Eyetooth       0d       .      .      .        6/3
    Fangfoss      19d       .      6      .        8/4  Fox
    Your reputation is 39, which is worth 3d to a customer.
    """
}

// Returns a season in which Acheford has enough agony to fill every chair for two weeks.
fn crowded() -> Season {
  Season.among(List.filled(60, Villager { ..throbbing, tooth: :rotting(6) }))
}

test "each row of the week has that barber's own offer, customers and totals" {
  var season = crowded()
  _ = season.play_week(gently_in(:acheford, 3))
  report = season.play_week(gently_in(:acheford, 4))
  expect week(report, season) == """

    Barber       Town      Day     Offer       Teeth  Took  In all  Repute
    Doctor Fox   Acheford  eve     13d quick   10/10  130d    242d       2
    You          Acheford  market  4d gentle     5/5   20d     35d      30
    Widow Clove  Acheford  market  19d gentle    5/5   95d    171d      29
    Hasty Hob    Acheford  market  12d quick   10/10  120d    232d       2
    """
}

test "the season closes with the highest takings first, and equals share the win" {
  var season = crowded()
  _ = season.play_week(gently_in(:acheford, 17))
  expect closing(season) == """

    === The season closes after 1 week ===
    Barber       Teeth  Repute  Takings
    Doctor Fox       8      12     112d
    Hasty Hob        8      12     112d
    You              5      25      85d
    Widow Clove      4      24      76d
    It's a tie: Fox, Hob. 35 villagers still ache.
    """
}

test "the player's win is announced as theirs" {
  var season = Season.among([throbbing, Villager { ..throbbing, purse: 0 }])
  _ = season.play_week(gently_in(:acheford, 1))
  expect closing(season) == """

    === The season closes after 1 week ===
    Barber       Teeth  Repute  Takings
    You              1      21       1d
    Doctor Fox       0      20       0d
    Widow Clove      0      20       0d
    Hasty Hob        0      20       0d
    You win the season! 1 villager still aches.
    """
}
