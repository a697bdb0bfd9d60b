import ./samples { rides_along }

fn after(route: Str) -> Forecast? { next_town(rides_along(route), :fangfoss) }

test "there's no forecast until a habit has shown" {
  expect after(each("a", "ab", "abdceb")) is none
}

test "a steady tour is forecast with growing confidence, either way round" {
  expect after("abc") == Forecast { town: :dentdale, clue: :habit(:keeps_stride), confidence: 3 }
  expect after("abcd") == Forecast { town: :eyetooth, clue: :habit(:keeps_stride), confidence: 5 }
  expect after("edcba") == Forecast { town: :fangfoss, clue: :habit(:keeps_stride), confidence: 6 }
}

test "staying put is forecast" { expect after("accc")?.town == :crownhill }

test "a route that repeats is forecast" {
  expect after("adcadca")
    == Forecast { town: :dentdale, clue: :habit(:retraces_route), confidence: 6 }
}

test "a circuit that passes through a town twice is forecast" {
  expect after("afafefafefaf")
    == Forecast { town: :eyetooth, clue: :habit(:retraces_route), confidence: 6 }
}

// These are all the circuits that fit into a season three times. The aches are worst elsewhere.
test "any circuit of up to four weeks from week 1 is forecast, after two laps and a week" {
  var lap = ""
  for _ in 0..each(1..=4) { lap.add(each(Town.all).name[..1]) }
  sorest = Town.all.first_where(town => not lap.contains(town.name[..1]))
    else panic("a lap leaves out two towns")

  rides = rides_along("a" + lap.repeat(12)[..12], sorest)
  for weeks in 2 * lap.size + 1..12 {
    forecast = next_town(rides[..weeks], sorest)
    expect forecast?.town == rides[weeks].to
    expect (forecast?.confidence else 0) >= 3  // This is enough for Doctor Fox.
  }
}

type Lap = List<Town> where 1 <= it.size <= 4

test "a circuit from week 1 is forecast as the aches move, unless it lately went to the worst" (
  lap: Lap,
  sorest: [Town; 12],
) {
  rides = List.filled_by(12, at => Ride {
    from: if at == 0 { :acheford } else { lap[(at - 1) % lap.size] },
    to: lap[at % lap.size],
    sorest: sorest[at],
  })

  for weeks in 2 * lap.size + 1..12 {
    if rides[weeks - 3..weeks].any(ride => ride.to == ride.sorest) { continue }
    expect next_town(rides[..weeks], sorest[weeks])?.town == rides[weeks].to
  }
}

test "a circuit may be missed if it has just taken you to the worst aches" {
  var rides = rides_along("aeeceece")
  expect next_town(rides, :fangfoss)?.town == :eyetooth
  for edit ride in rides { ride.sorest = ride.to }
  expect next_town(rides, :fangfoss)?.town == :fangfoss
}

// The player sets out from Acheford, so each route has an "a" before week 1.
test "a circuit that begins after week 1 may be missed, even after three laps" {
  expect next_town(rides_along("aeeecaeecae", :bridgework), :bridgework)?.town == :crownhill
  expect next_town(rides_along("afafaefafafa", :bridgework), :bridgework)?.town == :eyetooth
}

test "a player who follows the aches is expected where they're worst" {
  rides = [Ride { from: :acheford, to: :dentdale, sorest: :dentdale }]
  expect next_town(rides, :bridgework)
    == Forecast { town: :bridgework, clue: :habit(:chases_aches), confidence: 3 }
}

test "breaking a habit shakes the forecast, and old weeks are forgotten" {
  expect after("abcdeb")?.confidence == 3
  expect after("abcdecbe") is none
}
