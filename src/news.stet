// What's common knowledge as a week begins. The player and the rivals plan from the same news, and
// it has no prices and no takings in it.
import ./bills { Bill }
import ./forecast { Forecast, Ride }
import ./offers { Barber, Day, Pence, Standing }
import ./towns { Town }
import ./villagers { Ache, Outlook, Villager, pain }

// How many in one town have one kind of ache.
pub data Sufferers { home: Town, ache: Ache, count: Size }

pub data News {
  weeks_left: Size,
  sufferers: List<Sufferers>,
  mean_purses: List<Pence>,   // In the order of Town.all.
  standings: List<Standing>,  // In the order of Barber.all.
  your_rides: List<Ride>,
  your_bill: Bill? = none,
}

pub spec fn sufferers_in(town: Town, ache: Ache, villagers: [Villager]) -> Int {
  villagers.count(villager => villager.home == town and pain(villager.tooth) == ache.relief)
}

pub fn survey(villagers: [Villager]) -> List<Sufferers> {
  claim result.size == 18 and every at, group in result {
    Int(group.home) == at / 3
      and Int(group.ache) == at % 3
      and group.count == sufferers_in(group.home, group.ache, villagers)
  }

  Town.all.flat_map(home => Ache.all.map(ache => {
    count = villagers.count(villager => villager.home == home and villager.tooth.ache() == ache)
    Sufferers { home, ache, count }
  }))
}

// Returns the mean purse of those who ache in each town, or 0 where nobody does. It falls as a town
// is picked over, since those who are left are often those who couldn't pay.
pub fn mean_purses(villagers: [Villager]) -> List<Pence> {
  // The purse of someone who has been served is left out, since it would give away the price.
  claim result.size == 6 and every town: Town {
    sore = villagers.filter(villager => villager.home == town and pain(villager.tooth) > 0)
    result[Int(town)]
      == if sore.size == 0 { 0 } else { sore.sum(villager => villager.purse) / sore.size }
  }

  Town.all.map(home => {
    aching = villagers.filter(villager => villager.home == home and villager.is_aching())
    if aching.is_empty() { 0 } else { aching.sum(villager => villager.purse) / aching.size }
  })
}

pub fn News.mean_purse(self, town: Town) -> Pence { @mean_purses[Int(town)] }

pub fn News.standing(self, barber: Barber) -> Standing { @standings[Int(barber)] }

pub fn News.count(self, home: Town, ache: Ache) -> Size {
  @sufferers.sum(group => if group.home == home and group.ache == ache { group.count } else { 0 })
}

// Returns the town where there's most relief to be sold.
pub fn News.sorest_town(self) -> Town {
  Town.all.max_by(town => Ache.all.sum(ache => ache.relief * @count(town, ache)))
    else panic("there are towns")
}

// Returns the town that the player's bills promise this week, unless they're doubted.
pub fn News.believed_town(self) -> Town? {
  bill = try @your_bill
  if bill.is_believed { bill.town } else { none }
}

// Bills only make people wait on the eve. By market day, the player has come or not.
pub fn News.outlook(self, day: Day) -> Outlook {
  Outlook {
    weeks_left: @weeks_left,
    awaiting_you: if day == :eve { @believed_town() } else { none },
  }
}

pub fn News.forecast(self) -> Forecast? {
  claim if @your_bill is some(bill) and bill.is_believed {
    result == Forecast { town: bill.town, clue: :bills, confidence: 6 }
  } else {
    result == forecast.next_town(@your_rides, @sorest_town())
  }

  if @believed_town() is some(town) { return forecast.from_bills(town) }
  forecast.next_town(@your_rides, @sorest_town())
}
