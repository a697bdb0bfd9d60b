// Checks whole seasons, and what the player reads of them, against a model of the rules which calls
// none of the game's own.
import ./commands { Turn }
import ./gossip
import ./offers { Barber, Offer, Plan, Style }
import ./screens
import ./season { DayReport, Season, WeekReport }
import ./towns { Town }
import ./villagers { Villager }

type Price = Int where 0 <= it <= 20

// A move that honors its bill goes to the promised town, if there is one, and not to `town`.
data Move {
  town: Town,
  price: Price,
  style: Style,
  sells_tonic: Bool,
  honors_bill: Bool,
  promised_town: Town?,
}

test "a whole season agrees with the model" (seed: Int, moves: [Move; 12]) {
  set_time_limit(120s)
  var season = Season.new(seed)
  var model = Model {
    villagers: season.villagers,
    accounts: Barber.all.map(barber => Account { town: barber.home }),
  }

  for move in moves {
    news = season.news()
    expect unpadded(screens.board(news)) == model.board()

    before = copy model
    turn = move.as_turn(model)
    report = season.play_week(turn.plan, turn.promised_town)
    model.follow_week(turn, report)

    check_state(season, model)
    expect unpadded(screens.week(report, season)) == model.results(before, offers_in(report))
    expect unpadded(screens.closing(season)) == model.closing()
    check_news(gossip.lines(news, report), turn.plan, report, before, model)
  }

  expect season.is_over()
}

// No bill is posted in the last week.
fn Move.as_turn(self, model: Model) -> Turn {
  town = if @honors_bill and model.promised is some(promised) { promised } else { @town }
  Turn {
    plan: Plan { town, price: @price, style: @style, sells_tonic: @sells_tonic },
    promised_town: if model.week() < 12 { @promised_town } else { none },
  }
}

fn check_state(season: Season, model: Model) {
  expect season.villagers == model.villagers
  for barber in Barber.all {
    expect model.accounts[Int(barber)] == Account {
      town: season.standing(barber).town,
      reputation: season.standing(barber).reputation,
      takings: season.takings(barber),
      teeth: season.teeth(barber),
    }
  }
}

// The news tells of the bill, any ambush, the player's town and the tonic, in that order. `before`
// and `after` are the model as the week began and ended.
fn check_news(heard: [Text], plan: Plan, report: WeekReport, before: Model, after: Model) {
  bill_talk = before.bill_talk(plan.town)
  expect heard[..bill_talk.size] == bill_talk

  // An ambush takes one line, or two if it found the player. gossip.tests checks their words.
  ambush_lines = report.eve.offers.sum(offer => if offer.plan.town == plan.town { 2 } else { 1 })
  rest = heard[bill_talk.size + ambush_lines..].join("\n")
  expect unpadded(rest) == before.town_talk(report) + after.tonic_talk(before)

  if plan.sells_tonic {
    expect accounted_for(heard) == after.your_account().teeth - before.your_account().teeth
  }
}

// Adds up the people whom the news accounts for, as having bought a bottle or gone without.
fn accounted_for(heard: [Text]) -> Int {
  heard
    .filter(line => line.contains(" bottle"))
    .sum(line => line.words().filter_map(word => word.to_int())[0])
}

// Returns a screen's lines without their padding, which screens.tests checks.
fn unpadded(screen: Str) -> List<Text> {
  screen.trim().lines().map(line => line.words().list().join(" "))
}

fn offers_in(report: WeekReport) -> List<Offer> { report.eve.offers + report.market_day.offers }

// The model's rules. They spell out their own sums and numbers, so that a slip in the game can't
// change them too.

fn legs(from: Town, to: Town) -> Int { [0, 1, 2, 3, 2, 1][(Int(from) - Int(to)).abs()] }

fn quick_seats(from: Town, to: Town) -> Int { [10, 10, 8, 6][legs(from, to)] }

// Returns what it's worth to be rid of the ache, or 0 if there's none.
fn relief(villager: Villager) -> Int {
  :rotting(decay) = villager.tooth else return 0
  if decay < 0 { 0 } else if decay < 3 { 6 } else if decay < 6 { 11 } else { 17 }
}

data Account { town: Town, reputation: Int = 20, takings: Int = 0, teeth: Int = 0 }

data Model {
  villagers: List<Villager>,
  accounts: List<Account>,
  weeks_played: Int = 0,
  promised: Town? = none,
  bills_kept: List<Bool> = [],  // Whether each earlier week's bill was kept.
  is_tonic_week: Bool = false,
  bottles: Int = 0,       // How many have been sold all season.
  went_without: Int = 0,  // How many customers have had too little left for one.
}

// Returns the number of the week that's being played, or is about to be.
fn Model.week(self) -> Int { @weeks_played + 1 }

fn Model.your_account(self) -> Account { @accounts[Int(Barber.you)] }

fn Model.is_doubted(self) -> Bool { @bills_kept.last() == false }

fn Model.has_tonic(self, offer: Offer) -> Bool { @is_tonic_week and offer.barber == :you }

fn Model.surplus(self, villager: Villager, offer: Offer) -> Int {
  var pence = relief(villager) + offer.reputation / 10 - offer.plan.price
  var per_leg = if offer.day == :eve { 8 } else { 4 }
  if offer.barber == :you and offer.plan.town == @promised { per_leg = 2 }
  pence -= legs(villager.home, offer.plan.town) * per_leg
  if offer.plan.style == :quick {
    pence -= if villager.temper == :timid { 6 } else { 1 }
  }

  pence
}

// Returns what the villager would have to spare, or none if they wouldn't take the offer.
fn Model.to_spare(self, villager: Villager, offer: Offer) -> Int? {
  if relief(villager) == 0 or offer.plan.price > villager.purse { return none }
  pence = @surplus(villager, offer)
  expects_you = villager.home == @promised and not @is_doubted()
  if expects_you and offer.day == :eve and pence < 3 { return none }
  wanted = if villager.temper == :thrifty { min(12 - @week(), 4) } else { 0 }
  if pence >= wanted { pence } else { none }
}

fn Model.seats_for(self, offer: Offer) -> Int {
  quick = quick_seats(@accounts[Int(offer.barber)].town, offer.plan.town)
  match offer.plan.style {
    :quick => if @has_tonic(offer) { quick - 2 } else { quick }
    :gentle => if @has_tonic(offer) { quick / 2 - 1 } else { quick / 2 }
  }
}

// Brings the offer's barber to its town, which may break a bill.
fn Model.arrive(edit self, offer: Offer) {
  edit account = @accounts[Int(offer.barber)]
  account.town = offer.plan.town
  if offer.barber == :you and @promised is some(town) and town != offer.plan.town {
    account.reputation -= min(account.reputation, 5)
  }
}

// Returns the position of the offer that the villager takes. The first of equals wins.
fn Model.best_offer(self, villager: Villager, offers: [Offer], seats_left: [Int]) -> Int? {
  var best: Int? = none, most_to_spare = -1
  for at, offer in offers {
    pence = @to_spare(villager, offer) else continue
    if seats_left[at] > 0 and pence > most_to_spare {
      best = at
      most_to_spare = pence
    }
  }

  best
}

// Plays the day's offers on the model, and expects the same seats, reputations and choices.
fn Model.follow_day(edit self, day: DayReport) {
  expect day.villagers == @villagers
  var seats_left = List<Int>()
  for offer in day.offers {
    seats_left.push(@seats_for(offer))
    expect offer.seats == seats_left.last()
    @arrive(offer)
    expect offer.reputation == @accounts[Int(offer.barber)].reputation
  }

  for place in 0..@villagers.size {
    best = @best_offer(@villagers[place], day.offers, seats_left)
    expect day.choices[place]?.offer == best.map(at => day.offers[at])
    if best is some(at) {
      seats_left[at] -= 1
      @pull(place, day.offers[at])
    }
  }
}

// `place` is the customer's place in the queue.
fn Model.pull(edit self, place: Int, offer: Offer) {
  var pence = offer.plan.price
  if @has_tonic(offer) {
    if @villagers[place].purse >= pence + 3 {
      pence += 3
      @bottles += 1
    } else {
      @went_without += 1
    }
  }

  @villagers[place].purse -= pence
  @villagers[place].tooth = :pulled
  edit account = @accounts[Int(offer.barber)]
  account.takings += pence
  account.teeth += 1
  if offer.plan.style == :gentle and account.reputation < 60 { account.reputation += 1 }
  if offer.plan.style == :quick and account.reputation > 0 { account.reputation -= 1 }
}

// Plays the week on the model. It takes each offer's town, price, style and day as given.
fn Model.follow_week(edit self, turn: Turn, report: WeekReport) {
  expect offers_in(report).map(offer => Int(offer.barber)).sorted() == [0, 1, 2, 3]
  expect report.eve.offers.size <= 1

  @is_tonic_week = turn.plan.sells_tonic
  @follow_day(report.eve)
  @follow_day(report.market_day)
  if @promised is some(town) { @bills_kept.push(town == turn.plan.town) }
  @promised = turn.promised_town
  for edit villager in @villagers {
    if villager.tooth is :rotting(decay) { villager.tooth = :rotting(decay + 1) }
  }

  @weeks_played += 1
}

// What the model expects the player to read.

fn Model.aching_in(self, town: Town) -> List<Villager> {
  @villagers.filter(villager => villager.home == town and relief(villager) > 0)
}

fn Model.board(self) -> List<Text> {
  you = @your_account()
  var lines: List<Text> = [
    "=== Week {@week()} of 12 ===",
    "Town Purse Twinge Throb Agony Seats q/g Now here",
  ]
  for town in Town.all {
    aching = @aching_in(town)
    var line = "{town.title} {aching.sum(villager => villager.purse) / max(aching.size, 1)}d"
    for pence in [6, 11, 17] {
      count = aching.count(villager => relief(villager) == pence)
      line.add(if count == 0 { " ." } else { " {count}" })
    }

    seats = quick_seats(you.town, town)
    here = Barber.all.filter(barber => @accounts[Int(barber)].town == town)
    lines.push("{line} {seats}/{seats / 2} {here.map(barber => barber.nickname).join(", ")}".trim())
  }

  lines.push(
    "Your reputation is {you.reputation}, which is worth {you.reputation / 10}d to a customer."
  )
  town = @promised else return lines
  if @is_doubted() {
    lines + ["Your bills promise {town.title} this week, but your word is in doubt."]
  } else {
    lines + ["Your bills promise {town.title} this week."]
  }
}

// The model is as the week began.
fn Model.bill_talk(self, worked_in: Town) -> List<Text> {
  town = @promised else return []
  if town == worked_in { return ["You kept your word to {town.title}."] }
  repute = max(@your_account().reputation - 5, 0)
  ["You broke your word to {town.title}, and began work with a repute of {repute}."]
}

// `before` is the model as the week began.
fn Model.tonic_talk(self, before: Model) -> List<Text> {
  if not @is_tonic_week { return [] }
  sold = match @bottles - before.bottles {
    0 => "You sold no tonic."
    1 => "You sold 1 bottle of tonic for 3d."
    bottles => "You sold {bottles} bottles of tonic for {3 * bottles}d."
  }

  match @went_without - before.went_without {
    0 => [sold]
    count => ["{count} of your customers had too little left for a bottle.", sold]
  }
}

// `before` is the model as the week began.
fn Model.results(self, before: Model, offers: [Offer]) -> List<Text> {
  var lines: List<Text> = ["Barber Town Day Offer Teeth Took In all Repute"]
  for offer in offers {
    (was, now) = (before.accounts[Int(offer.barber)], @accounts[Int(offer.barber)])
    visit = "{offer.barber.title} {now.town.title} {offer.day.name}"
    terms = "{offer.plan.price}d {offer.plan.style.name}"
    work = "{now.teeth - was.teeth}/{offer.seats} {now.takings - was.takings}d"
    lines.push("{visit} {terms} {work} {now.takings}d {now.reputation}")
  }

  lines
}

fn Model.closing(self) -> List<Text> {
  weeks = if @weeks_played == 1 { "1 week" } else { "{@weeks_played} weeks" }
  var lines: List<Text> = ["=== The season closes after {weeks} ===", "Barber Teeth Repute Takings"]
  most = @accounts.map(account => account.takings).max() else panic("there are barbers")
  for pence in reverse 0..=most {
    for at, account in @accounts {
      if account.takings != pence { continue }
      lines.push("{Barber.all[at].title} {account.teeth} {account.reputation} {pence}d")
    }
  }

  best = Barber.all.filter(barber => @accounts[Int(barber)].takings == most)
  verdict = if best.size > 1 {
    "It's a tie: {best.map(barber => barber.nickname).join(", ")}."
  } else if best[0] == :you {
    "You win the season!"
  } else {
    "{best[0].title} wins the season."
  }

  aching = @villagers.count(villager => relief(villager) > 0)
  left = if aching == 1 { "1 villager still aches" } else { "{aching} villagers still ache" }
  lines + ["{verdict} {left}."]
}

// What became of a villager with an ache, in the order in which the news tells it.
table Fate     | words: Str {
  chose_you    | "sat in your chair"
  chose_fox    | "went to Doctor Fox"
  chose_widow  | "went to Widow Clove"
  chose_hob    | "went to Hasty Hob"
  no_seat      | "would have come, but you had no seat left"
  holding_out  | "held out for a cheaper visitor"
  too_poor     | "couldn't pay your price"
  not_worth_it | "thought the ache the lesser evil"
}

table fate_of_customer(barber: Barber) -> Fate {
  :you   => :chose_you
  :fox   => :chose_fox
  :widow => :chose_widow
  :hob   => :chose_hob
}

fn Model.fate(self, villager: Villager, taken: Offer?, yours: Offer) -> Fate {
  if taken is some(offer) { return fate_of_customer(offer.barber) }
  if @to_spare(villager, yours) is not none { return :no_seat }
  if yours.plan.price > villager.purse { return :too_poor }
  if @surplus(villager, yours) >= 0 { :holding_out } else { :not_worth_it }
}

// The model is as the week began.
fn Model.town_talk(self, report: WeekReport) -> List<Text> {
  yours = report.market_day.offers[0]  // Yours has to be first, to win among equals.
  var fates = List<Fate>(), walkers = 0
  for at, villager in @villagers {
    taken = report.eve.choices[at]?.offer else report.market_day.choices[at]?.offer
    if villager.home != yours.plan.town {
      if taken == yours { walkers += 1 }
    } else if relief(villager) > 0 {
      fates.push(@fate(villager, taken, yours))
    }
  }

  (aching, town) = (fates.size, yours.plan.town.title)
  var lines: List<Text> = [
    if aching == 0 { "Nobody ached in {town}." } else { "Of the {aching} who ached in {town}:" },
  ]
  for fate in Fate.all {
    count = fates.count(each => each == fate)
    if count > 0 { lines.push("{count} {fate.words}") }
  }

  if walkers > 0 { lines.push("{walkers} walked in from elsewhere to see you.") }
  lines
}
