# Barbers on Market Day

A contest of routes and prices among traveling tooth pullers, played a line at a time in a terminal.

Six market towns lie on a ring road, and everyone in them has one bad tooth. For twelve weeks you
choose a town, post a price and work quickly or gently. Three computer barbers do the same, and if
your route is easy to guess, one will slip in the day before you. Whoever takes the most pence wins.

    stet build
    tmp/main              # a new season
    tmp/main --seed 3     # the season with this number

Type a plan such as `fangfoss 10 gentle`, or just `f 10 g`. `help` gives the sums that villagers
do, `look` shows the towns again, and `quit` closes the season early. In season 3, that plan gives:

    Barber       Town        Day     Offer       Teeth  Took  In all  Repute
    You          Fangfoss    market  10d gentle    5/5   50d     50d      25
    Doctor Fox   Dentdale    market  8d quick     8/10   64d     64d      12
    Widow Clove  Bridgework  market  11d gentle    2/5   22d     22d      22
    Hasty Hob    Fangfoss    market  7d quick    10/10   70d     70d      10

    Of the 15 who ached in Fangfoss:
       4 sat in your chair
       6 went to Hasty Hob
       5 thought the ache the lesser evil
    1 walked in from elsewhere to see you.

## What's proved
- A pulled tooth never aches again, and its owner never pays again.
- No villager spends more than they have. A customer pays just the posted price, and loses the tooth.
- Each day, a villager takes the best offer that still has a seat and that they can pay for, and
  waits only if none is worth it. What an offer is worth to them is the sum that `help` gives.
- Whatever town, price and style you choose, your rivals make the same offers that week.
- Rivals never learn your earlier prices. Their offers depend only on the week, the counts of aches,
  the mean purses of those who still ache, where each barber is and their reputation, and your route.
- The barbers' takings add up to just what the villagers have spent, and each fee and tooth is
  credited to the barber whom the villager chose.
- Each barber works on just one day a week, and pulls no more teeth than their ride and style leave
  time for. Their reputation moves by a point for each tooth, between 0 and 60.
- At most one rival slips in each week, and only in the town that's forecast.
- The closing ranking runs from the highest takings to the lowest, and a barber is named the winner
  just when they've taken more than each of the others. Laying these out on the screen is only tested.
- A line that's refused never costs a week or closes the season, and no line crashes the parser. Each
  week is played once, on the plan that was just read. Which lines are refused is only tested.

## What's only tested
- Whole seasons, with generated seeds and plans, agree with a separate model of the rules in every
  choice, purse, tooth, reputation and total (src/audit.tests).
- The rivals' forecasts and prices, and the game's balance: a predictable player seldom wins, and
  one who dodges the forecast usually does (src/balance.tests).
- Reading your lines, that a mistyped one costs nothing, and what's printed.

Freedom from crashes isn't proved. Indexes, ranges and arithmetic are checked at run time.
