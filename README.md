# Barbers on Market Day

A contest of routes and prices among traveling tooth pullers, played a line at a time in a terminal.

Six market towns lie on a ring road, and everyone in them has one bad tooth. For twelve weeks you
choose a town, post a price and work quickly or gently. Three computer barbers do the same, and if
your route is easy to guess, one will slip in the day before you. Whoever takes the most pence wins.

    stet build
    tmp/main              # a new season
    tmp/main --seed 3     # the season with this number

Type a plan such as `fangfoss 10 gentle`, or just `f 10 g`. `help` gives the sums that villagers
do, `look` shows the towns again, and `quit` closes the season early. In season 3, that plan gives:

    Barber       Town        Day     Offer       Teeth  Took  In all  Repute
    You          Fangfoss    market  10d gentle    5/5   50d     50d      25
    Doctor Fox   Dentdale    market  8d quick     8/10   64d     64d      12
    Widow Clove  Bridgework  market  11d gentle    2/5   22d     22d      22
    Hasty Hob    Fangfoss    market  7d quick    10/10   70d     70d      10

    Of the 15 who ached in Fangfoss:
       4 sat in your chair
       6 went to Hasty Hob
       5 thought the ache the lesser evil
    1 walked in from elsewhere to see you.

An initial will do for a town, except in two places where it may be an everyday word. There the line
is refused, whatever its capitals and commas, and you type it again:
- **`d` straight after a price that has no d of its own,** as in `8 d gentle`. Type `8 dent gentle`
  for Dentdale, or `8d` for the price.
- **`a` straight before `tonic`,** as this week's town or a bill's, as in `f 10 g then a tonic`.
  Type `ach tonic` for Acheford, or just `tonic`.

## Bills
Add `then` and a town to a plan to announce where you'll be: `f 10 g then c` works Fangfoss this
week, and promises Crownhill for the next. Bills cost nothing, and you can post one in any week but
the last. A bill is believed unless your previous one was broken, so keeping one clears your name.
In the promised week:
- **If it's believed,** rivals expect you there, and one may slip in on the eve. But those who live
  there take an offer on the eve only if it leaves them at least 3d to spare. Both hold even if
  you're bluffing. If it's doubted, nobody waits, and rivals go by your habits.
- **If you work there,** believed or doubted, the walk to your chair costs 2d a leg in place of 4d.
- **If you work anywhere else,** you lose 5 points of reputation, stopping at 0, before any customer
  weighs your offer.

## The tonic
Add `tonic`, in full, anywhere in a plan to sell bottles from your chair: `f 10 g tonic`. It holds
for that week alone, and goes with bills, kept or broken. Rivals never sell it.
- **The patter takes two hours,** so you have two seats fewer for quick work, or one fewer for
  gentle. The week's table shows the seats that you had, and the board shows them without the tonic.
- **Each of your customers buys a bottle for 3d** once the tooth is out, on top of your price. One
  who has less than 3d left goes without, since nobody spends more than they have.
- **Villagers weigh only the price of the pull,** and bottles do nothing to your reputation.
- **The money counts in your takings,** and the week's news ends with how many bottles you sold.
  Just before that, it says how many customers had too little left for one, if any did.

## When a circuit is forecast
Rivals can only guess. Once you've ridden two laps and a week of a circuit, they expect you at its
next stop, so long as all of these hold:
- The circuit takes four weeks or fewer, and you've ridden it since week 1.
- In none of the last three weeks did you ride to the town that ached most as you set out.
- No believed bill names this week, since they'd go by that.

A circuit that begins later has no such promise, since your earlier weeks can mislead them even
after three laps. In season 27, `e e e c a e e c a e e` at `9 g` is a circuit from week 2, yet in
week 11 Doctor Fox hurries to Crownhill. And a rival who expects you may still not slip in.

## How a fixed route fares
Without bills, every fixed route that's been tried loses most seasons, though the tonic helps some
of them. With bills, a fixed route can win half the time, and at the right prices nearly always,
though some routes gain nothing.

These are the outright wins in seasons 0 to 199. Each route is ridden over and over, gently for nine
weeks and quickly for three. Bills announce every next stop, and the tonic is sold every week.

| Route         | Prices       | Neither | Bills | Tonic | Both |
|---------------|--------------|--------:|------:|------:|-----:|
| `f`           | `9 g`, `4 q` |       0 |    98 |     5 |  101 |
| `f a f e`     | `9 g`, `4 q` |      32 |    92 |    56 |  100 |
| `a b c d e f` | `9 g`, `4 q` |       1 |   104 |     5 |  106 |
| `f c f d`     | `9 g`, `4 q` |       0 |     0 |     0 |    0 |
| `b`           | `8 g`, `5 q` |       0 |   187 |     0 |  178 |

## What's proved
These hold in any week of any season, whatever you plan. They're about what happens in the game:
how your line is understood, and what the screens then show, are only tested.

**Villagers**
- A pulled tooth never aches again, and its owner never pays again.
- No villager spends more than they have. A customer loses the tooth, and pays just the posted
  price, plus 3d if they buy a bottle.
- Each day, a villager takes the best of that day's offers that still have a seat and that they can
  pay for, and waits only if none is worth it. They go by the sums in `help`, and the tonic has no
  part in those. Which of two equally good offers they take is only tested.

**Rivals**
- Rivals make the same offers that week whatever your town, price and style, and whether or not you
  sell tonic. So they can't tell whether you're about to keep your word.
- Rivals never see your earlier prices, though a price affects who is left aching. They go only by:
  - the week, and the aches and mean purses on the board
  - each barber's town and reputation
  - your route, and which town ached most each time you set out
  - the town that your bill promises, and whether it's believed.
- At most one rival slips in each week, and only in the town where you're expected. If your bill is
  believed, that's the town that it promises. Whether a rival slips in at all, and how they guess
  your town from your habits, are only tested.

**Bills and the tonic**
- Posting a bill changes nothing in that week, and none is posted in the last. It binds just the
  next week, when it's kept or broken once. It's believed unless your previous bill was broken.
- The walk costs 2d a leg only to your chair, and just when you keep a bill.
- A bill makes villagers hold out for 3d only in its own town, only on the eve, and only if it's
  believed.
- Only your own customers buy bottles, and only in a week whose plan has the tonic. Each buys one if
  the pull leaves them 3d or more, and otherwise none. Rivals never offer it.
- In a week with the tonic, the bottles sold and the customers with too little left add up to the
  teeth that you pulled.

**Work and takings**
- Each barber works on just one day a week, and pulls no more teeth than their ride, their style and
  any patter leave time for.
- Reputation rises a point for each gentle pull and falls a point for each quick one, between 0 and
  60. Nothing else moves it but a broken bill, which costs you 5 points before you begin work.
- Takings start at nothing, and add up to just what the villagers have spent. Each fee, bottle and
  tooth is credited to the barber whom the villager chose.
- The closing ranking runs from the highest takings to the lowest. A barber is named the sole winner
  just when they've taken more than each of the others.

**Your turns**
- Each week is played once, on the plan and bill that were read from your latest line. A season is
  never begun again or wound back.
- A line that's refused never costs a week, posts a bill or closes the season, and no line crashes
  the parser.
- Unless it crashes or can't print, the game stops early only if you quit, or if the input ends or
  can't be read.

## What's only tested
- Whole seasons, with generated seeds, plans, bills and tonic, agree with a separate model of the
  rules in every choice, purse, tooth, reputation and total. So do each week's board, results,
  closing table, news of your bill and bottles, and account of your town (src/audit.tests). The
  model takes the rivals' plans as given.
- The screens' layout, the help and the news of an ambush, by examples. Generated sessions of plans
  and mistakes get the right screens in the right order (src/main.tests), and the sessions in
  src/sessions/ are matched in full.
- That a plan in everyday words is played as it was meant or refused, on generated wordings, and
  that only the two forms above are refused as a stray `d` or `a` (src/commands.tests).
- That rivals allow for the 3d when they price, and pay no heed to a doubted bill
  (src/rivals.tests).
- That seasons without the tonic play as they did: 100 from before there were bills, and 100 with
  bills from before there was a tonic (test/run.sh).
- The villagers that a season starts with, and that a seed repeats it.
- The game's balance. Every number in the table of fixed routes is checked (test/balance.sh). With
  bills, the tonic, both or neither, each route of one or two weeks loses some season at both of the
  table's pairs of prices, and so do generated routes at generated prices. With neither, a player
  who dodges the forecast usually wins (src/balance.tests).
- The rivals' forecasts and prices. The promise about circuits is tried on every one of them with
  the worst aches in one other town, and on generated ones with aches that move
  (src/forecast.tests).

Outside the parser, freedom from crashes isn't proved, and the proofs are about calls that return.
Indexes, ranges and arithmetic are checked at run time, as is that no week is played after the last.
