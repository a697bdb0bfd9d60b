# Barbers on Market Day

This is a contest of routes and prices among traveling tooth pullers, which you play a line at a
time in a terminal.

Six market towns lie on a ring road, and everyone in them has one bad tooth. For twelve weeks you
choose a town, post a price and work quickly or gently. Three computer barbers do the same, and if
your route is easy to guess, one may slip in the day before you. A pulled tooth never aches again,
so every customer is one fewer for everybody. Whoever takes the most pence wins.

## Playing a season
Build the game with `stet build`, and start a new season with `tmp/main`. Each season has a number,
and `--seed` plays that season again. Here is the first week of season 3, in which you type the line
that's marked with `>`.

```console
$ tmp/main --seed 3
BARBERS ON MARKET DAY (season 3)

Six towns lie on a ring road, and everyone in them has one bad tooth. You have
12 market days and a pair of pliers. The barber who takes the most pence wins.
Against you ride Widow Clove, who is gentle and dear; Hasty Hob, who is neither;
and Doctor Fox, who would very much like to know where you're going next.
Type "help" to learn how villagers choose, or "quit" to close the season.
Add "then" and a town to a plan to post bills there for next week.

=== Week 1 of 12 ===
Town        Purse  Twinge  Throb  Agony  Seats q/g  Now here
Acheford      14d      11      5      3       10/5  You
Bridgework     8d       6      9      3       10/5
Crownhill     19d      10      2      3        8/4  Clove
Dentdale      12d       9      8      2        6/3  Fox
Eyetooth       8d       6      8      .        8/4  Hob
Fangfoss      18d       5      6      4       10/5
Your reputation is 20, which is worth 2d to a customer.
Your town, price and style? (such as "acheford 8 gentle" or "a 8 g")
> f 10 g

Barber       Town        Day     Offer       Teeth  Took  In all  Repute
You          Fangfoss    market  10d gentle    5/5   50d     50d      25
Doctor Fox   Dentdale    market  8d quick     8/10   64d     64d      12
Widow Clove  Bridgework  market  11d gentle    2/5   22d     22d      22
Hasty Hob    Fangfoss    market  7d quick    10/10   70d     70d      10

Of the 15 who ached in Fangfoss:
   4 sat in your chair
   6 went to Hasty Hob
   5 thought the ache the lesser evil
1 walked in from elsewhere to see you.
```

Each week begins with the board. It counts each town's aches, from twinge to agony, and gives the
mean purse of those who ache. `Seats q/g` is how many teeth you'd have time for there, working
quickly or gently, after the ride.

You answer with a plan, which is a town, a price in pence and a style, in any order. `f 10 g` is
short for `fangfoss 10 gentle`. You always work on market day, and so do your rivals, unless one
slips in on the eve instead. The week's table then shows how each barber did, and the news tells you
what became of those who ached in your town. After week 12, the game lists everyone's takings and
names the winner.

Villagers weigh their ache and your reputation against the price, the walk and the fear of quick
work. Each takes the best of that day's offers that has a seat and that they can pay for, or waits
if none is worth it. Your reputation rises a point for each gentle pull and falls a point for each
quick one, between 0 and 60.

In place of a plan, you can type `help` for the sums that villagers do, `look` to see the board
again, or `quit` to close the season early. If the game refuses a line, it says why and asks again.

### Bills
Add `then` and a town to a plan to announce where you'll be: `f 10 g then c` works Fangfoss this
week, and promises Crownhill for the next. Bills cost nothing, and you can post one in any week but
the last. A bill is believed unless your previous one was broken, so keeping one clears your name.
In the promised week:
- **If it's believed,** rivals expect you there, and one may slip in on the eve. But those who live
  there take an offer on the eve only if it leaves them at least 3d to spare. Both hold even if
  you're bluffing. If it's doubted, nobody waits, and rivals go by your habits.
- **If you work there,** believed or doubted, the walk to your chair costs 2d a leg in place of 4d.
- **If you work anywhere else,** you lose 5 points of reputation, stopping at 0, before any customer
  weighs your offer.

### The tonic
Add `tonic`, in full, anywhere in a plan to sell bottles from your chair: `f 10 g tonic`. It holds
for that week alone, and goes with bills, kept or broken. Rivals never sell it.
- **The patter takes two hours,** so you have two seats fewer for quick work, or one fewer for
  gentle. The week's table shows the seats that you had, and the board shows them without the tonic.
- **Each of your customers buys a bottle for 3d** once the tooth is out, on top of your price. One
  who has less than 3d left goes without, since nobody spends more than they have.
- **Villagers weigh only the price of the pull,** and bottles do nothing to your reputation.
- **The money counts in your takings,** and the week's news ends with how many bottles you sold.
  Just before that, it says how many customers had too little left for one, if any did.

### Two limits on initials
An initial will do for a town, except in two places where it may be an everyday word. There the line
is refused, whatever its capitals and commas, and you type it again:
- **`d` straight after a price that has no d of its own,** as in `8 d gentle`. Type `8 dent gentle`
  for Dentdale, or `8d` for the price.
- **`a` straight before `tonic`,** as this week's town or a bill's, as in `f 10 g then a tonic`.
  Type `ach tonic` for Acheford, or just `tonic`.

## Your rivals
Rivals never see your prices or this week's plan. They go by the board, each barber's reputation,
your bill, and your route so far, with the town that ached most each time you set out. From those
they forecast your town, and one of them may slip in there ahead of you.

### When a circuit is forecast
Rivals can only guess. Once you've ridden two laps and a week of a circuit, they expect you at its
next stop, so long as all of these hold:
- The circuit takes four weeks or fewer, and you've ridden it since week 1.
- In none of the last three weeks did you ride to the town that ached most as you set out.
- No believed bill names this week, since they'd go by that.

A circuit that begins later has no such promise, since your earlier weeks can mislead them even
after three laps. In season 27, `e e e c a e e c a e e` at `9 g` is a circuit from week 2, yet in
week 11 Doctor Fox hurries to Crownhill. And a rival who expects you may still not slip in.

### How a fixed route fares
Without bills, every fixed route that's been tried loses most seasons, though the tonic helps some
of them. With bills, a fixed route can win half the time, and at the right prices nearly always,
though some routes gain nothing.

These are the outright wins in seasons 0 to 199. Each route is ridden over and over, gently for nine
weeks and quickly for three. Bills announce every next stop, and the tonic is sold every week.

| Route         | Prices       | Neither | Bills | Tonic | Both |
|---------------|--------------|--------:|------:|------:|-----:|
| `f`           | `9 g`, `4 q` |       0 |    98 |     5 |  101 |
| `f a f e`     | `9 g`, `4 q` |      32 |    92 |    56 |  100 |
| `a b c d e f` | `9 g`, `4 q` |       1 |   104 |     5 |  106 |
| `f c f d`     | `9 g`, `4 q` |       0 |     0 |     0 |    0 |
| `b`           | `8 g`, `5 q` |       0 |   187 |     0 |  178 |

## What's proved
These hold in every season, whatever you plan. They're about what happens in the game, and not about
how your line is understood or what the screens show.
- **Villagers** choose by the sums in `help`, and never spend more than they have. A pulled tooth
  never aches again, and its owner never pays again.
- **Rivals** make the same offers that week whatever you plan. They never see your earlier prices,
  though a price affects who is left aching. At most one slips in, and only where you're expected.
- **Bills and the tonic** have the costs and effects on villagers, seats and reputation that are
  given above. A bill binds just the next week, and only your own customers buy bottles.
- **Barbers** work one day a week, and pull no more teeth than they have time for.
- **Takings** add up to what the villagers spent, and go to the barber whom each one chose. A sole
  winner is named just when one barber has taken more than each of the others.
- **A refused line** never costs a week, posts a bill or closes the season, and no line crashes the
  parser. Outside the parser, it isn't proved that the game never crashes.

`stet prove` checks these, and `stet prove --list-claims` gives each claim in full.

## What's only tested
- **Reading your lines** is tested on examples and on generated wordings.
- **The screens and the news** are compared with the sessions in src/sessions/ and the example
  above. Generated seasons are compared with a separate model of the rules, which takes the rivals'
  plans as given (src/audit.tests).
- **How rivals forecast, set prices and decide to slip in** is tested on examples, and the promise
  about circuits on generated routes too.
- **The villagers that a season starts with** are tested, as is their choice between equal offers.
- **A seed repeats its season,** and 200 recorded seasons still play as they did (test/run.sh).
- **The balance** is tested by playing seasons, which checks every number in the table of routes.

`stet test --scripts` runs the tests.
