$ barbers --seed 3
BARBERS ON MARKET DAY (season 3)

Six towns lie on a ring road, and everyone in them has one bad tooth. You have
12 market days and a pair of pliers. The barber who takes the most pence wins.
Against you ride Widow Clove, who is gentle and dear; Hasty Hob, who is neither;
and Doctor Fox, who would very much like to know where you're going next.
Type "help" to learn how villagers choose, or "quit" to close the season.
Add "then" and a town to a plan to post bills there for next week.

=== Week 1 of 12 ===
Town        Purse  Twinge  Throb  Agony  Seats q/g  Now here
Acheford      14d      11      5      3       10/5  You
Bridgework     8d       6      9      3       10/5
Crownhill     19d      10      2      3        8/4  Clove
Dentdale      12d       9      8      2        6/3  Fox
Eyetooth       8d       6      8      .        8/4  Hob
Fangfoss      18d       5      6      4       10/5
Your reputation is 20, which is worth 2d to a customer.
Your town, price and style? (such as "acheford 8 gentle" or "a 8 g")
> help

Each week, name a town, a price in pence and a style, in any order. Initials
will do. "look" shows the towns again, and "quit" closes the season early.

What an offer is worth to a villager:
  + the ache      6d for a twinge, 11d for a throb, 17d for agony
  + your repute   1d for each 10 points, up to 60 points
  - the walk      4d for each leg of the road, either way round the ring
  - quick work    1d, or 6d for the timid
  - your price
They take the best offer that has a seat and that they can pay for, unless it's
worth less than nothing. The thrifty hold out for 4d to spare, until the season
nears its end. About a third are timid, and a third thrifty.

The table counts each town's aches, and gives the mean purse of those who ache.
An ache worsens every three weeks. A pulled tooth is gone for good.

Quick work seats 10, and costs 1 point of repute a tooth. Gentle work seats 5,
and earns 1 point a tooth. A ride of more than one leg leaves fewer seats.

Your rivals never see your prices, but they watch your route. If you keep to a
stride, repeat a circuit or always chase the worst aches, one may slip in on the
eve of market day. Few walk to town for that: it costs them 8d a leg.

Add "then" and a town to a plan, as in "f 10 g then c", to post bills there for
next week. They cost nothing, and are believed unless you broke your last bill.
  believed   Rivals expect you there, and one may slip in. But on the eve, those
             who live there hold out for at least 3d to spare.
  doubted    Nobody waits for you, and rivals go by your route.
Believed or doubted, a bill is then kept or broken:
  kept       You work there, and the walk to your chair costs just 2d a leg.
  broken     You work elsewhere, and lose 5 points of repute before you begin.

Add "tonic", in full, to a plan, as in "f 10 g tonic", to sell it for that week.
The patter takes 2 hours, which costs you 2 quick seats or 1 gentle. Villagers
weigh only the price of the pull. Once the tooth is out, each customer who still
has 3d buys a bottle for that. Bottles add to your takings, but not your repute.
Your town, price and style? (such as "acheford 8 gentle" or "a 8 g")
> ?

Each week, name a town, a price in pence and a style, in any order. Initials
will do. "look" shows the towns again, and "quit" closes the season early.

What an offer is worth to a villager:
  + the ache      6d for a twinge, 11d for a throb, 17d for agony
  + your repute   1d for each 10 points, up to 60 points
  - the walk      4d for each leg of the road, either way round the ring
  - quick work    1d, or 6d for the timid
  - your price
They take the best offer that has a seat and that they can pay for, unless it's
worth less than nothing. The thrifty hold out for 4d to spare, until the season
nears its end. About a third are timid, and a third thrifty.

The table counts each town's aches, and gives the mean purse of those who ache.
An ache worsens every three weeks. A pulled tooth is gone for good.

Quick work seats 10, and costs 1 point of repute a tooth. Gentle work seats 5,
and earns 1 point a tooth. A ride of more than one leg leaves fewer seats.

Your rivals never see your prices, but they watch your route. If you keep to a
stride, repeat a circuit or always chase the worst aches, one may slip in on the
eve of market day. Few walk to town for that: it costs them 8d a leg.

Add "then" and a town to a plan, as in "f 10 g then c", to post bills there for
next week. They cost nothing, and are believed unless you broke your last bill.
  believed   Rivals expect you there, and one may slip in. But on the eve, those
             who live there hold out for at least 3d to spare.
  doubted    Nobody waits for you, and rivals go by your route.
Believed or doubted, a bill is then kept or broken:
  kept       You work there, and the walk to your chair costs just 2d a leg.
  broken     You work elsewhere, and lose 5 points of repute before you begin.

Add "tonic", in full, to a plan, as in "f 10 g tonic", to sell it for that week.
The patter takes 2 hours, which costs you 2 quick seats or 1 gentle. Villagers
weigh only the price of the pull. Once the tooth is out, each customer who still
has 3d buys a bottle for that. Bottles add to your takings, but not your repute.
Your town, price and style? (such as "acheford 8 gentle" or "a 8 g")
> f 10 g

Barber       Town        Day     Offer       Teeth  Took  In all  Repute
You          Fangfoss    market  10d gentle    5/5   50d     50d      25
Doctor Fox   Dentdale    market  8d quick     8/10   64d     64d      12
Widow Clove  Bridgework  market  11d gentle    2/5   22d     22d      22
Hasty Hob    Fangfoss    market  7d quick    10/10   70d     70d      10

Of the 15 who ached in Fangfoss:
   4 sat in your chair
   6 went to Hasty Hob
   5 thought the ache the lesser evil
1 walked in from elsewhere to see you.

=== Week 2 of 12 ===
Town        Purse  Twinge  Throb  Agony  Seats q/g  Now here
Acheford      14d      10      4      2       10/5
Bridgework     8d       7      5      6        8/4  Clove
Crownhill     18d      10      6      .        6/3
Dentdale      11d      10      6      2        8/4  Fox
Eyetooth       8d       6      8      2       10/5
Fangfoss      18d       8      .      .       10/5  You, Hob
Your reputation is 25, which is worth 2d to a customer.
Your town, price and style? (such as "acheford 8 gentle" or "a 8 g")
> QUIT

=== The season closes after 1 week ===
Barber       Teeth  Repute  Takings
Hasty Hob       10      10      70d
Doctor Fox       8      12      64d
You              5      25      50d
Widow Clove      2      22      22d
Hasty Hob wins the season. 92 villagers still ache.
