$ barbers --seed 378
BARBERS ON MARKET DAY (season 378)

Six towns lie on a ring road, and everyone in them has one bad tooth. You have
12 market days and a pair of pliers. The barber who takes the most pence wins.
Against you ride Widow Clove, who is gentle and dear; Hasty Hob, who is neither;
and Doctor Fox, who would very much like to know where you're going next.
Type "help" to learn how villagers choose, or "quit" to close the season.
Add "then" and a town to a plan to post bills there for next week.

=== Week 1 of 12 ===
Town        Purse  Twinge  Throb  Agony  Seats q/g  Now here
Acheford      11d       5     11      4       10/5  You
Bridgework     6d       4     10      2       10/5
Crownhill     15d       5      5      2        8/4  Clove
Dentdale       9d       8      4      5        6/3  Fox
Eyetooth       8d       4      4      2        8/4  Hob
Fangfoss      18d       8      4      1       10/5
Your reputation is 20, which is worth 2d to a customer.
Your town, price and style? (such as "acheford 8 gentle" or "a 8 g")
> f 12 g

Barber       Town       Day     Offer       Teeth  Took  In all  Repute
You          Fangfoss   market  12d gentle    5/5   60d     60d      25
Doctor Fox   Crownhill  market  8d quick     6/10   48d     48d      14
Widow Clove  Acheford   market  13d gentle    4/4   52d     52d      24
Hasty Hob    Dentdale   market  6d quick    10/10   60d     60d      10

Of the 13 who ached in Fangfoss:
   4 sat in your chair
   1 held out for a cheaper visitor
   8 thought the ache the lesser evil
1 walked in from elsewhere to see you.

=== Week 2 of 12 ===
Town        Purse  Twinge  Throb  Agony  Seats q/g  Now here
Acheford      10d       4     10      4       10/5  Clove
Bridgework     6d       4      7      3        8/4
Crownhill     13d       7      4      .        6/3  Fox
Dentdale      10d       7      2      1        8/4  Hob
Eyetooth       7d       7      5      2       10/5
Fangfoss      19d       8      2      .       10/5  You
Your reputation is 25, which is worth 2d to a customer.
Your town, price and style? (such as "acheford 8 gentle" or "a 8 g")
> quit

=== The season closes after 1 week ===
Barber       Teeth  Repute  Takings
You              5      25      60d
Hasty Hob       10      10      60d
Widow Clove      4      24      52d
Doctor Fox       6      14      48d
It's a tie: You, Hob. 77 villagers still ache.
