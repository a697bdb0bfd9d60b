$ barbers --seed 3
BARBERS ON MARKET DAY (season 3)

Six towns lie on a ring road, and everyone in them has one bad tooth. You have
12 market days and a pair of pliers. The barber who takes the most pence wins.
Against you ride Widow Clove, who is gentle and dear; Hasty Hob, who is neither;
and Doctor Fox, who would very much like to know where you're going next.
Type "help" to learn how villagers choose, or "quit" to close the season.
Add "then" and a town to a plan to post bills there for next week.

=== Week 1 of 12 ===
Town        Purse  Twinge  Throb  Agony  Seats q/g  Now here
Acheford      14d      11      5      3       10/5  You
Bridgework     8d       6      9      3       10/5
Crownhill     19d      10      2      3        8/4  Clove
Dentdale      12d       9      8      2        6/3  Fox
Eyetooth       8d       6      8      .        8/4  Hob
Fangfoss      18d       5      6      4       10/5
Your reputation is 20, which is worth 2d to a customer.
Your town, price and style? (such as "acheford 8 gentle" or "a 8 g")
> f 10 g tonic

Barber       Town        Day     Offer       Teeth  Took  In all  Repute
You          Fangfoss    market  10d gentle    4/4   52d     52d      24
Doctor Fox   Dentdale    market  8d quick     9/10   72d     72d      11
Widow Clove  Bridgework  market  11d gentle    2/5   22d     22d      22
Hasty Hob    Fangfoss    market  7d quick    10/10   70d     70d      10

Of the 15 who ached in Fangfoss:
   3 sat in your chair
   7 went to Hasty Hob
   5 thought the ache the lesser evil
1 walked in from elsewhere to see you.
You sold 4 bottles of tonic for 12d.

=== Week 2 of 12 ===
Town        Purse  Twinge  Throb  Agony  Seats q/g  Now here
Acheford      14d      10      4      2       10/5
Bridgework     8d       7      5      6        8/4  Clove
Crownhill     18d      10      6      .        6/3
Dentdale      11d      10      6      2        8/4  Fox
Eyetooth       8d       6      8      2       10/5
Fangfoss      18d       8      .      .       10/5  You, Hob
Your reputation is 24, which is worth 2d to a customer.
Your town, price and style? (such as "acheford 8 gentle" or "a 8 g")
> f 10 g

Barber       Town       Day     Offer       Teeth  Took  In all  Repute
You          Fangfoss   market  10d gentle    2/5   20d     72d      26
Doctor Fox   Crownhill  market  7d quick    10/10   70d    142d       1
Widow Clove  Acheford   market  11d gentle    4/5   44d     66d      26
Hasty Hob    Eyetooth   market  6d quick    10/10   60d    130d       0

Of the 8 who ached in Fangfoss:
   8 thought the ache the lesser evil
2 walked in from elsewhere to see you.

=== Week 3 of 12 ===
Town        Purse  Twinge  Throb  Agony  Seats q/g  Now here
Acheford      12d      10      3      1       10/5  Clove
Bridgework     7d       7      5      3        8/4
Crownhill     17d       8      7      .        6/3  Fox
Dentdale      10d       9     10      1        8/4
Eyetooth       6d       6      2      1       10/5  Hob
Fangfoss      17d       7      4      .       10/5  You
Your reputation is 26, which is worth 2d to a customer.
Your town, price and style? (such as "acheford 8 gentle" or "a 8 g")
> quit

=== The season closes after 2 weeks ===
Barber       Teeth  Repute  Takings
Doctor Fox      19       1     142d
Hasty Hob       20       0     130d
You              6      26      72d
Widow Clove      6      26      66d
Doctor Fox wins the season. 84 villagers still ache.
