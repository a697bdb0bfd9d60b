$ barbers --seed 3
BARBERS ON MARKET DAY (season 3)

Six towns lie on a ring road, and everyone in them has one bad tooth. You have
12 market days and a pair of pliers. The barber who takes the most pence wins.
Against you ride Widow Clove, who is gentle and dear; Hasty Hob, who is neither;
and Doctor Fox, who would very much like to know where you're going next.
Type "help" to learn how villagers choose, or "quit" to close the season.
Add "then" and a town to a plan to post bills there for next week.

=== Week 1 of 12 ===
Town        Purse  Twinge  Throb  Agony  Seats q/g  Now here
Acheford      14d      11      5      3       10/5  You
Bridgework     8d       6      9      3       10/5
Crownhill     19d      10      2      3        8/4  Clove
Dentdale      12d       9      8      2        6/3  Fox
Eyetooth       8d       6      8      .        8/4  Hob
Fangfoss      18d       5      6      4       10/5
Your reputation is 20, which is worth 2d to a customer.
Your town, price and style? (such as "acheford 8 gentle" or "a 8 g")
> f 10 g

Barber       Town        Day     Offer       Teeth  Took  In all  Repute
You          Fangfoss    market  10d gentle    5/5   50d     50d      25
Doctor Fox   Dentdale    market  8d quick     8/10   64d     64d      12
Widow Clove  Bridgework  market  11d gentle    2/5   22d     22d      22
Hasty Hob    Fangfoss    market  7d quick    10/10   70d     70d      10

Of the 15 who ached in Fangfoss:
   4 sat in your chair
   6 went to Hasty Hob
   5 thought the ache the lesser evil
1 walked in from elsewhere to see you.

=== Week 2 of 12 ===
Town        Purse  Twinge  Throb  Agony  Seats q/g  Now here
Acheford      14d      10      4      2       10/5
Bridgework     8d       7      5      6        8/4  Clove
Crownhill     18d      10      6      .        6/3
Dentdale      11d      10      6      2        8/4  Fox
Eyetooth       8d       6      8      2       10/5
Fangfoss      18d       8      .      .       10/5  You, Hob
Your reputation is 25, which is worth 2d to a customer.
Your town, price and style? (such as "acheford 8 gentle" or "a 8 g")
> e 10 g

Barber       Town       Day     Offer       Teeth  Took  In all  Repute
You          Eyetooth   market  10d gentle    4/5   40d     90d      29
Doctor Fox   Crownhill  market  7d quick    10/10   70d    134d       2
Widow Clove  Acheford   market  11d gentle    4/5   44d     66d      26
Hasty Hob    Eyetooth   market  6d quick     7/10   42d    112d       3

Of the 16 who ached in Eyetooth:
   3 sat in your chair
   7 went to Hasty Hob
   4 couldn't pay your price
   2 thought the ache the lesser evil
1 walked in from elsewhere to see you.

=== Week 3 of 12 ===
Town        Purse  Twinge  Throb  Agony  Seats q/g  Now here
Acheford      12d      10      3      1        8/4  Clove
Bridgework     7d       7      5      4        6/3
Crownhill     17d       8      7      .        8/4  Fox
Dentdale      10d       9     10      1       10/5
Eyetooth       6d       6      2      1       10/5  You, Hob
Fangfoss      17d       7      4      .       10/5
Your reputation is 29, which is worth 2d to a customer.
Your town, price and style? (such as "acheford 8 gentle" or "a 8 g")
> d 10 g

Barber       Town       Day     Offer       Teeth  Took  In all  Repute
Doctor Fox   Dentdale   eve     5d quick    10/10   50d    184d       0
You          Dentdale   market  10d gentle    1/5   10d    100d      30
Widow Clove  Crownhill  market  13d gentle    4/4   52d    118d      30
Hasty Hob    Acheford   market  5d quick      8/8   40d    152d       0

Doctor Fox slipped into Dentdale a day ahead of you!
The word is that each week you ride just as you did the last.
Of the 20 who ached in Dentdale:
   1 sat in your chair
  10 went to Doctor Fox
   7 couldn't pay your price
   2 thought the ache the lesser evil

=== Week 4 of 12 ===
Town        Purse  Twinge  Throb  Agony  Seats q/g  Now here
Acheford      12d       5      7      .        6/3  Hob
Bridgework     7d      11      5      3        8/4
Crownhill     16d      12      4      .       10/5  Clove
Dentdale       9d       7      2      1       10/5  You, Fox
Eyetooth       6d       7      3      1       10/5
Fangfoss      17d      10      5      .        8/4
Your reputation is 30, which is worth 3d to a customer.
Your town, price and style? (such as "acheford 8 gentle" or "a 8 g")
> quit

=== The season closes after 3 weeks ===
Barber       Teeth  Repute  Takings
Doctor Fox      28       0     184d
Hasty Hob       25       0     152d
Widow Clove     10      30     118d
You             10      30     100d
Doctor Fox wins the season. 83 villagers still ache.
