$ barbers --seed 5
BARBERS ON MARKET DAY (season 5)

Six towns lie on a ring road, and everyone in them has one bad tooth. You have
12 market days and a pair of pliers. The barber who takes the most pence wins.
Against you ride Widow Clove, who is gentle and dear; Hasty Hob, who is neither;
and Doctor Fox, who would very much like to know where you're going next.
Type "help" to learn how villagers choose, or "quit" to close the season.
Add "then" and a town to a plan to post bills there for next week.

=== Week 1 of 12 ===
Town        Purse  Twinge  Throb  Agony  Seats q/g  Now here
Acheford      10d       9      9      2       10/5  You
Bridgework     6d       4      8      2       10/5
Crownhill     16d       8      5      1        8/4  Clove
Dentdale      11d       8      6      3        6/3  Fox
Eyetooth       8d       9      3      6        8/4  Hob
Fangfoss      16d       8      7      3       10/5
Your reputation is 20, which is worth 2d to a customer.
Your town, price and style? (such as "acheford 8 gentle" or "a 8 g")
> f 30 g tonic

Barber       Town       Day     Offer       Teeth  Took  In all  Repute
You          Fangfoss   market  30d gentle    0/4    0d      0d      20
Doctor Fox   Dentdale   market  8d quick     8/10   64d     64d      12
Widow Clove  Crownhill  market  11d gentle    3/5   33d     33d      23
Hasty Hob    Fangfoss   market  8d quick     9/10   72d     72d      11

Of the 18 who ached in Fangfoss:
   7 went to Hasty Hob
  11 couldn't pay your price
You sold no tonic.

=== Week 2 of 12 ===
Town        Purse  Twinge  Throb  Agony  Seats q/g  Now here
Acheford      10d      10      6      3       10/5
Bridgework     6d       3      7      5        8/4
Crownhill     16d       4      6      1        6/3  Clove
Dentdale       9d       7      6      2        8/4  Fox
Eyetooth       7d       8      5      5       10/5
Fangfoss      15d       8      5      1       10/5  You, Hob
Your reputation is 20, which is worth 2d to a customer.
Your town, price and style? (such as "acheford 8 gentle" or "a 8 g")
> f 17 g tonic

Barber       Town        Day     Offer       Teeth  Took  In all  Repute
You          Fangfoss    market  17d gentle    1/4   20d     20d      21
Doctor Fox   Crownhill   market  7d quick     7/10   49d    113d       5
Widow Clove  Bridgework  market  9d gentle     4/5   36d     69d      27
Hasty Hob    Acheford    market  6d quick    10/10   60d    132d       1

Of the 14 who ached in Fangfoss:
   1 sat in your chair
   9 couldn't pay your price
   4 thought the ache the lesser evil
You sold 1 bottle of tonic for 3d.

=== Week 3 of 12 ===
Town        Purse  Twinge  Throb  Agony  Seats q/g  Now here
Acheford      10d       7      1      4       10/5  Hob
Bridgework     6d       5      5      3        8/4  Clove
Crownhill     19d       4      3      .        6/3  Fox
Dentdale       9d       6      5      4        8/4
Eyetooth       7d       7      8      5       10/5
Fangfoss      14d       9      9      .       10/5  You
Your reputation is 21, which is worth 2d to a customer.
Your town, price and style? (such as "acheford 8 gentle" or "a 8 g")
> a 0 g tonic

Barber       Town      Day     Offer       Teeth  Took  In all  Repute
You          Acheford  market  0d gentle     4/4   12d     32d      25
Doctor Fox   Dentdale  market  6d quick     9/10   54d    167d       0
Widow Clove  Fangfoss  market  13d gentle    4/4   52d    121d      31
Hasty Hob    Fangfoss  market  5d quick    10/10   50d    182d       0

Of the 12 who ached in Acheford:
   1 sat in your chair
   3 went to Hasty Hob
   8 would have come, but you had no seat left
3 walked in from elsewhere to see you.
You sold 4 bottles of tonic for 12d.

=== Week 4 of 12 ===
Town        Purse  Twinge  Throb  Agony  Seats q/g  Now here
Acheford      11d       4      5      2       10/5  You
Bridgework     6d       7      3      3       10/5
Crownhill     21d       6      3      .        8/4
Dentdale       9d       6      5      2        6/3  Fox
Eyetooth       6d       8      5      2        8/4
Fangfoss      15d      10      3      1       10/5  Clove, Hob
Your reputation is 25, which is worth 2d to a customer.
Your town, price and style? (such as "acheford 8 gentle" or "a 8 g")
> quit

=== The season closes after 3 weeks ===
Barber       Teeth  Repute  Takings
Hasty Hob       29       0     182d
Doctor Fox      24       0     167d
Widow Clove     11      31     121d
You              5      25      32d
Hasty Hob wins the season. 75 villagers still ache.
