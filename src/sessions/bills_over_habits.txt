$ barbers --seed 11
BARBERS ON MARKET DAY (season 11)

Six towns lie on a ring road, and everyone in them has one bad tooth. You have
12 market days and a pair of pliers. The barber who takes the most pence wins.
Against you ride Widow Clove, who is gentle and dear; Hasty Hob, who is neither;
and Doctor Fox, who would very much like to know where you're going next.
Type "help" to learn how villagers choose, or "quit" to close the season.
Add "then" and a town to a plan to post bills there for next week.

=== Week 1 of 12 ===
Town        Purse  Twinge  Throb  Agony  Seats q/g  Now here
Acheford      12d      10      5      2       10/5  You
Bridgework     8d      10      6      2       10/5
Crownhill     17d       6     10      3        8/4  Clove
Dentdale      11d       7      6      2        6/3  Fox
Eyetooth       7d       3     12      2        8/4  Hob
Fangfoss      17d       8      3      3       10/5
Your reputation is 20, which is worth 2d to a customer.
Your town, price and style? (such as "acheford 8 gentle" or "a 8 g")
> b 8 g

Barber       Town        Day     Offer       Teeth  Took  In all  Repute
You          Bridgework  market  8d gentle     5/5   40d     40d      25
Doctor Fox   Crownhill   market  8d quick    10/10   80d     80d      10
Widow Clove  Crownhill   market  11d gentle    5/5   55d     55d      25
Hasty Hob    Eyetooth    market  7d quick    10/10   70d     70d      10

Of the 18 who ached in Bridgework:
   3 sat in your chair
   2 went to Doctor Fox
   2 would have come, but you had no seat left
   4 held out for a cheaper visitor
   7 couldn't pay your price
2 walked in from elsewhere to see you.

=== Week 2 of 12 ===
Town        Purse  Twinge  Throb  Agony  Seats q/g  Now here
Acheford      12d       9      7      1       10/5
Bridgework     7d       8      6      1       10/5  You
Crownhill     18d       5      3      .       10/5  Fox, Clove
Dentdale      11d       7      5      4        8/4
Eyetooth       6d       6      7      4        6/3  Hob
Fangfoss      17d       9      5      2        8/4
Your reputation is 25, which is worth 2d to a customer.
Your town, price and style? (such as "acheford 8 gentle" or "a 8 g")
> c 10 g

Barber       Town       Day     Offer       Teeth  Took  In all  Repute
You          Crownhill  market  10d gentle    5/5   50d     90d      30
Doctor Fox   Dentdale   market  7d quick     2/10   14d     94d       8
Widow Clove  Acheford   market  12d gentle    3/4   36d     91d      28
Hasty Hob    Fangfoss   market  6d quick    10/10   60d    130d       0

Of the 8 who ached in Crownhill:
   2 sat in your chair
   1 held out for a cheaper visitor
   5 thought the ache the lesser evil
3 walked in from elsewhere to see you.

=== Week 3 of 12 ===
Town        Purse  Twinge  Throb  Agony  Seats q/g  Now here
Acheford      11d       6      7      3        8/4  Clove
Bridgework     7d       5     11      1       10/5
Crownhill     18d       5      2      .       10/5  You
Dentdale      10d       5      6      2       10/5  Fox
Eyetooth       6d       9      3      6        8/4
Fangfoss      18d       7      1      .        6/3  Hob
Your reputation is 30, which is worth 3d to a customer.
Your town, price and style? (such as "acheford 8 gentle" or "a 8 g")
> d 9 g then f

Barber       Town        Day     Offer       Teeth  Took  In all  Repute
Doctor Fox   Dentdale    eve     5d quick     9/10   45d    139d       0
You          Dentdale    market  9d gentle     1/5    9d     99d      31
Widow Clove  Acheford    market  10d gentle    4/5   40d    131d      32
Hasty Hob    Bridgework  market  5d quick      8/8   40d    170d       0

Doctor Fox slipped into Dentdale a day ahead of you!
The word is that each week you ride just as you did the last.
Of the 13 who ached in Dentdale:
   1 sat in your chair
   9 went to Doctor Fox
   1 held out for a cheaper visitor
   2 couldn't pay your price

=== Week 4 of 12 ===
Town        Purse  Twinge  Throb  Agony  Seats q/g  Now here
Acheford      10d       4      6      3        6/3  Clove
Bridgework     7d       6      5      .        8/4  Hob
Crownhill     19d       6      4      .       10/5
Dentdale      11d       4      1      .       10/5  You, Fox
Eyetooth       6d      11      2      7       10/5
Fangfoss      17d      10      2      .        8/4
Your reputation is 31, which is worth 3d to a customer.
Your bills promise Fangfoss this week.
Your town, price and style? (such as "acheford 8 gentle" or "a 8 g")
> f 10 g then a

Barber       Town      Day     Offer       Teeth  Took  In all  Repute
Widow Clove  Fangfoss  eve     8d gentle     5/5   40d    171d      37
You          Fangfoss  market  10d gentle    2/4   20d    119d      33
Doctor Fox   Eyetooth  market  5d quick     4/10   20d    159d       0
Hasty Hob    Acheford  market  5d quick     7/10   35d    205d       0

You kept your word to Fangfoss.
Widow Clove slipped into Fangfoss a day ahead of you!
The word is that your bills gave you away.
Of the 12 who ached in Fangfoss:
   2 went to Widow Clove
  10 thought the ache the lesser evil
2 walked in from elsewhere to see you.

=== Week 5 of 12 ===
Town        Purse  Twinge  Throb  Agony  Seats q/g  Now here
Acheford      10d       7      2      .       10/5  Hob
Bridgework     8d       6      3      2        8/4
Crownhill     17d       7      5      1        6/3
Dentdale      12d       5      3      .        8/4
Eyetooth       6d       5      5      6       10/5  Fox
Fangfoss      17d       7      4      .       10/5  You, Clove
Your reputation is 33, which is worth 3d to a customer.
Your bills promise Acheford this week.
Your town, price and style? (such as "acheford 8 gentle" or "a 8 g")
> a 9 g

Barber       Town       Day     Offer      Teeth  Took  In all  Repute
Widow Clove  Acheford   eve     6d gentle    5/5   30d    201d      42
You          Acheford   market  9d gentle    5/5   45d    164d      38
Doctor Fox   Eyetooth   market  5d quick    3/10   15d    174d       0
Hasty Hob    Crownhill  market  5d quick     8/8   40d    245d       0

You kept your word to Acheford.
Widow Clove slipped into Acheford a day ahead of you!
The word is that your bills gave you away.
Of the 9 who ached in Acheford:
   2 sat in your chair
   3 went to Widow Clove
   1 would have come, but you had no seat left
   1 held out for a cheaper visitor
   2 couldn't pay your price
3 walked in from elsewhere to see you.

=== Week 6 of 12 ===
Town        Purse  Twinge  Throb  Agony  Seats q/g  Now here
Acheford       8d       5      1      .       10/5  You, Clove
Bridgework     8d      10      3      2       10/5
Crownhill     16d       2      1      .        8/4  Hob
Dentdale      12d       7      3      .        6/3
Eyetooth       5d       6      4      6        8/4  Fox
Fangfoss      16d       9      5      .       10/5
Your reputation is 38, which is worth 3d to a customer.
Your town, price and style? (such as "acheford 8 gentle" or "a 8 g")
> quit

=== The season closes after 5 weeks ===
Barber       Teeth  Repute  Takings
Hasty Hob       43       0     245d
Widow Clove     22      42     201d
Doctor Fox      28       0     174d
You             18      38     164d
Hasty Hob wins the season. 64 villagers still ache.
