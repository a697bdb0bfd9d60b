$ barbers --seed 0
BARBERS ON MARKET DAY (season 0)

Six towns lie on a ring road, and everyone in them has one bad tooth. You have
12 market days and a pair of pliers. The barber who takes the most pence wins.
Against you ride Widow Clove, who is gentle and dear; Hasty Hob, who is neither;
and Doctor Fox, who would very much like to know where you're going next.
Type "help" to learn how villagers choose, or "quit" to close the season.
Add "then" and a town to a plan to post bills there for next week.

=== Week 1 of 12 ===
Town        Purse  Twinge  Throb  Agony  Seats q/g  Now here
Acheford      11d       5     12      5       10/5  You
Bridgework     7d       7      7      2       10/5
Crownhill     18d      11      6      3        8/4  Clove
Dentdale      11d      11      8      1        6/3  Fox
Eyetooth       7d       8      8      .        8/4  Hob
Fangfoss      15d       6      7      6       10/5
Your reputation is 20, which is worth 2d to a customer.
Your town, price and style? (such as "acheford 8 gentle" or "a 8 g")
> a 9 g

Barber       Town       Day     Offer       Teeth  Took  In all  Repute
You          Acheford   market  9d gentle     5/5   45d     45d      25
Doctor Fox   Crownhill  market  8d quick     9/10   72d     72d      11
Widow Clove  Dentdale   market  11d gentle    5/5   55d     55d      25
Hasty Hob    Fangfoss   market  8d quick    10/10   80d     80d      10

Of the 22 who ached in Acheford:
   4 sat in your chair
   2 went to Hasty Hob
   5 would have come, but you had no seat left
   6 couldn't pay your price
   5 thought the ache the lesser evil
1 walked in from elsewhere to see you.

=== Week 2 of 12 ===
Town        Purse  Twinge  Throb  Agony  Seats q/g  Now here
Acheford      10d       7      7      4       10/5  You
Bridgework     7d       8      6      2       10/5
Crownhill     16d      12      3      2        8/4  Fox
Dentdale      11d       8      9      2        6/3  Clove
Eyetooth       8d       8      8      1        8/4
Fangfoss      16d       7      2      2       10/5  Hob
Your reputation is 25, which is worth 2d to a customer.
Your town, price and style? (such as "acheford 8 gentle" or "a 8 g")
> a 9 g

Barber       Town      Day     Offer       Teeth  Took  In all  Repute
Doctor Fox   Acheford  eve     6d quick      8/8   48d    120d       3
You          Acheford  market  9d gentle     5/5   45d     90d      30
Widow Clove  Dentdale  market  11d gentle    5/5   55d    110d      30
Hasty Hob    Eyetooth  market  6d quick    10/10   60d    140d       0

Doctor Fox slipped into Acheford a day ahead of you!
The word is that you always go where it hurts most.
Of the 18 who ached in Acheford:
   3 sat in your chair
   8 went to Doctor Fox
   2 couldn't pay your price
   5 thought the ache the lesser evil
2 walked in from elsewhere to see you.

=== Week 3 of 12 ===
Town        Purse  Twinge  Throb  Agony  Seats q/g  Now here
Acheford      10d       7      4      1       10/5  You, Fox
Bridgework     7d       6      9      3       10/5
Crownhill     17d      13      5      .        8/4
Dentdale      10d       5      7      2        6/3  Clove
Eyetooth       7d       5      6      .        8/4  Hob
Fangfoss      15d       8      4      .       10/5
Your reputation is 30, which is worth 3d to a customer.
Your town, price and style? (such as "acheford 8 gentle" or "a 8 g")
> b 9 g

Barber       Town        Day     Offer       Teeth  Took  In all  Repute
Doctor Fox   Bridgework  eve     5d quick    10/10   50d    170d       0
You          Bridgework  market  9d gentle     5/5   45d    135d      35
Widow Clove  Crownhill   market  10d gentle    4/5   40d    150d      34
Hasty Hob    Dentdale    market  5d quick    10/10   50d    190d       0

Doctor Fox slipped into Bridgework a day ahead of you!
The word is that you always go where it hurts most.
Of the 18 who ached in Bridgework:
   3 sat in your chair
  10 went to Doctor Fox
   1 held out for a cheaper visitor
   4 couldn't pay your price
2 walked in from elsewhere to see you.

=== Week 4 of 12 ===
Town        Purse  Twinge  Throb  Agony  Seats q/g  Now here
Acheford      10d       7      2      1       10/5
Bridgework     6d       6      3      .       10/5  You, Fox
Crownhill     17d       9      8      .       10/5  Clove
Dentdale      13d       4      3      .        8/4  Hob
Eyetooth       7d       4      6      1        6/3
Fangfoss      15d       5      6      1        8/4
Your reputation is 35, which is worth 3d to a customer.
Your town, price and style? (such as "acheford 8 gentle" or "a 8 g")
> quit

=== The season closes after 3 weeks ===
Barber       Teeth  Repute  Takings
Hasty Hob       30       0     190d
Doctor Fox      27       0     170d
Widow Clove     14      34     150d
You             15      35     135d
Hasty Hob wins the season. 66 villagers still ache.
