$ barbers --seed 133
BARBERS ON MARKET DAY (season 133)

Six towns lie on a ring road, and everyone in them has one bad tooth. You have
12 market days and a pair of pliers. The barber who takes the most pence wins.
Against you ride Widow Clove, who is gentle and dear; Hasty Hob, who is neither;
and Doctor Fox, who would very much like to know where you're going next.
Type "help" to learn how villagers choose, or "quit" to close the season.
Add "then" and a town to a plan to post bills there for next week.

=== Week 1 of 12 ===
Town        Purse  Twinge  Throb  Agony  Seats q/g  Now here
Acheford      12d       8      5      4       10/5  You
Bridgework     6d       5     10      4       10/5
Crownhill     17d       6      9      .        8/4  Clove
Dentdale      12d       8      8      4        6/3  Fox
Eyetooth       8d       5     10      1        8/4  Hob
Fangfoss      17d       3      8      2       10/5
Your reputation is 20, which is worth 2d to a customer.
Your town, price and style? (such as "acheford 8 gentle" or "a 8 g")
> tonic d 4 q

Barber       Town       Day     Offer       Teeth  Took  In all  Repute
You          Dentdale   market  4d quick      4/4   28d     28d      16
Doctor Fox   Crownhill  market  8d quick     8/10   64d     64d      12
Widow Clove  Dentdale   market  12d gentle    3/5   36d     36d      23
Hasty Hob    Fangfoss   market  8d quick    10/10   80d     80d      10

Of the 20 who ached in Dentdale:
   2 sat in your chair
   2 went to Doctor Fox
   3 went to Widow Clove
  10 would have come, but you had no seat left
   1 held out for a cheaper visitor
   2 thought the ache the lesser evil
2 walked in from elsewhere to see you.
You sold 4 bottles of tonic for 12d.

=== Week 2 of 12 ===
Town        Purse  Twinge  Throb  Agony  Seats q/g  Now here
Acheford      11d       9      5      1        6/3
Bridgework     6d       6      5      8        8/4
Crownhill     19d      10      4      .       10/5  Fox
Dentdale      12d       9      3      2       10/5  You, Clove
Eyetooth       8d       2     10      3       10/5
Fangfoss      15d       4      4      2        8/4  Hob
Your reputation is 16, which is worth 1d to a customer.
Your town, price and style? (such as "acheford 8 gentle" or "a 8 g")
> a 7 g tonic

Barber       Town        Day     Offer       Teeth  Took  In all  Repute
You          Acheford    market  7d gentle     2/2   20d     48d      18
Doctor Fox   Bridgework  market  6d quick     7/10   42d    106d       5
Widow Clove  Eyetooth    market  10d gentle    5/5   50d     86d      28
Hasty Hob    Acheford    market  6d quick    10/10   60d    140d       0

Of the 15 who ached in Acheford:
   2 sat in your chair
   7 went to Hasty Hob
   3 would have come, but you had no seat left
   1 held out for a cheaper visitor
   2 couldn't pay your price
You sold 2 bottles of tonic for 6d.

=== Week 3 of 12 ===
Town        Purse  Twinge  Throb  Agony  Seats q/g  Now here
Acheford      11d       7      2      1       10/5  You, Hob
Bridgework     5d       4      3      7       10/5  Fox
Crownhill     19d       7      3      4        8/4
Dentdale      12d       7      5      2        6/3
Eyetooth       8d       5      6      5        8/4  Clove
Fangfoss      18d       3      3      1       10/5
Your reputation is 18, which is worth 1d to a customer.
Your town, price and style? (such as "acheford 8 gentle" or "a 8 g")
> c tonic 7 q

Barber       Town       Day     Offer       Teeth  Took  In all  Repute
Doctor Fox   Dentdale   eve     5d quick      8/8   40d    146d       0
You          Crownhill  market  7d quick      6/6   60d    108d      12
Widow Clove  Dentdale   market  11d gentle    2/5   22d    108d      30
Hasty Hob    Eyetooth   market  6d quick      8/8   48d    188d       0

Doctor Fox hurried to Dentdale to get there before you, and guessed wrong.
Of the 14 who ached in Crownhill:
   6 sat in your chair
   8 thought the ache the lesser evil
You sold 6 bottles of tonic for 18d.

=== Week 4 of 12 ===
Town        Purse  Twinge  Throb  Agony  Seats q/g  Now here
Acheford      11d       7      5      1        8/4
Bridgework     6d       7      2      9       10/5
Crownhill     19d       6      4      .       10/5  You
Dentdale      11d       6      2      .       10/5  Fox, Clove
Eyetooth       7d       9      1      3        8/4  Hob
Fangfoss      16d       2      2      1        6/3
Your reputation is 12, which is worth 1d to a customer.
Your town, price and style? (such as "acheford 8 gentle" or "a 8 g")
> quit

=== The season closes after 3 weeks ===
Barber       Teeth  Repute  Takings
Hasty Hob       28       0     188d
Doctor Fox      23       0     146d
You             12      12     108d
Widow Clove     10      30     108d
Hasty Hob wins the season. 67 villagers still ache.
