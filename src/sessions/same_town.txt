$ barbers --seed 7
BARBERS ON MARKET DAY (season 7)

Six towns lie on a ring road, and everyone in them has one bad tooth. You have
12 market days and a pair of pliers. The barber who takes the most pence wins.
Against you ride Widow Clove, who is gentle and dear; Hasty Hob, who is neither;
and Doctor Fox, who would very much like to know where you're going next.
Type "help" to learn how villagers choose, or "quit" to close the season.
Add "then" and a town to a plan to post bills there for next week.

=== Week 1 of 12 ===
Town        Purse  Twinge  Throb  Agony  Seats q/g  Now here
Acheford      11d       5     11      4       10/5  You
Bridgework     7d      10      7      2       10/5
Crownhill     16d      12      7      2        8/4  Clove
Dentdale      11d       9     13      3        6/3  Fox
Eyetooth       7d       7      7      4        8/4  Hob
Fangfoss      17d       6      9      2       10/5
Your reputation is 20, which is worth 2d to a customer.
Your town, price and style? (such as "acheford 8 gentle" or "a 8 g")
> f 11 g then f

Barber       Town       Day     Offer       Teeth  Took  In all  Repute
You          Fangfoss   market  11d gentle    2/5   22d     22d      22
Doctor Fox   Crownhill  market  8d quick     8/10   64d     64d      12
Widow Clove  Dentdale   market  12d gentle    5/5   60d     60d      25
Hasty Hob    Fangfoss   market  8d quick    10/10   80d     80d      10

Of the 17 who ached in Fangfoss:
   1 sat in your chair
   6 went to Hasty Hob
   2 held out for a cheaper visitor
   2 couldn't pay your price
   6 thought the ache the lesser evil
1 walked in from elsewhere to see you.

=== Week 2 of 12 ===
Town        Purse  Twinge  Throb  Agony  Seats q/g  Now here
Acheford      10d       7      5      8       10/5
Bridgework     6d       9      4      4        8/4
Crownhill     16d       9      9      3        6/3  Fox
Dentdale      11d       9      8      2        8/4  Clove
Eyetooth       7d       7      4      7       10/5
Fangfoss      15d      10      2      3       10/5  You, Hob
Your reputation is 22, which is worth 2d to a customer.
Your bills promise Fangfoss this week.
Your town, price and style? (such as "acheford 8 gentle" or "a 8 g")
> f 11 g then f

Barber       Town       Day     Offer       Teeth  Took  In all  Repute
Hasty Hob    Fangfoss   eve     4d quick    10/10   40d    120d       0
You          Fangfoss   market  11d gentle    5/5   55d     77d      27
Doctor Fox   Crownhill  market  8d quick     3/10   24d     88d       9
Widow Clove  Crownhill  market  11d gentle    5/5   55d    115d      30

You kept your word to Fangfoss.
Hasty Hob slipped into Fangfoss a day ahead of you!
The word is that your bills gave you away.
Of the 15 who ached in Fangfoss:
   1 sat in your chair
   2 went to Hasty Hob
   1 held out for a cheaper visitor
   4 couldn't pay your price
   7 thought the ache the lesser evil
4 walked in from elsewhere to see you.

=== Week 3 of 12 ===
Town        Purse  Twinge  Throb  Agony  Seats q/g  Now here
Acheford      10d       9      2      5       10/5
Bridgework     6d      12      4      4        8/4
Crownhill     15d       6      8      .        6/3  Fox, Clove
Dentdale      11d       4     10      6        8/4
Eyetooth       7d       6      4      5       10/5
Fangfoss      16d      11      1      2       10/5  You, Hob
Your reputation is 27, which is worth 2d to a customer.
Your bills promise Fangfoss this week.
Your town, price and style? (such as "acheford 8 gentle" or "a 8 g")
> f 11 g

Barber       Town       Day     Offer       Teeth  Took  In all  Repute
You          Fangfoss   market  11d gentle    3/5   33d    110d      30
Doctor Fox   Dentdale   market  7d quick    10/10   70d    158d       0
Widow Clove  Crownhill  market  12d gentle    3/5   36d    151d      33
Hasty Hob    Acheford   market  5d quick    10/10   50d    170d       0

You kept your word to Fangfoss.
Of the 14 who ached in Fangfoss:
   2 sat in your chair
   1 went to Hasty Hob
   3 couldn't pay your price
   8 thought the ache the lesser evil
1 walked in from elsewhere to see you.

=== Week 4 of 12 ===
Town        Purse  Twinge  Throb  Agony  Seats q/g  Now here
Acheford      10d       9      3      2       10/5  Hob
Bridgework     6d       6      9      3        8/4
Crownhill     15d       5      6      1        6/3  Clove
Dentdale      11d       3      7      3        8/4  Fox
Eyetooth       6d       6      7      2       10/5
Fangfoss      16d      10      4      .       10/5  You
Your reputation is 30, which is worth 3d to a customer.
Your town, price and style? (such as "acheford 8 gentle" or "a 8 g")
> quit

=== The season closes after 3 weeks ===
Barber       Teeth  Repute  Takings
Hasty Hob       30       0     170d
Doctor Fox      21       0     158d
Widow Clove     13      33     151d
You             10      30     110d
Hasty Hob wins the season. 86 villagers still ache.
