$ barbers --seed 7
BARBERS ON MARKET DAY (season 7)

Six towns lie on a ring road, and everyone in them has one bad tooth. You have
12 market days and a pair of pliers. The barber who takes the most pence wins.
Against you ride Widow Clove, who is gentle and dear; Hasty Hob, who is neither;
and Doctor Fox, who would very much like to know where you're going next.
Type "help" to learn how villagers choose, or "quit" to close the season.
Add "then" and a town to a plan to post bills there for next week.

=== Week 1 of 12 ===
Town        Purse  Twinge  Throb  Agony  Seats q/g  Now here
Acheford      11d       5     11      4       10/5  You
Bridgework     7d      10      7      2       10/5
Crownhill     16d      12      7      2        8/4  Clove
Dentdale      11d       9     13      3        6/3  Fox
Eyetooth       7d       7      7      4        8/4  Hob
Fangfoss      17d       6      9      2       10/5
Your reputation is 20, which is worth 2d to a customer.
Your town, price and style? (such as "acheford 8 gentle" or "a 8 g")
> f 10 g then c

Barber       Town       Day     Offer       Teeth  Took  In all  Repute
You          Fangfoss   market  10d gentle    5/5   50d     50d      25
Doctor Fox   Crownhill  market  8d quick     8/10   64d     64d      12
Widow Clove  Dentdale   market  12d gentle    5/5   60d     60d      25
Hasty Hob    Fangfoss   market  8d quick    10/10   80d     80d      10

Of the 17 who ached in Fangfoss:
   2 sat in your chair
   6 went to Hasty Hob
   1 would have come, but you had no seat left
   2 held out for a cheaper visitor
   6 thought the ache the lesser evil
3 walked in from elsewhere to see you.

=== Week 2 of 12 ===
Town        Purse  Twinge  Throb  Agony  Seats q/g  Now here
Acheford      11d       7      5      6       10/5
Bridgework     6d       9      4      4        8/4
Crownhill     16d       9      9      3        6/3  Fox
Dentdale      11d       9      8      2        8/4  Clove
Eyetooth       7d       7      4      7       10/5
Fangfoss      16d      10      2      2       10/5  You, Hob
Your reputation is 25, which is worth 2d to a customer.
Your bills promise Crownhill this week.
Your town, price and style? (such as "acheford 8 gentle" or "a 8 g")
> 

=== Week 2 of 12 ===
Town        Purse  Twinge  Throb  Agony  Seats q/g  Now here
Acheford      11d       7      5      6       10/5
Bridgework     6d       9      4      4        8/4
Crownhill     16d       9      9      3        6/3  Fox
Dentdale      11d       9      8      2        8/4  Clove
Eyetooth       7d       7      4      7       10/5
Fangfoss      16d      10      2      2       10/5  You, Hob
Your reputation is 25, which is worth 2d to a customer.
Your bills promise Crownhill this week.
Your town, price and style? (such as "acheford 8 gentle" or "a 8 g")
> , ,

=== Week 2 of 12 ===
Town        Purse  Twinge  Throb  Agony  Seats q/g  Now here
Acheford      11d       7      5      6       10/5
Bridgework     6d       9      4      4        8/4
Crownhill     16d       9      9      3        6/3  Fox
Dentdale      11d       9      8      2        8/4  Clove
Eyetooth       7d       7      4      7       10/5
Fangfoss      16d      10      2      2       10/5  You, Hob
Your reputation is 25, which is worth 2d to a customer.
Your bills promise Crownhill this week.
Your town, price and style? (such as "acheford 8 gentle" or "a 8 g")
> c 9 g then d

Barber       Town       Day     Offer       Teeth  Took  In all  Repute
Doctor Fox   Crownhill  eve     7d quick     8/10   56d    120d       4
You          Crownhill  market  9d gentle     3/3   27d     77d      28
Widow Clove  Crownhill  market  11d gentle    4/5   44d    104d      29
Hasty Hob    Acheford   market  7d quick    10/10   70d    150d       0

You kept your word to Crownhill.
Doctor Fox slipped into Crownhill a day ahead of you!
The word is that your bills gave you away.
Of the 21 who ached in Crownhill:
   8 went to Doctor Fox
   3 went to Widow Clove
   1 would have come, but you had no seat left
   9 thought the ache the lesser evil
3 walked in from elsewhere to see you.

=== Week 3 of 12 ===
Town        Purse  Twinge  Throb  Agony  Seats q/g  Now here
Acheford       9d       9      2      1        8/4  Hob
Bridgework     5d      12      3      4       10/5
Crownhill     16d       6      5      .       10/5  You, Fox, Clove
Dentdale      11d       4     10      6       10/5
Eyetooth       7d       6      4      8        8/4
Fangfoss      17d      11      2      1        6/3
Your reputation is 28, which is worth 2d to a customer.
Your bills promise Dentdale this week.
Your town, price and style? (such as "acheford 8 gentle" or "a 8 g")

=== The season closes after 2 weeks ===
Barber       Teeth  Repute  Takings
Hasty Hob       20       0     150d
Doctor Fox      16       4     120d
Widow Clove      9      29     104d
You              8      28      77d
Hasty Hob wins the season. 94 villagers still ache.
