$ barbers --seed 5
BARBERS ON MARKET DAY (season 5)

Six towns lie on a ring road, and everyone in them has one bad tooth. You have
12 market days and a pair of pliers. The barber who takes the most pence wins.
Against you ride Widow Clove, who is gentle and dear; Hasty Hob, who is neither;
and Doctor Fox, who would very much like to know where you're going next.
Type "help" to learn how villagers choose, or "quit" to close the season.
Add "then" and a town to a plan to post bills there for next week.

=== Week 1 of 12 ===
Town        Purse  Twinge  Throb  Agony  Seats q/g  Now here
Acheford      10d       9      9      2       10/5  You
Bridgework     6d       4      8      2       10/5
Crownhill     16d       8      5      1        8/4  Clove
Dentdale      11d       8      6      3        6/3  Fox
Eyetooth       8d       9      3      6        8/4  Hob
Fangfoss      16d       8      7      3       10/5
Your reputation is 20, which is worth 2d to a customer.
Your town, price and style? (such as "acheford 8 gentle" or "a 8 g")
> a 4 q

Barber       Town       Day     Offer       Teeth  Took  In all  Repute
You          Acheford   market  4d quick    10/10   40d     40d      10
Doctor Fox   Dentdale   market  8d quick     7/10   56d     56d      13
Widow Clove  Crownhill  market  11d gentle    3/5   33d     33d      23
Hasty Hob    Fangfoss   market  8d quick     8/10   64d     64d      12

Of the 20 who ached in Acheford:
   6 sat in your chair
   2 went to Hasty Hob
   6 would have come, but you had no seat left
   2 held out for a cheaper visitor
   4 thought the ache the lesser evil
4 walked in from elsewhere to see you.

=== Week 2 of 12 ===
Town        Purse  Twinge  Throb  Agony  Seats q/g  Now here
Acheford      11d       7      6      .       10/5  You
Bridgework     6d       3      6      4       10/5
Crownhill     16d       4      6      1        8/4  Clove
Dentdale       9d       7      6      2        6/3  Fox
Eyetooth       7d       8      5      5        8/4
Fangfoss      15d       8      5      1       10/5  Hob
Your reputation is 10, which is worth 1d to a customer.
Your town, price and style? (such as "acheford 8 gentle" or "a 8 g")
> b 4 q then e

Barber       Town        Day     Offer       Teeth  Took  In all  Repute
You          Bridgework  market  4d quick    10/10   40d     80d       0
Doctor Fox   Dentdale    market  7d quick     2/10   14d     70d      11
Widow Clove  Crownhill   market  10d gentle    2/5   20d     53d      25
Hasty Hob    Fangfoss    market  6d quick    10/10   60d    124d       2

Of the 13 who ached in Bridgework:
   7 sat in your chair
   1 went to Hasty Hob
   2 would have come, but you had no seat left
   1 held out for a cheaper visitor
   2 thought the ache the lesser evil
3 walked in from elsewhere to see you.

=== Week 3 of 12 ===
Town        Purse  Twinge  Throb  Agony  Seats q/g  Now here
Acheford      11d       7      2      4       10/5
Bridgework     7d       5      3      1       10/5  You
Crownhill     17d       4      7      1       10/5  Clove
Dentdale       9d       6      5      2        8/4  Fox
Eyetooth       7d       7      8      1        6/3
Fangfoss      15d       9      3      .        8/4  Hob
Your reputation is 0, which is worth 0d to a customer.
Your bills promise Eyetooth this week.
Your town, price and style? (such as "acheford 8 gentle" or "a 8 g")
> c 9 g

Barber       Town       Day     Offer       Teeth  Took  In all  Repute
Hasty Hob    Eyetooth   eve     2d quick    10/10   20d    144d       0
You          Crownhill  market  9d gentle     1/5    9d     89d       1
Doctor Fox   Crownhill  market  6d quick     6/10   36d    106d       5
Widow Clove  Crownhill  market  10d gentle    2/5   20d     73d      27

You broke your word to Eyetooth, and began work with a repute of 0.
Hasty Hob hurried to Eyetooth to get there before you, and guessed wrong.
Of the 12 who ached in Crownhill:
   1 sat in your chair
   6 went to Doctor Fox
   2 went to Widow Clove
   3 thought the ache the lesser evil

=== Week 4 of 12 ===
Town        Purse  Twinge  Throb  Agony  Seats q/g  Now here
Acheford      11d       4      6      6        8/4
Bridgework     6d       8      2      2       10/5
Crownhill     21d       5      1      .       10/5  You, Fox, Clove
Dentdale       9d       6      6      1       10/5
Eyetooth       7d       8      3      .        8/4  Hob
Fangfoss      15d      11      4      .        6/3
Your reputation is 1, which is worth 0d to a customer.
Your town, price and style? (such as "acheford 8 gentle" or "a 8 g")
> quit

=== The season closes after 3 weeks ===
Barber       Teeth  Repute  Takings
Hasty Hob       28       0     144d
Doctor Fox      15       5     106d
You             21       1      89d
Widow Clove      7      27      73d
Hasty Hob wins the season. 73 villagers still ache.
