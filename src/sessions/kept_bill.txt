$ barbers --seed 3
BARBERS ON MARKET DAY (season 3)

Six towns lie on a ring road, and everyone in them has one bad tooth. You have
12 market days and a pair of pliers. The barber who takes the most pence wins.
Against you ride Widow Clove, who is gentle and dear; Hasty Hob, who is neither;
and Doctor Fox, who would very much like to know where you're going next.
Type "help" to learn how villagers choose, or "quit" to close the season.
Add "then" and a town to a plan to post bills there for next week.

=== Week 1 of 12 ===
Town        Purse  Twinge  Throb  Agony  Seats q/g  Now here
Acheford      14d      11      5      3       10/5  You
Bridgework     8d       6      9      3       10/5
Crownhill     19d      10      2      3        8/4  Clove
Dentdale      12d       9      8      2        6/3  Fox
Eyetooth       8d       6      8      .        8/4  Hob
Fangfoss      18d       5      6      4       10/5
Your reputation is 20, which is worth 2d to a customer.
Your town, price and style? (such as "acheford 8 gentle" or "a 8 g")
> f 10 g then c

Barber       Town        Day     Offer       Teeth  Took  In all  Repute
You          Fangfoss    market  10d gentle    5/5   50d     50d      25
Doctor Fox   Dentdale    market  8d quick     8/10   64d     64d      12
Widow Clove  Bridgework  market  11d gentle    2/5   22d     22d      22
Hasty Hob    Fangfoss    market  7d quick    10/10   70d     70d      10

Of the 15 who ached in Fangfoss:
   4 sat in your chair
   6 went to Hasty Hob
   5 thought the ache the lesser evil
1 walked in from elsewhere to see you.

=== Week 2 of 12 ===
Town        Purse  Twinge  Throb  Agony  Seats q/g  Now here
Acheford      14d      10      4      2       10/5
Bridgework     8d       7      5      6        8/4  Clove
Crownhill     18d      10      6      .        6/3
Dentdale      11d      10      6      2        8/4  Fox
Eyetooth       8d       6      8      2       10/5
Fangfoss      18d       8      .      .       10/5  You, Hob
Your reputation is 25, which is worth 2d to a customer.
Your bills promise Crownhill this week.
Your town, price and style? (such as "acheford 8 gentle" or "a 8 g")
> c 11 g

Barber       Town       Day     Offer       Teeth  Took  In all  Repute
Widow Clove  Crownhill  eve     10d gentle    4/5   40d     62d      26
You          Crownhill  market  11d gentle    3/3   33d     83d      28
Doctor Fox   Crownhill  market  6d quick    10/10   60d    124d       2
Hasty Hob    Acheford   market  6d quick    10/10   60d    130d       0

You kept your word to Crownhill.
Widow Clove slipped into Crownhill a day ahead of you!
The word is that your bills gave you away.
Of the 16 who ached in Crownhill:
   4 went to Doctor Fox
   2 went to Widow Clove
   3 held out for a cheaper visitor
   7 thought the ache the lesser evil
3 walked in from elsewhere to see you.

=== Week 3 of 12 ===
Town        Purse  Twinge  Throb  Agony  Seats q/g  Now here
Acheford      13d       8      1      1        8/4  Hob
Bridgework     7d       7      5      1       10/5
Crownhill     17d       8      4      1       10/5  You, Fox, Clove
Dentdale      10d       9      9      1       10/5
Eyetooth       7d       7      8      2        8/4
Fangfoss      17d       7      4      .        6/3
Your reputation is 28, which is worth 2d to a customer.
Your town, price and style? (such as "acheford 8 gentle" or "a 8 g")
> quit

=== The season closes after 2 weeks ===
Barber       Teeth  Repute  Takings
Hasty Hob       20       0     130d
Doctor Fox      18       2     124d
You              8      28      83d
Widow Clove      6      26      62d
Hasty Hob wins the season. 83 villagers still ache.
