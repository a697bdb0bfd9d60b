$ barbers --seed 3
BARBERS ON MARKET DAY (season 3)

Six towns lie on a ring road, and everyone in them has one bad tooth. You have
12 market days and a pair of pliers. The barber who takes the most pence wins.
Against you ride Widow Clove, who is gentle and dear; Hasty Hob, who is neither;
and Doctor Fox, who would very much like to know where you're going next.
Type "help" to learn how villagers choose, or "quit" to close the season.
Add "then" and a town to a plan to post bills there for next week.

=== Week 1 of 12 ===
Town        Purse  Twinge  Throb  Agony  Seats q/g  Now here
Acheford      14d      11      5      3       10/5  You
Bridgework     8d       6      9      3       10/5
Crownhill     19d      10      2      3        8/4  Clove
Dentdale      12d       9      8      2        6/3  Fox
Eyetooth       8d       6      8      .        8/4  Hob
Fangfoss      18d       5      6      4       10/5
Your reputation is 20, which is worth 2d to a customer.
Your town, price and style? (such as "acheford 8 gentle" or "a 8 g")
> f 10 g then a tonic
Did you mean Acheford? Type "ach" for the town, or just "tonic" for the tonic.
Your town, price and style? (such as "acheford 8 gentle" or "a 8 g")
> 10 g a tonic
Did you mean Acheford? Type "ach" for the town, or just "tonic" for the tonic.
Your town, price and style? (such as "acheford 8 gentle" or "a 8 g")
> f 10 g, A Tonic
Did you mean Acheford? Type "ach" for the town, or just "tonic" for the tonic.
Your town, price and style? (such as "acheford 8 gentle" or "a 8 g")
> a tonic 10 g
Did you mean Acheford? Type "ach" for the town, or just "tonic" for the tonic.
Your town, price and style? (such as "acheford 8 gentle" or "a 8 g")
> look

=== Week 1 of 12 ===
Town        Purse  Twinge  Throb  Agony  Seats q/g  Now here
Acheford      14d      11      5      3       10/5  You
Bridgework     8d       6      9      3       10/5
Crownhill     19d      10      2      3        8/4  Clove
Dentdale      12d       9      8      2        6/3  Fox
Eyetooth       8d       6      8      .        8/4  Hob
Fangfoss      18d       5      6      4       10/5
Your reputation is 20, which is worth 2d to a customer.
Your town, price and style? (such as "acheford 8 gentle" or "a 8 g")
> f 10 g then ach tonic

Barber       Town        Day     Offer       Teeth  Took  In all  Repute
You          Fangfoss    market  10d gentle    4/4   52d     52d      24
Doctor Fox   Dentdale    market  8d quick     9/10   72d     72d      11
Widow Clove  Bridgework  market  11d gentle    2/5   22d     22d      22
Hasty Hob    Fangfoss    market  7d quick    10/10   70d     70d      10

Of the 15 who ached in Fangfoss:
   3 sat in your chair
   7 went to Hasty Hob
   5 thought the ache the lesser evil
1 walked in from elsewhere to see you.
You sold 4 bottles of tonic for 12d.

=== Week 2 of 12 ===
Town        Purse  Twinge  Throb  Agony  Seats q/g  Now here
Acheford      14d      10      4      2       10/5
Bridgework     8d       7      5      6        8/4  Clove
Crownhill     18d      10      6      .        6/3
Dentdale      11d      10      6      2        8/4  Fox
Eyetooth       8d       6      8      2       10/5
Fangfoss      18d       8      .      .       10/5  You, Hob
Your reputation is 24, which is worth 2d to a customer.
Your bills promise Acheford this week.
Your town, price and style? (such as "acheford 8 gentle" or "a 8 g")
> ach tonic 9 g

Barber       Town       Day     Offer       Teeth  Took  In all  Repute
Hasty Hob    Acheford   eve     3d quick    10/10   30d    100d       0
You          Acheford   market  9d gentle     4/4   36d     88d      28
Doctor Fox   Crownhill  market  7d quick    10/10   70d    142d       1
Widow Clove  Crownhill  market  10d gentle    1/5   10d     32d      23

You kept your word to Acheford.
Hasty Hob slipped into Acheford a day ahead of you!
The word is that your bills gave you away.
Of the 16 who ached in Acheford:
   1 went to Doctor Fox
   5 went to Hasty Hob
   2 would have come, but you had no seat left
   8 thought the ache the lesser evil
4 walked in from elsewhere to see you.
4 of your customers had too little left for a bottle.
You sold no tonic.

=== Week 3 of 12 ===
Town        Purse  Twinge  Throb  Agony  Seats q/g  Now here
Acheford      13d       9      1      2       10/5  You, Hob
Bridgework     7d       7      5      2       10/5
Crownhill     16d       8      5      .        8/4  Fox, Clove
Dentdale      10d       9     10      1        6/3
Eyetooth       7d       7      7      1        8/4
Fangfoss      17d       7      4      .       10/5
Your reputation is 28, which is worth 2d to a customer.
Your town, price and style? (such as "acheford 8 gentle" or "a 8 g")
> quit

=== The season closes after 2 weeks ===
Barber       Teeth  Repute  Takings
Doctor Fox      19       1     142d
Hasty Hob       20       0     100d
You              8      28      88d
Widow Clove      3      23      32d
Doctor Fox wins the season. 85 villagers still ache.
