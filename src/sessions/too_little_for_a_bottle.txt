$ barbers --seed 3
BARBERS ON MARKET DAY (season 3)

Six towns lie on a ring road, and everyone in them has one bad tooth. You have
12 market days and a pair of pliers. The barber who takes the most pence wins.
Against you ride Widow Clove, who is gentle and dear; Hasty Hob, who is neither;
and Doctor Fox, who would very much like to know where you're going next.
Type "help" to learn how villagers choose, or "quit" to close the season.
Add "then" and a town to a plan to post bills there for next week.

=== Week 1 of 12 ===
Town        Purse  Twinge  Throb  Agony  Seats q/g  Now here
Acheford      14d      11      5      3       10/5  You
Bridgework     8d       6      9      3       10/5
Crownhill     19d      10      2      3        8/4  Clove
Dentdale      12d       9      8      2        6/3  Fox
Eyetooth       8d       6      8      .        8/4  Hob
Fangfoss      18d       5      6      4       10/5
Your reputation is 20, which is worth 2d to a customer.
Your town, price and style? (such as "acheford 8 gentle" or "a 8 g")
> b 6 q tonic

Barber       Town        Day     Offer       Teeth  Took  In all  Repute
You          Bridgework  market  6d quick      8/8   66d     66d      12
Doctor Fox   Dentdale    market  8d quick     9/10   72d     72d      11
Widow Clove  Bridgework  market  11d gentle    3/5   33d     33d      23
Hasty Hob    Fangfoss    market  7d quick    10/10   70d     70d      10

Of the 18 who ached in Bridgework:
   5 sat in your chair
   1 went to Widow Clove
   8 would have come, but you had no seat left
   3 held out for a cheaper visitor
   1 couldn't pay your price
3 walked in from elsewhere to see you.
2 of your customers had too little left for a bottle.
You sold 6 bottles of tonic for 18d.

=== Week 2 of 12 ===
Town        Purse  Twinge  Throb  Agony  Seats q/g  Now here
Acheford      14d      10      4      2       10/5
Bridgework     7d       6      1      6       10/5  You, Clove
Crownhill     18d      10      6      .       10/5
Dentdale      11d      10      6      2        8/4  Fox
Eyetooth       8d       6      8      2        6/3
Fangfoss      18d       8      .      .        8/4  Hob
Your reputation is 12, which is worth 1d to a customer.
Your town, price and style? (such as "acheford 8 gentle" or "a 8 g")
> b 6 q

Barber       Town        Day     Offer       Teeth  Took  In all  Repute
Doctor Fox   Dentdale    eve     6d quick    10/10   60d    132d       1
You          Bridgework  market  6d quick     8/10   48d    114d       4
Widow Clove  Crownhill   market  11d gentle    4/5   44d     77d      27
Hasty Hob    Acheford    market  6d quick     9/10   54d    124d       1

Doctor Fox hurried to Dentdale to get there before you, and guessed wrong.
Of the 13 who ached in Bridgework:
   8 sat in your chair
   3 held out for a cheaper visitor
   1 couldn't pay your price
   1 thought the ache the lesser evil

=== Week 3 of 12 ===
Town        Purse  Twinge  Throb  Agony  Seats q/g  Now here
Acheford      13d       8      1      .       10/5  Hob
Bridgework     6d       6      3      .       10/5  You
Crownhill     17d       8      7      2       10/5  Clove
Dentdale       9d       7      3      1        8/4  Fox
Eyetooth       7d       7      8      2        6/3
Fangfoss      17d       7      4      .        8/4
Your reputation is 4, which is worth 0d to a customer.
Your town, price and style? (such as "acheford 8 gentle" or "a 8 g")
> quit

=== The season closes after 2 weeks ===
Barber       Teeth  Repute  Takings
Doctor Fox      19       1     132d
Hasty Hob       19       1     124d
You             16       4     114d
Widow Clove      7      27      77d
Doctor Fox wins the season. 74 villagers still ache.
