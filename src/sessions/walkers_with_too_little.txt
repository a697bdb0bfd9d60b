$ barbers --seed 2
BARBERS ON MARKET DAY (season 2)

Six towns lie on a ring road, and everyone in them has one bad tooth. You have
12 market days and a pair of pliers. The barber who takes the most pence wins.
Against you ride Widow Clove, who is gentle and dear; Hasty Hob, who is neither;
and Doctor Fox, who would very much like to know where you're going next.
Type "help" to learn how villagers choose, or "quit" to close the season.
Add "then" and a town to a plan to post bills there for next week.

=== Week 1 of 12 ===
Town        Purse  Twinge  Throb  Agony  Seats q/g  Now here
Acheford      11d       8     10      3       10/5  You
Bridgework     6d       9      4      1       10/5
Crownhill     16d       7      8      4        8/4  Clove
Dentdale      10d       8      9      1        6/3  Fox
Eyetooth       7d      11      7      .        8/4  Hob
Fangfoss      18d       7      9      2       10/5
Your reputation is 20, which is worth 2d to a customer.
Your town, price and style? (such as "acheford 8 gentle" or "a 8 g")
> b 10 g tonic

Barber       Town        Day     Offer       Teeth  Took  In all  Repute
You          Bridgework  market  10d gentle    1/4   10d     10d      21
Doctor Fox   Crownhill   market  8d quick    10/10   80d     80d      10
Widow Clove  Crownhill   market  11d gentle    4/5   44d     44d      24
Hasty Hob    Fangfoss    market  8d quick    10/10   80d     80d      10

Of the 14 who ached in Bridgework:
   1 sat in your chair
   1 held out for a cheaper visitor
   9 couldn't pay your price
   3 thought the ache the lesser evil
1 of your customers had too little left for a bottle.
You sold no tonic.

=== Week 2 of 12 ===
Town        Purse  Twinge  Throb  Agony  Seats q/g  Now here
Acheford      11d       7      7      5       10/5
Bridgework     6d       9      3      3       10/5  You
Crownhill     13d       4      5      .       10/5  Fox, Clove
Dentdale      10d       9      6      3        8/4
Eyetooth       7d      13      7      1        6/3
Fangfoss      16d       2      7      3        8/4  Hob
Your reputation is 21, which is worth 2d to a customer.
Your town, price and style? (such as "acheford 8 gentle" or "a 8 g")
> c 9 g tonic then d

Barber       Town       Day     Offer       Teeth  Took  In all  Repute
You          Crownhill  market  9d gentle     4/4   36d     46d      25
Doctor Fox   Acheford   market  8d quick      8/8   64d    144d       2
Widow Clove  Dentdale   market  10d gentle    5/5   50d     94d      29
Hasty Hob    Fangfoss   market  6d quick    10/10   60d    140d       0

Of the 9 who ached in Crownhill:
   2 sat in your chair
   3 would have come, but you had no seat left
   4 thought the ache the lesser evil
2 walked in from elsewhere to see you.
4 of your customers had too little left for a bottle.
You sold no tonic.

=== Week 3 of 12 ===
Town        Purse  Twinge  Throb  Agony  Seats q/g  Now here
Acheford      10d       6      4      1        8/4  Fox
Bridgework     6d      12      6      2       10/5
Crownhill     16d       4      4      .       10/5  You
Dentdale      10d       6      4      3       10/5  Clove
Eyetooth       7d      11      9      1        8/4
Fangfoss      15d       3      1      2        6/3  Hob
Your reputation is 25, which is worth 2d to a customer.
Your bills promise Dentdale this week.
Your town, price and style? (such as "acheford 8 gentle" or "a 8 g")
> d 9 g tonic

Barber       Town        Day     Offer      Teeth  Took  In all  Repute
Widow Clove  Dentdale    eve     8d gentle    4/5   32d    126d      33
You          Dentdale    market  9d gentle    4/4   39d     85d      29
Doctor Fox   Bridgework  market  5d quick    6/10   30d    174d       0
Hasty Hob    Eyetooth    market  5d quick   10/10   50d    190d       0

You kept your word to Dentdale.
Widow Clove slipped into Dentdale a day ahead of you!
The word is that your bills gave you away.
Of the 13 who ached in Dentdale:
   1 went to Doctor Fox
   4 went to Widow Clove
   2 went to Hasty Hob
   2 couldn't pay your price
   4 thought the ache the lesser evil
4 walked in from elsewhere to see you.
3 of your customers had too little left for a bottle.
You sold 1 bottle of tonic for 3d.

=== Week 4 of 12 ===
Town        Purse  Twinge  Throb  Agony  Seats q/g  Now here
Acheford      10d       6      6      3        6/3
Bridgework     6d       8      6      2        8/4  Fox
Crownhill     15d       4      4      .       10/5
Dentdale      10d       6      3      .       10/5  You, Clove
Eyetooth       7d       8      7      1       10/5  Hob
Fangfoss      16d       8      1      1        8/4
Your reputation is 29, which is worth 2d to a customer.
Your town, price and style? (such as "acheford 8 gentle" or "a 8 g")
> quit

=== The season closes after 3 weeks ===
Barber       Teeth  Repute  Takings
Hasty Hob       30       0     190d
Doctor Fox      24       0     174d
Widow Clove     13      33     126d
You              9      29      85d
Hasty Hob wins the season. 74 villagers still ache.
