$ barbers --seed 35
BARBERS ON MARKET DAY (season 35)

Six towns lie on a ring road, and everyone in them has one bad tooth. You have
12 market days and a pair of pliers. The barber who takes the most pence wins.
Against you ride Widow Clove, who is gentle and dear; Hasty Hob, who is neither;
and Doctor Fox, who would very much like to know where you're going next.
Type "help" to learn how villagers choose, or "quit" to close the season.
Add "then" and a town to a plan to post bills there for next week.

=== Week 1 of 12 ===
Town        Purse  Twinge  Throb  Agony  Seats q/g  Now here
Acheford      11d       9      4      3       10/5  You
Bridgework     8d       9      8      2       10/5
Crownhill     15d       8      4      4        8/4  Clove
Dentdale      10d      10      5      1        6/3  Fox
Eyetooth       6d      13      5      3        8/4  Hob
Fangfoss      14d       9      9      2       10/5
Your reputation is 20, which is worth 2d to a customer.
Your town, price and style? (such as "acheford 8 gentle" or "a 8 g")
> f 10 g then c

Barber       Town        Day     Offer       Teeth  Took  In all  Repute
You          Fangfoss    market  10d gentle    5/5   50d     50d      25
Doctor Fox   Crownhill   market  8d quick     8/10   64d     64d      12
Widow Clove  Bridgework  market  10d gentle    4/5   40d     40d      24
Hasty Hob    Fangfoss    market  7d quick    10/10   70d     70d      10

Of the 20 who ached in Fangfoss:
   4 sat in your chair
   4 went to Hasty Hob
   4 would have come, but you had no seat left
   1 held out for a cheaper visitor
   3 couldn't pay your price
   4 thought the ache the lesser evil
1 walked in from elsewhere to see you.

=== Week 2 of 12 ===
Town        Purse  Twinge  Throb  Agony  Seats q/g  Now here
Acheford      11d      10      4      1       10/5
Bridgework     7d       7      6      4        8/4  Clove
Crownhill     17d       6      4      .        6/3  Fox
Dentdale      10d       8      4      3        8/4
Eyetooth       6d      17      4      2       10/5
Fangfoss      14d       5      7      3       10/5  You, Hob
Your reputation is 25, which is worth 2d to a customer.
Your bills promise Crownhill this week.
Your town, price and style? (such as "acheford 8 gentle" or "a 8 g")
> c 9 g tonic then d

Barber       Town        Day     Offer      Teeth  Took  In all  Repute
Widow Clove  Crownhill   eve     9d gentle    4/5   36d     76d      28
You          Crownhill   market  9d gentle    2/2   24d     74d      27
Doctor Fox   Bridgework  market  6d quick   10/10   60d    124d       2
Hasty Hob    Fangfoss    market  6d quick   10/10   60d    130d       0

You kept your word to Crownhill.
Widow Clove slipped into Crownhill a day ahead of you!
The word is that your bills gave you away.
Of the 10 who ached in Crownhill:
   4 went to Widow Clove
   6 thought the ache the lesser evil
2 walked in from elsewhere to see you.
You sold 2 bottles of tonic for 6d.

=== Week 3 of 12 ===
Town        Purse  Twinge  Throb  Agony  Seats q/g  Now here
Acheford      11d       8      5      1        8/4
Bridgework     6d       9      2      2       10/5  Fox
Crownhill     17d       8      1      .       10/5  You, Clove
Dentdale      11d       8      6      3       10/5
Eyetooth       6d      12     11      2        8/4
Fangfoss      13d       5      1      1        6/3  Hob
Your reputation is 27, which is worth 2d to a customer.
Your bills promise Dentdale this week.
Your town, price and style? (such as "acheford 8 gentle" or "a 8 g")
> b 5 g tonic

Barber       Town        Day     Offer      Teeth  Took  In all  Repute
Widow Clove  Dentdale    eve     9d gentle    3/5   27d    103d      31
You          Bridgework  market  5d gentle    4/4   32d    106d      26
Doctor Fox   Acheford    market  5d quick   10/10   50d    174d       0
Hasty Hob    Eyetooth    market  5d quick   10/10   50d    180d       0

You broke your word to Dentdale, and began work with a repute of 22.
Widow Clove hurried to Dentdale to get there before you, and guessed wrong.
Of the 13 who ached in Bridgework:
   2 sat in your chair
   5 would have come, but you had no seat left
   1 held out for a cheaper visitor
   5 couldn't pay your price
2 walked in from elsewhere to see you.
You sold 4 bottles of tonic for 12d.

=== Week 4 of 12 ===
Town        Purse  Twinge  Throb  Agony  Seats q/g  Now here
Acheford      11d       4      2      .       10/5  Fox
Bridgework     6d       9      3      2       10/5  You
Crownhill     18d       8      4      .       10/5
Dentdale      11d       5      7      1        8/4  Clove
Eyetooth       6d       9      8      3        6/3  Hob
Fangfoss      14d       6      2      .        8/4
Your reputation is 26, which is worth 2d to a customer.
Your town, price and style? (such as "acheford 8 gentle" or "a 8 g")
> quit

=== The season closes after 3 weeks ===
Barber       Teeth  Repute  Takings
Hasty Hob       30       0     180d
Doctor Fox      28       0     174d
You             11      26     106d
Widow Clove     11      31     103d
Hasty Hob wins the season. 73 villagers still ache.
