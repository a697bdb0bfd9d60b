$ barbers --seed 7
BARBERS ON MARKET DAY (season 7)

Six towns lie on a ring road, and everyone in them has one bad tooth. You have
12 market days and a pair of pliers. The barber who takes the most pence wins.
Against you ride Widow Clove, who is gentle and dear; Hasty Hob, who is neither;
and Doctor Fox, who would very much like to know where you're going next.
Type "help" to learn how villagers choose, or "quit" to close the season.
Add "then" and a town to a plan to post bills there for next week.

=== Week 1 of 12 ===
Town        Purse  Twinge  Throb  Agony  Seats q/g  Now here
Acheford      11d       5     11      4       10/5  You
Bridgework     7d      10      7      2       10/5
Crownhill     16d      12      7      2        8/4  Clove
Dentdale      11d       9     13      3        6/3  Fox
Eyetooth       7d       7      7      4        8/4  Hob
Fangfoss      17d       6      9      2       10/5
Your reputation is 20, which is worth 2d to a customer.
Your town, price and style? (such as "acheford 8 gentle" or "a 8 g")
> 8d d g

Barber       Town       Day     Offer       Teeth  Took  In all  Repute
You          Dentdale   market  8d gentle     3/3   24d     24d      23
Doctor Fox   Crownhill  market  8d quick     8/10   64d     64d      12
Widow Clove  Dentdale   market  12d gentle    5/5   60d     60d      25
Hasty Hob    Fangfoss   market  8d quick    10/10   80d     80d      10

Of the 25 who ached in Dentdale:
   3 sat in your chair
   2 went to Doctor Fox
   4 went to Widow Clove
   9 would have come, but you had no seat left
   2 held out for a cheaper visitor
   5 couldn't pay your price

=== Week 2 of 12 ===
Town        Purse  Twinge  Throb  Agony  Seats q/g  Now here
Acheford      10d       7      5      8        6/3
Bridgework     6d       9      4      4        8/4
Crownhill     16d       9      9      3       10/5  Fox
Dentdale      11d       9      6      2       10/5  You, Clove
Eyetooth       7d       7      4      7       10/5
Fangfoss      15d      10      2      4        8/4  Hob
Your reputation is 23, which is worth 2d to a customer.
Your town, price and style? (such as "acheford 8 gentle" or "a 8 g")
> 8 g d

Barber       Town       Day     Offer       Teeth  Took  In all  Repute
Doctor Fox   Acheford   eve     8d quick      8/8   64d    128d       4
You          Dentdale   market  8d gentle     5/5   40d     64d      28
Widow Clove  Crownhill  market  13d gentle    5/5   65d    125d      30
Hasty Hob    Eyetooth   market  6d quick    10/10   60d    140d       0

Doctor Fox hurried to Acheford to get there before you, and guessed wrong.
Of the 17 who ached in Dentdale:
   2 sat in your chair
   2 went to Hasty Hob
   9 would have come, but you had no seat left
   1 held out for a cheaper visitor
   3 couldn't pay your price
3 walked in from elsewhere to see you.

=== Week 3 of 12 ===
Town        Purse  Twinge  Throb  Agony  Seats q/g  Now here
Acheford      10d       9      2      4        6/3  Fox
Bridgework     6d      12      4      5        8/4
Crownhill     15d       6      8      .       10/5  Clove
Dentdale      12d       3      8      3       10/5  You
Eyetooth       7d       6      1      6       10/5  Hob
Fangfoss      17d      11      2      3        8/4
Your reputation is 28, which is worth 2d to a customer.
Your town, price and style? (such as "acheford 8 gentle" or "a 8 g")
> 8 dent g then a

Barber       Town       Day     Offer       Teeth  Took  In all  Repute
You          Dentdale   market  8d gentle     5/5   40d    104d      33
Doctor Fox   Fangfoss   market  6d quick    10/10   60d    188d       0
Widow Clove  Crownhill  market  12d gentle    3/5   36d    161d      33
Hasty Hob    Dentdale   market  6d quick     8/10   48d    188d       0

Of the 14 who ached in Dentdale:
   4 sat in your chair
   5 went to Hasty Hob
   2 would have come, but you had no seat left
   1 held out for a cheaper visitor
   2 couldn't pay your price
1 walked in from elsewhere to see you.

=== Week 4 of 12 ===
Town        Purse  Twinge  Throb  Agony  Seats q/g  Now here
Acheford      10d      10      4      1        6/3
Bridgework     6d       6     10      5        8/4
Crownhill     16d       5      5      1       10/5  Clove
Dentdale      12d       3      2      1       10/5  You, Hob
Eyetooth       6d       6      3      3       10/5
Fangfoss      16d      10      5      .        8/4  Fox
Your reputation is 33, which is worth 3d to a customer.
Your bills promise Acheford this week.
Your town, price and style? (such as "acheford 8 gentle" or "a 8 g")
> tonic a 9 g

Barber       Town        Day     Offer       Teeth  Took  In all  Repute
Doctor Fox   Acheford    eve     2d quick    10/10   20d    208d       0
You          Acheford    market  9d gentle     2/2   18d    122d      35
Widow Clove  Crownhill   market  10d gentle    5/5   50d    211d      38
Hasty Hob    Bridgework  market  5d quick      7/8   35d    223d       0

You kept your word to Acheford.
Doctor Fox slipped into Acheford a day ahead of you!
The word is that your bills gave you away.
Of the 15 who ached in Acheford:
   1 sat in your chair
   3 went to Doctor Fox
   1 went to Hasty Hob
   2 would have come, but you had no seat left
   3 held out for a cheaper visitor
   5 couldn't pay your price
1 walked in from elsewhere to see you.
2 of your customers had too little left for a bottle.
You sold no tonic.

=== Week 5 of 12 ===
Town        Purse  Twinge  Throb  Agony  Seats q/g  Now here
Acheford      10d       6      4      .       10/5  You, Fox
Bridgework     5d       8      1      1       10/5  Hob
Crownhill     17d       4      3      1        8/4  Clove
Dentdale      12d       3      3      1        6/3
Eyetooth       7d       9      5      3        8/4
Fangfoss      16d       7      9      1       10/5
Your reputation is 35, which is worth 3d to a customer.
Your town, price and style? (such as "acheford 8 gentle" or "a 8 g")
> f 10 then d g

Barber       Town       Day     Offer       Teeth  Took  In all  Repute
You          Fangfoss   market  10d gentle    5/5   50d    172d      40
Doctor Fox   Fangfoss   market  6d quick     0/10    0d    208d       0
Widow Clove  Crownhill  market  10d gentle    5/5   50d    261d      43
Hasty Hob    Fangfoss   market  5d quick      8/8   40d    263d       0

Of the 17 who ached in Fangfoss:
   5 sat in your chair
   6 went to Hasty Hob
   1 couldn't pay your price
   5 thought the ache the lesser evil

=== Week 6 of 12 ===
Town        Purse  Twinge  Throb  Agony  Seats q/g  Now here
Acheford      10d       4      6      .       10/5
Bridgework     5d       9      5      1        8/4
Crownhill     16d       4      1      1        6/3  Clove
Dentdale      11d       5      1      2        8/4
Eyetooth       7d      12      5      3       10/5
Fangfoss      18d       7      2      .       10/5  You, Fox, Hob
Your reputation is 40, which is worth 4d to a customer.
Your bills promise Dentdale this week.
Your town, price and style? (such as "acheford 8 gentle" or "a 8 g")
> d 8 g tonic then a

Barber       Town      Day     Offer      Teeth  Took  In all  Repute
Widow Clove  Dentdale  eve     7d gentle    4/5   28d    289d      47
You          Dentdale  market  8d gentle    3/3   30d    202d      43
Doctor Fox   Eyetooth  market  5d quick   10/10   50d    258d       0
Hasty Hob    Acheford  market  5d quick    7/10   35d    298d       0

You kept your word to Dentdale.
Widow Clove slipped into Dentdale a day ahead of you!
The word is that your bills gave you away.
Of the 8 who ached in Dentdale:
   2 went to Doctor Fox
   2 went to Widow Clove
   3 held out for a cheaper visitor
   1 couldn't pay your price
3 walked in from elsewhere to see you.
1 of your customers had too little left for a bottle.
You sold 2 bottles of tonic for 6d.

=== Week 7 of 12 ===
Town        Purse  Twinge  Throb  Agony  Seats q/g  Now here
Acheford      14d       2      2      .        6/3  Hob
Bridgework     5d      10      5      2        8/4
Crownhill     15d       4      1      .       10/5
Dentdale      10d       4      1      .       10/5  You, Clove
Eyetooth       7d       8      2      4       10/5  Fox
Fangfoss      17d       7      2      .        8/4
Your reputation is 43, which is worth 4d to a customer.
Your bills promise Acheford this week.
Your town, price and style? (such as "acheford 8 gentle" or "a 8 g")
> quit

=== The season closes after 6 weeks ===
Barber       Teeth  Repute  Takings
Hasty Hob       50       0     298d
Widow Clove     27      47     289d
Doctor Fox      46       0     258d
You             23      43     202d
Hasty Hob wins the season. 54 villagers still ache.
