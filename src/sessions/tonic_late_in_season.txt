$ barbers --seed 12
BARBERS ON MARKET DAY (season 12)

Six towns lie on a ring road, and everyone in them has one bad tooth. You have
12 market days and a pair of pliers. The barber who takes the most pence wins.
Against you ride Widow Clove, who is gentle and dear; Hasty Hob, who is neither;
and Doctor Fox, who would very much like to know where you're going next.
Type "help" to learn how villagers choose, or "quit" to close the season.
Add "then" and a town to a plan to post bills there for next week.

=== Week 1 of 12 ===
Town        Purse  Twinge  Throb  Agony  Seats q/g  Now here
Acheford      13d       6      5      .       10/5  You
Bridgework     7d       7      8      2       10/5
Crownhill     18d       7      7      2        8/4  Clove
Dentdale      11d       3      7      6        6/3  Fox
Eyetooth       7d       9      6      1        8/4  Hob
Fangfoss      15d      10     11      4       10/5
Your reputation is 20, which is worth 2d to a customer.
Your town, price and style? (such as "acheford 8 gentle" or "a 8 g")
> f 10 g

Barber       Town       Day     Offer       Teeth  Took  In all  Repute
You          Fangfoss   market  10d gentle    5/5   50d     50d      25
Doctor Fox   Crownhill  market  8d quick    10/10   80d     80d      10
Widow Clove  Dentdale   market  12d gentle    5/5   60d     60d      25
Hasty Hob    Fangfoss   market  8d quick    10/10   80d     80d      10

Of the 25 who ached in Fangfoss:
   5 sat in your chair
   8 went to Hasty Hob
   2 held out for a cheaper visitor
   2 couldn't pay your price
   8 thought the ache the lesser evil

=== Week 2 of 12 ===
Town        Purse  Twinge  Throb  Agony  Seats q/g  Now here
Acheford      13d       9      5      2       10/5
Bridgework     7d       7      7      5        8/4
Crownhill     18d       5      3      1        6/3  Fox
Dentdale      11d       5      5      2        8/4  Clove
Eyetooth       6d       5     10      .       10/5
Fangfoss      15d       8      5      1       10/5  You, Hob
Your reputation is 25, which is worth 2d to a customer.
Your town, price and style? (such as "acheford 8 gentle" or "a 8 g")
> a 9 g

Barber       Town        Day     Offer       Teeth  Took  In all  Repute
Doctor Fox   Bridgework  eve     6d quick    10/10   60d    140d       0
You          Acheford    market  9d gentle     5/5   45d     95d      30
Widow Clove  Crownhill   market  10d gentle    3/5   30d     90d      28
Hasty Hob    Fangfoss    market  6d quick    10/10   60d    140d       0

Doctor Fox hurried to Bridgework to get there before you, and guessed wrong.
Of the 16 who ached in Acheford:
   5 sat in your chair
   1 went to Doctor Fox
   1 went to Hasty Hob
   1 couldn't pay your price
   8 thought the ache the lesser evil

=== Week 3 of 12 ===
Town        Purse  Twinge  Throb  Agony  Seats q/g  Now here
Acheford      12d      11      1      .       10/5  You
Bridgework     5d       4      3      4       10/5  Fox
Crownhill     17d       7      5      1        8/4  Clove
Dentdale      10d       5      4      3        6/3
Eyetooth       6d       8      8      2        8/4
Fangfoss      15d       7      1      .       10/5  Hob
Your reputation is 30, which is worth 3d to a customer.
Your town, price and style? (such as "acheford 8 gentle" or "a 8 g")
> b 7 g

Barber       Town        Day     Offer      Teeth  Took  In all  Repute
You          Bridgework  market  7d gentle    5/5   35d    130d      35
Doctor Fox   Crownhill   market  5d quick   10/10   50d    190d       0
Widow Clove  Crownhill   market  9d gentle    3/5   27d    117d      31
Hasty Hob    Eyetooth    market  5d quick   10/10   50d    190d       0

Of the 11 who ached in Bridgework:
   4 sat in your chair
   2 went to Doctor Fox
   5 couldn't pay your price
1 walked in from elsewhere to see you.

=== Week 4 of 12 ===
Town        Purse  Twinge  Throb  Agony  Seats q/g  Now here
Acheford      12d      10      3      .       10/5
Bridgework     4d       2      2      2       10/5  You
Crownhill     17d       7      1      .       10/5  Fox, Clove
Dentdale      10d       6      2      2        8/4
Eyetooth       6d       7      3      1        6/3  Hob
Fangfoss      14d       5      4      .        8/4
Your reputation is 35, which is worth 3d to a customer.
Your town, price and style? (such as "acheford 8 gentle" or "a 8 g")
> c 11 g

Barber       Town       Day     Offer       Teeth  Took  In all  Repute
Doctor Fox   Crownhill  eve     6d gentle     5/5   30d    220d       5
You          Crownhill  market  11d gentle    0/5    0d    130d      35
Widow Clove  Dentdale   market  9d gentle     5/5   45d    162d      36
Hasty Hob    Acheford   market  5d quick      7/8   35d    225d       0

Doctor Fox slipped into Crownhill a day ahead of you!
The word is that each week you ride just as you did the last.
Of the 8 who ached in Crownhill:
   4 went to Doctor Fox
   1 held out for a cheaper visitor
   3 thought the ache the lesser evil

=== Week 5 of 12 ===
Town        Purse  Twinge  Throb  Agony  Seats q/g  Now here
Acheford      14d       3      4      .        8/4  Hob
Bridgework     4d       2      2      3       10/5
Crownhill     19d       8      1      .       10/5  You, Fox
Dentdale       8d       3      2      .       10/5  Clove
Eyetooth       7d       9      4      1        8/4
Fangfoss      15d       4      5      1        6/3
Your reputation is 35, which is worth 3d to a customer.
Your town, price and style? (such as "acheford 8 gentle" or "a 8 g")
> d 9 g then f

Barber       Town       Day     Offer      Teeth  Took  In all  Repute
You          Dentdale   market  9d gentle    2/5   18d    148d      37
Doctor Fox   Eyetooth   market  5d quick     7/8   35d    255d       0
Widow Clove  Crownhill  market  9d gentle    3/5   27d    189d      39
Hasty Hob    Fangfoss   market  5d quick    6/10   30d    255d       0

Of the 5 who ached in Dentdale:
   2 sat in your chair
   1 went to Doctor Fox
   2 couldn't pay your price

=== Week 6 of 12 ===
Town        Purse  Twinge  Throb  Agony  Seats q/g  Now here
Acheford      13d       5      6      .        6/3
Bridgework     5d       6      1      4        8/4
Crownhill     16d       7      2      .       10/5  Clove
Dentdale       7d       4      1      .       10/5  You
Eyetooth       7d       7      3      1       10/5  Fox
Fangfoss      17d       3      2      .        8/4  Hob
Your reputation is 37, which is worth 3d to a customer.
Your bills promise Fangfoss this week.
Your town, price and style? (such as "acheford 8 gentle" or "a 8 g")
> f 11 g

Barber       Town       Day     Offer       Teeth  Took  In all  Repute
You          Fangfoss   market  11d gentle    2/4   22d    170d      39
Doctor Fox   Acheford   market  5d quick      6/8   30d    285d       0
Widow Clove  Crownhill  market  9d gentle     4/5   36d    225d      43
Hasty Hob    Acheford   market  5d quick     0/10    0d    255d       0

You kept your word to Fangfoss.
Of the 5 who ached in Fangfoss:
   1 sat in your chair
   1 held out for a cheaper visitor
   1 couldn't pay your price
   2 thought the ache the lesser evil
1 walked in from elsewhere to see you.

=== Week 7 of 12 ===
Town        Purse  Twinge  Throb  Agony  Seats q/g  Now here
Acheford      10d       4      .      .       10/5  Fox, Hob
Bridgework     5d       8      2      4        8/4
Crownhill     18d       8      .      .        6/3  Clove
Dentdale       9d       8      2      .        8/4
Eyetooth       7d       8      4      2       10/5
Fangfoss      18d       2      2      .       10/5  You
Your reputation is 39, which is worth 3d to a customer.
Your town, price and style? (such as "acheford 8 gentle" or "a 8 g")
> a 9 g

Barber       Town        Day     Offer       Teeth  Took  In all  Repute
Doctor Fox   Bridgework  eve     3d quick    10/10   30d    315d       0
You          Acheford    market  9d gentle     1/5    9d    179d      40
Widow Clove  Crownhill   market  10d gentle    1/5   10d    235d      44
Hasty Hob    Eyetooth    market  5d quick      6/8   30d    285d       0

Doctor Fox hurried to Bridgework to get there before you, and guessed wrong.
Of the 4 who ached in Acheford:
   1 sat in your chair
   2 held out for a cheaper visitor
   1 couldn't pay your price

=== Week 8 of 12 ===
Town        Purse  Twinge  Throb  Agony  Seats q/g  Now here
Acheford      11d       5      1      .       10/5  You
Bridgework     8d       7      .      .       10/5  Fox
Crownhill     17d       4      4      .        8/4  Clove
Dentdale      10d      10      1      .        6/3
Eyetooth       7d       5      3      2        8/4  Hob
Fangfoss      17d       6      3      .       10/5
Your reputation is 40, which is worth 4d to a customer.
Your town, price and style? (such as "acheford 8 gentle" or "a 8 g")
> c 11 g

Barber       Town        Day     Offer       Teeth  Took  In all  Repute
Doctor Fox   Bridgework  eve     3d gentle     5/5   15d    330d       5
You          Crownhill   market  11d gentle    0/4    0d    179d      40
Widow Clove  Crownhill   market  10d gentle    4/5   40d    275d      48
Hasty Hob    Fangfoss    market  5d quick     5/10   25d    310d       0

Doctor Fox hurried to Bridgework to get there before you, and guessed wrong.
Of the 8 who ached in Crownhill:
   4 went to Widow Clove
   2 couldn't pay your price
   2 thought the ache the lesser evil

=== Week 9 of 12 ===
Town        Purse  Twinge  Throb  Agony  Seats q/g  Now here
Acheford      12d       8      3      .        8/4
Bridgework     7d       4      2      .       10/5  Fox
Crownhill     16d       4      2      .       10/5  You, Clove
Dentdale      10d      13      3      1       10/5
Eyetooth       7d       3      5      3        8/4
Fangfoss      16d       5      1      .        6/3  Hob
Your reputation is 40, which is worth 4d to a customer.
Your town, price and style? (such as "acheford 8 gentle" or "a 8 g")
> d 9 g

Barber       Town      Day     Offer       Teeth  Took  In all  Repute
You          Dentdale  market  9d gentle     5/5   45d    224d      45
Doctor Fox   Dentdale  market  5d quick      4/8   20d    350d       1
Widow Clove  Dentdale  market  10d gentle    0/5    0d    275d      48
Hasty Hob    Eyetooth  market  5d quick     5/10   25d    335d       0

Of the 17 who ached in Dentdale:
   5 sat in your chair
   4 went to Doctor Fox
   6 held out for a cheaper visitor
   2 couldn't pay your price

=== Week 10 of 12 ===
Town        Purse  Twinge  Throb  Agony  Seats q/g  Now here
Acheford      10d      14      3      .        6/3
Bridgework     8d       7      2      .        8/4
Crownhill     18d       4      4      .       10/5
Dentdale      10d       5      4      .       10/5  You, Fox, Clove
Eyetooth       5d       7      1      3       10/5  Hob
Fangfoss      16d       6      1      .        8/4
Your reputation is 45, which is worth 4d to a customer.
Your town, price and style? (such as "acheford 8 gentle" or "a 8 g")
> f 10 g tonic

Barber       Town       Day     Offer       Teeth  Took  In all  Repute
Doctor Fox   Fangfoss   eve     3d quick      8/8   24d    374d       0
You          Fangfoss   market  10d gentle    2/3   26d    250d      47
Widow Clove  Crownhill  market  11d gentle    2/5   22d    297d      50
Hasty Hob    Acheford   market  5d quick      8/8   40d    375d       0

Doctor Fox slipped into Fangfoss a day ahead of you!
The word is that you always take the same road.
Of the 7 who ached in Fangfoss:
   2 sat in your chair
   5 went to Doctor Fox
You sold 2 bottles of tonic for 6d.

=== Week 11 of 12 ===
Town        Purse  Twinge  Throb  Agony  Seats q/g  Now here
Acheford      10d       7      2      .       10/5  Hob
Bridgework     8d       7      2      .        8/4
Crownhill     17d       4      1      1        6/3  Clove
Dentdale      10d       4      5      .        8/4
Eyetooth       5d       6      2      .       10/5
Fangfoss       0d       .      .      .       10/5  You, Fox
Your reputation is 47, which is worth 4d to a customer.
Your town, price and style? (such as "acheford 8 gentle" or "a 8 g")
> e 5 g

Barber       Town       Day     Offer       Teeth  Took  In all  Repute
Doctor Fox   Acheford   eve     6d gentle     4/5   24d    398d       4
You          Eyetooth   market  5d gentle     5/5   25d    275d      52
Widow Clove  Crownhill  market  11d gentle    4/5   44d    341d      54
Hasty Hob    Dentdale   market  5d quick      6/6   30d    405d       0

Doctor Fox hurried to Acheford to get there before you, and guessed wrong.
Of the 8 who ached in Eyetooth:
   1 sat in your chair
   1 went to Hasty Hob
   2 would have come, but you had no seat left
   4 couldn't pay your price
4 walked in from elsewhere to see you.

=== Week 12 of 12 ===
Town        Purse  Twinge  Throb  Agony  Seats q/g  Now here
Acheford       9d       3      2      .        8/4  Fox
Bridgework     7d       3      4      1        6/3
Crownhill     17d       .      1      .        8/4  Clove
Dentdale       8d       .      2      .       10/5  Hob
Eyetooth       5d       5      1      .       10/5  You
Fangfoss       0d       .      .      .       10/5
Your reputation is 52, which is worth 5d to a customer.
Your town, price and style? (such as "acheford 8 gentle" or "a 8 g")
> c 8 q tonic then a
There's no market after this one.
Your town, price and style? (such as "acheford 8 gentle" or "a 8 g")
> c 8 q tonic

Barber       Town        Day     Offer      Teeth  Took  In all  Repute
You          Crownhill   market  8d quick     2/6   22d    297d      50
Doctor Fox   Bridgework  market  5d quick    2/10   10d    408d       2
Widow Clove  Bridgework  market  7d gentle    5/5   35d    376d      59
Hasty Hob    Acheford    market  5d quick     4/6   20d    425d       0

Of the 1 who ached in Crownhill:
   1 sat in your chair
1 walked in from elsewhere to see you.
You sold 2 bottles of tonic for 6d.

=== The season closes after 12 weeks ===
Barber       Teeth  Repute  Takings
Hasty Hob       77       0     425d
Doctor Fox      81       2     408d
Widow Clove     39      59     376d
You             34      50     297d
Hasty Hob wins the season. 9 villagers still ache.
