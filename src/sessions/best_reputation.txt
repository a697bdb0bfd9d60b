$ barbers --seed 0
BARBERS ON MARKET DAY (season 0)

Six towns lie on a ring road, and everyone in them has one bad tooth. You have
12 market days and a pair of pliers. The barber who takes the most pence wins.
Against you ride Widow Clove, who is gentle and dear; Hasty Hob, who is neither;
and Doctor Fox, who would very much like to know where you're going next.
Type "help" to learn how villagers choose, or "quit" to close the season.
Add "then" and a town to a plan to post bills there for next week.

=== Week 1 of 12 ===
Town        Purse  Twinge  Throb  Agony  Seats q/g  Now here
Acheford      11d       5     12      5       10/5  You
Bridgework     7d       7      7      2       10/5
Crownhill     18d      11      6      3        8/4  Clove
Dentdale      11d      11      8      1        6/3  Fox
Eyetooth       7d       8      8      .        8/4  Hob
Fangfoss      15d       6      7      6       10/5
Your reputation is 20, which is worth 2d to a customer.
Your town, price and style? (such as "acheford 8 gentle" or "a 8 g")
> a 1 g

Barber       Town       Day     Offer       Teeth  Took  In all  Repute
You          Acheford   market  1d gentle     5/5    5d      5d      25
Doctor Fox   Crownhill  market  8d quick    10/10   80d     80d      10
Widow Clove  Dentdale   market  11d gentle    5/5   55d     55d      25
Hasty Hob    Fangfoss   market  8d quick    10/10   80d     80d      10

Of the 22 who ached in Acheford:
   2 sat in your chair
   3 went to Hasty Hob
  17 would have come, but you had no seat left
3 walked in from elsewhere to see you.

=== Week 2 of 12 ===
Town        Purse  Twinge  Throb  Agony  Seats q/g  Now here
Acheford      11d       7      8      4       10/5  You
Bridgework     7d       8      6      2       10/5
Crownhill     16d      12      2      2        8/4  Fox
Dentdale      11d       8      8      2        6/3  Clove
Eyetooth       8d       8      8      1        8/4
Fangfoss      16d       6      2      3       10/5  Hob
Your reputation is 25, which is worth 2d to a customer.
Your town, price and style? (such as "acheford 8 gentle" or "a 8 g")
> b 1 g

Barber       Town        Day     Offer       Teeth  Took  In all  Repute
Doctor Fox   Acheford    eve     7d quick      8/8   56d    136d       2
You          Bridgework  market  1d gentle     5/5    5d     10d      30
Widow Clove  Dentdale    market  11d gentle    5/5   55d    110d      30
Hasty Hob    Eyetooth    market  6d quick    10/10   60d    140d       0

Doctor Fox hurried to Acheford to get there before you, and guessed wrong.
Of the 16 who ached in Bridgework:
  16 would have come, but you had no seat left
5 walked in from elsewhere to see you.

=== Week 3 of 12 ===
Town        Purse  Twinge  Throb  Agony  Seats q/g  Now here
Acheford      10d       8      5      4       10/5  Fox
Bridgework     7d       6      9      3       10/5  You
Crownhill     17d      12      3      .       10/5
Dentdale      11d       5      6      .        8/4  Clove
Eyetooth       7d       5      7      .        6/3  Hob
Fangfoss      15d       7      4      .        8/4
Your reputation is 30, which is worth 3d to a customer.
Your town, price and style? (such as "acheford 8 gentle" or "a 8 g")
> c 1 g

Barber       Town        Day     Offer       Teeth  Took  In all  Repute
You          Crownhill   market  1d gentle     5/5    5d     15d      35
Doctor Fox   Bridgework  market  6d quick     7/10   42d    178d       0
Widow Clove  Crownhill   market  10d gentle    5/5   50d    160d      35
Hasty Hob    Fangfoss    market  5d quick    10/10   50d    190d       0

Of the 15 who ached in Crownhill:
   2 sat in your chair
   2 went to Widow Clove
  11 would have come, but you had no seat left
3 walked in from elsewhere to see you.

=== Week 4 of 12 ===
Town        Purse  Twinge  Throb  Agony  Seats q/g  Now here
Acheford      11d       6      4      .        8/4
Bridgework     6d       9      3      2       10/5  Fox
Crownhill     17d       9      5      .       10/5  You, Clove
Dentdale      10d       5      5      1       10/5
Eyetooth       7d       4      6      2        8/4
Fangfoss      16d       5      1      .        6/3  Hob
Your reputation is 35, which is worth 3d to a customer.
Your town, price and style? (such as "acheford 8 gentle" or "a 8 g")
> d 1 g

Barber       Town       Day     Offer       Teeth  Took  In all  Repute
Doctor Fox   Dentdale   eve     5d quick      8/8   40d    218d       0
You          Dentdale   market  1d gentle     5/5    5d     20d      40
Widow Clove  Crownhill  market  10d gentle    3/5   30d    190d      38
Hasty Hob    Eyetooth   market  5d quick     7/10   35d    225d       0

Doctor Fox slipped into Dentdale a day ahead of you!
The word is that each week you ride just as you did the last.
Of the 11 who ached in Dentdale:
   8 went to Doctor Fox
   3 would have come, but you had no seat left
5 walked in from elsewhere to see you.

=== Week 5 of 12 ===
Town        Purse  Twinge  Throb  Agony  Seats q/g  Now here
Acheford      11d       5      5      .        6/3
Bridgework     6d      10      5      2        8/4
Crownhill     18d       7      3      .       10/5  Clove
Dentdale       8d       3      1      .       10/5  You, Fox
Eyetooth       6d       4      2      1       10/5  Hob
Fangfoss      17d       6      3      .        8/4
Your reputation is 40, which is worth 4d to a customer.
Your town, price and style? (such as "acheford 8 gentle" or "a 8 g")
> e 1 g

Barber       Town        Day     Offer      Teeth  Took  In all  Repute
You          Eyetooth    market  1d gentle    5/5    5d     25d      45
Doctor Fox   Bridgework  market  5d quick     7/8   35d    253d       0
Widow Clove  Crownhill   market  9d gentle    5/5   45d    235d      43
Hasty Hob    Acheford    market  5d quick     6/8   30d    255d       0

Of the 7 who ached in Eyetooth:
   1 sat in your chair
   6 would have come, but you had no seat left
4 walked in from elsewhere to see you.

=== Week 6 of 12 ===
Town        Purse  Twinge  Throb  Agony  Seats q/g  Now here
Acheford       7d       1      1      .        8/4  Hob
Bridgework     7d       9      3      2        6/3  Fox
Crownhill     14d       4      3      1        8/4  Clove
Dentdale       9d       3      1      .       10/5
Eyetooth       7d       9      2      2       10/5  You
Fangfoss      17d       5      6      .       10/5
Your reputation is 45, which is worth 4d to a customer.
Your town, price and style? (such as "acheford 8 gentle" or "a 8 g")
> f 1 g

Barber       Town        Day     Offer       Teeth  Took  In all  Repute
Doctor Fox   Fangfoss    eve     5d quick      8/8   40d    293d       0
You          Fangfoss    market  1d gentle     5/5    5d     30d      50
Widow Clove  Crownhill   market  10d gentle    5/5   50d    285d      48
Hasty Hob    Bridgework  market  5d quick     2/10   10d    265d       0

Doctor Fox slipped into Fangfoss a day ahead of you!
The word is that each week you ride just as you did the last.
Of the 11 who ached in Fangfoss:
   1 sat in your chair
   8 went to Doctor Fox
   2 would have come, but you had no seat left
4 walked in from elsewhere to see you.

=== Week 7 of 12 ===
Town        Purse  Twinge  Throb  Agony  Seats q/g  Now here
Acheford       9d       5      1      .       10/5
Bridgework     5d       6      4      2        8/4  Hob
Crownhill     13d       4      2      .        6/3  Clove
Dentdale       9d       6      2      .        8/4
Eyetooth       6d       8      3      2       10/5
Fangfoss      18d       8      .      .       10/5  You, Fox
Your reputation is 50, which is worth 5d to a customer.
Your town, price and style? (such as "acheford 8 gentle" or "a 8 g")
> a 1 g

Barber       Town       Day     Offer      Teeth  Took  In all  Repute
Doctor Fox   Acheford   eve     5d gentle    5/5   25d    318d       5
You          Acheford   market  1d gentle    5/5    5d     35d      55
Widow Clove  Crownhill  market  9d gentle    5/5   45d    330d      53
Hasty Hob    Eyetooth   market  5d quick     6/6   30d    295d       0

Doctor Fox slipped into Acheford a day ahead of you!
The word is that each week you ride just as you did the last.
Of the 6 who ached in Acheford:
   1 sat in your chair
   5 went to Doctor Fox
4 walked in from elsewhere to see you.

=== Week 8 of 12 ===
Town        Purse  Twinge  Throb  Agony  Seats q/g  Now here
Acheford      17d       1      .      .       10/5  You, Fox
Bridgework     5d       5      3      3       10/5
Crownhill     15d       3      1      .        8/4  Clove
Dentdale      11d      10      1      .        6/3
Eyetooth       6d       6      .      1        8/4  Hob
Fangfoss      17d       7      2      .       10/5
Your reputation is 55, which is worth 5d to a customer.
Your town, price and style? (such as "acheford 8 gentle" or "a 8 g")
> b 1 g

Barber       Town        Day     Offer       Teeth  Took  In all  Repute
Hasty Hob    Bridgework  eve     3d quick      6/6   18d    313d       0
You          Bridgework  market  1d gentle     5/5    5d     40d      60
Doctor Fox   Fangfoss    market  6d gentle     5/5   30d    348d      10
Widow Clove  Dentdale    market  11d gentle    5/5   55d    385d      58

Hasty Hob slipped into Bridgework a day ahead of you!
The word is that each week you ride just as you did the last.
Of the 11 who ached in Bridgework:
   6 went to Hasty Hob
   5 would have come, but you had no seat left
5 walked in from elsewhere to see you.

=== Week 9 of 12 ===
Town        Purse  Twinge  Throb  Agony  Seats q/g  Now here
Acheford      12d       3      .      .       10/5
Bridgework     6d       3      3      1       10/5  You, Hob
Crownhill     11d       2      1      .       10/5
Dentdale      10d       4      2      .        8/4  Clove
Eyetooth       6d      10      2      1        6/3
Fangfoss      18d       4      .      .        8/4  Fox
Your reputation is 60, which is worth 6d to a customer.
Your town, price and style? (such as "acheford 8 gentle" or "a 8 g")
> c 1 g

Barber       Town       Day     Offer      Teeth  Took  In all  Repute
Widow Clove  Crownhill  eve     6d gentle    4/5   24d    409d      60
You          Crownhill  market  1d gentle    5/5    5d     45d      60
Doctor Fox   Eyetooth   market  7d gentle    4/5   28d    376d      14
Hasty Hob    Dentdale   market  5d quick     3/8   15d    328d       0

Widow Clove slipped into Crownhill a day ahead of you!
The word is that each week you ride just as you did the last.
Of the 3 who ached in Crownhill:
   3 went to Widow Clove
5 walked in from elsewhere to see you.

=== Week 10 of 12 ===
Town        Purse  Twinge  Throb  Agony  Seats q/g  Now here
Acheford      11d       4      .      .        8/4
Bridgework     5d       4      3      2       10/5
Crownhill     11d       2      .      .       10/5  You, Clove
Dentdale      14d       2      .      .       10/5  Hob
Eyetooth       5d       4      2      1        8/4  Fox
Fangfoss      15d       4      3      .        6/3
Your reputation is 60, which is worth 6d to a customer.
Your town, price and style? (such as "acheford 8 gentle" or "a 8 g")
> d 1 g

Barber       Town        Day     Offer      Teeth  Took  In all  Repute
You          Dentdale    market  1d gentle    5/5    5d     50d      60
Doctor Fox   Fangfoss    market  7d gentle    4/5   28d    404d      18
Widow Clove  Bridgework  market  7d gentle    5/5   35d    444d      60
Hasty Hob    Eyetooth    market  3d quick    7/10   21d    349d       0

Of the 2 who ached in Dentdale:
   2 would have come, but you had no seat left
5 walked in from elsewhere to see you.

=== Week 11 of 12 ===
Town        Purse  Twinge  Throb  Agony  Seats q/g  Now here
Acheford       7d       2      .      .        6/3
Bridgework     3d       1      2      1        8/4  Clove
Crownhill      0d       .      .      .       10/5
Dentdale      14d       2      .      .       10/5  You
Eyetooth       0d       .      .      .       10/5  Hob
Fangfoss      14d       1      1      .        8/4  Fox
Your reputation is 60, which is worth 6d to a customer.
Your town, price and style? (such as "acheford 8 gentle" or "a 8 g")
> e 1 q

Barber       Town        Day     Offer      Teeth  Took  In all  Repute
You          Eyetooth    market  1d quick    2/10    2d     52d      58
Doctor Fox   Acheford    market  3d gentle    3/5    9d    413d      21
Widow Clove  Dentdale    market  8d gentle    2/4   16d    460d      60
Hasty Hob    Bridgework  market  2d quick     3/6    6d    355d       0

Nobody ached in Eyetooth.
2 walked in from elsewhere to see you.

=== Week 12 of 12 ===
Town        Purse  Twinge  Throb  Agony  Seats q/g  Now here
Acheford       0d       .      .      .        8/4  Fox
Bridgework     0d       .      .      .        6/3  Hob
Crownhill      0d       .      .      .        8/4
Dentdale       0d       .      .      .       10/5  Clove
Eyetooth       0d       .      .      .       10/5  You
Fangfoss       0d       .      .      .       10/5
Your reputation is 58, which is worth 5d to a customer.
Your town, price and style? (such as "acheford 8 gentle" or "a 8 g")
> quit

=== The season closes after 11 weeks ===
Barber       Teeth  Repute  Takings
Widow Clove     49      60     460d
Doctor Fox      69      21     413d
Hasty Hob       70       0     355d
You             52      58      52d
Widow Clove wins the season. 0 villagers still ache.
