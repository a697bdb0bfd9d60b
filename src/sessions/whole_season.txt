$ barbers --seed 20
BARBERS ON MARKET DAY (season 20)

Six towns lie on a ring road, and everyone in them has one bad tooth. You have
12 market days and a pair of pliers. The barber who takes the most pence wins.
Against you ride Widow Clove, who is gentle and dear; Hasty Hob, who is neither;
and Doctor Fox, who would very much like to know where you're going next.
Type "help" to learn how villagers choose, or "quit" to close the season.
Add "then" and a town to a plan to post bills there for next week.

=== Week 1 of 12 ===
Town        Purse  Twinge  Throb  Agony  Seats q/g  Now here
Acheford      11d      10      8      2       10/5  You
Bridgework     6d       5      9      1       10/5
Crownhill     16d       .      8      3        8/4  Clove
Dentdale       9d       2      8      3        6/3  Fox
Eyetooth       7d      11      6      3        8/4  Hob
Fangfoss      17d       8      8      4       10/5
Your reputation is 20, which is worth 2d to a customer.
Your town, price and style? (such as "acheford 8 gentle" or "a 8 g")
> f 10 g then a

Barber       Town       Day     Offer       Teeth  Took  In all  Repute
You          Fangfoss   market  10d gentle    2/5   20d     20d      22
Doctor Fox   Crownhill  market  8d quick    10/10   80d     80d      10
Widow Clove  Dentdale   market  11d gentle    4/5   44d     44d      24
Hasty Hob    Fangfoss   market  8d quick    10/10   80d     80d      10

Of the 20 who ached in Fangfoss:
   2 sat in your chair
   7 went to Hasty Hob
   2 held out for a cheaper visitor
   1 couldn't pay your price
   8 thought the ache the lesser evil

=== Week 2 of 12 ===
Town        Purse  Twinge  Throb  Agony  Seats q/g  Now here
Acheford      11d       8      8      3       10/5
Bridgework     6d       7      9      1        8/4
Crownhill     14d       4      2      2        6/3  Fox
Dentdale       9d       5      2      3        8/4  Clove
Eyetooth       7d      10      8      4       10/5
Fangfoss      18d      12      3      .       10/5  You, Hob
Your reputation is 22, which is worth 2d to a customer.
Your bills promise Acheford this week.
Your town, price and style? (such as "acheford 8 gentle" or "a 8 g")
> a 10 g then b

Barber       Town       Day     Offer       Teeth  Took  In all  Repute
Doctor Fox   Acheford   eve     6d quick      7/8   42d    122d       3
You          Acheford   market  10d gentle    4/5   40d     60d      26
Widow Clove  Crownhill  market  9d gentle     5/5   45d     89d      29
Hasty Hob    Eyetooth   market  6d quick    10/10   60d    140d       0

You kept your word to Acheford.
Doctor Fox slipped into Acheford a day ahead of you!
The word is that your bills gave you away.
Of the 19 who ached in Acheford:
   3 sat in your chair
   7 went to Doctor Fox
   3 couldn't pay your price
   6 thought the ache the lesser evil
1 walked in from elsewhere to see you.

=== Week 3 of 12 ===
Town        Purse  Twinge  Throb  Agony  Seats q/g  Now here
Acheford      11d       7      5      .       10/5  You, Fox
Bridgework     6d       8      6      4       10/5
Crownhill     18d       8      .      .        8/4  Clove
Dentdale      10d       7      1      3        6/3
Eyetooth       6d       7      5      3        8/4  Hob
Fangfoss      18d       9      4      3       10/5
Your reputation is 26, which is worth 2d to a customer.
Your bills promise Bridgework this week.
Your town, price and style? (such as "acheford 8 gentle" or "a 8 g")
> b 8 g

Barber       Town        Day     Offer      Teeth  Took  In all  Repute
Doctor Fox   Bridgework  eve     2d quick   10/10   20d    142d       0
You          Bridgework  market  8d gentle    5/5   40d    100d      31
Widow Clove  Bridgework  market  9d gentle    0/5    0d     89d      29
Hasty Hob    Fangfoss    market  5d quick   10/10   50d    190d       0

You kept your word to Bridgework.
Doctor Fox slipped into Bridgework a day ahead of you!
The word is that your bills gave you away.
Of the 18 who ached in Bridgework:
   1 sat in your chair
  10 went to Doctor Fox
   7 couldn't pay your price
4 walked in from elsewhere to see you.

=== Week 4 of 12 ===
Town        Purse  Twinge  Throb  Agony  Seats q/g  Now here
Acheford      11d       5      4      .       10/5
Bridgework     5d       5      3      1       10/5  You, Fox, Clove
Crownhill     16d      10      .      .       10/5
Dentdale      10d       6      2      2        8/4
Eyetooth       6d       6      7      3        6/3
Fangfoss      19d       4      4      1        8/4  Hob
Your reputation is 31, which is worth 3d to a customer.
Your town, price and style? (such as "acheford 8 gentle" or "a 8 g")
> c 11 g then d

Barber       Town       Day     Offer       Teeth  Took  In all  Repute
Doctor Fox   Eyetooth   eve     5d quick      6/6   30d    172d       0
You          Crownhill  market  11d gentle    0/5    0d    100d      31
Widow Clove  Acheford   market  9d gentle     5/5   45d    134d      34
Hasty Hob    Fangfoss   market  5d quick     4/10   20d    210d       0

Doctor Fox hurried to Eyetooth to get there before you, and guessed wrong.
Of the 10 who ached in Crownhill:
   4 couldn't pay your price
   6 thought the ache the lesser evil

=== Week 5 of 12 ===
Town        Purse  Twinge  Throb  Agony  Seats q/g  Now here
Acheford      11d       6      3      .        8/4  Clove
Bridgework     6d       7      5      1       10/5
Crownhill     16d       8      4      .       10/5  You
Dentdale      11d       4      5      1       10/5
Eyetooth       6d       6      5      3        8/4  Fox
Fangfoss      21d       4      2      .        6/3  Hob
Your reputation is 31, which is worth 3d to a customer.
Your bills promise Dentdale this week.
Your town, price and style? (such as "acheford 8 gentle" or "a 8 g")
> f 10 g then a

Barber       Town       Day     Offer       Teeth  Took  In all  Repute
Doctor Fox   Dentdale   eve     2d quick    10/10   20d    192d       0
You          Fangfoss   market  10d gentle    1/3   10d    110d      27
Widow Clove  Acheford   market  9d gentle     4/5   36d    170d      38
Hasty Hob    Crownhill  market  5d quick      6/6   30d    240d       0

You broke your word to Dentdale, and began work with a repute of 26.
Doctor Fox hurried to Dentdale to get there before you, and guessed wrong.
Of the 6 who ached in Fangfoss:
   1 sat in your chair
   1 held out for a cheaper visitor
   4 thought the ache the lesser evil

=== Week 6 of 12 ===
Town        Purse  Twinge  Throb  Agony  Seats q/g  Now here
Acheford      10d       5      3      .       10/5  Clove
Bridgework     6d       7      6      1        8/4
Crownhill     16d       5      5      .        6/3  Hob
Dentdale       9d       4      2      .        8/4  Fox
Eyetooth       7d       5      5      2       10/5
Fangfoss      21d       7      1      .       10/5  You
Your reputation is 27, which is worth 2d to a customer.
Your bills promise Acheford this week, but your word is in doubt.
Your town, price and style? (such as "acheford 8 gentle" or "a 8 g")
> a 10 g then c

Barber       Town       Day     Offer       Teeth  Took  In all  Repute
Doctor Fox   Crownhill  eve     5d quick     8/10   40d    232d       0
You          Acheford   market  10d gentle    0/5    0d    110d      27
Widow Clove  Acheford   market  9d gentle     3/5   27d    197d      41
Hasty Hob    Eyetooth   market  5d quick      8/8   40d    280d       0

You kept your word to Acheford.
Doctor Fox hurried to Crownhill to get there before you, and guessed wrong.
Of the 8 who ached in Acheford:
   3 went to Widow Clove
   2 couldn't pay your price
   3 thought the ache the lesser evil

=== Week 7 of 12 ===
Town        Purse  Twinge  Throb  Agony  Seats q/g  Now here
Acheford      11d       5      1      1       10/5  You, Clove
Bridgework     6d       9      5      4       10/5
Crownhill     19d       3      .      .        8/4  Fox
Dentdale       9d       6      2      .        6/3
Eyetooth       6d       8      .      1        8/4  Hob
Fangfoss      19d       6      3      .       10/5
Your reputation is 27, which is worth 2d to a customer.
Your bills promise Crownhill this week.
Your town, price and style? (such as "acheford 8 gentle" or "a 8 g")
> c 12 g

Barber       Town        Day     Offer       Teeth  Took  In all  Repute
You          Crownhill   market  12d gentle    0/4    0d    110d      27
Doctor Fox   Bridgework  market  5d quick    10/10   50d    282d       0
Widow Clove  Fangfoss    market  10d gentle    5/5   50d    247d      46
Hasty Hob    Bridgework  market  5d quick      0/6    0d    280d       0

You kept your word to Crownhill.
Of the 3 who ached in Crownhill:
   3 thought the ache the lesser evil

=== Week 8 of 12 ===
Town        Purse  Twinge  Throb  Agony  Seats q/g  Now here
Acheford      12d       5      2      1        8/4
Bridgework     6d       9      2      2       10/5  Fox, Hob
Crownhill     14d       7      .      .       10/5  You
Dentdale       9d      12      2      1       10/5
Eyetooth       6d       5      3      1        8/4
Fangfoss      16d       5      2      .        6/3  Clove
Your reputation is 27, which is worth 2d to a customer.
Your town, price and style? (such as "acheford 8 gentle" or "a 8 g")
> d 10 g then e

Barber       Town        Day     Offer       Teeth  Took  In all  Repute
You          Dentdale    market  10d gentle    0/5    0d    110d      27
Doctor Fox   Dentdale    market  5d quick      4/8   20d    302d       0
Widow Clove  Acheford    market  10d gentle    5/5   50d    297d      51
Hasty Hob    Bridgework  market  5d quick     3/10   15d    295d       0

Of the 15 who ached in Dentdale:
   4 went to Doctor Fox
   7 couldn't pay your price
   4 thought the ache the lesser evil

=== Week 9 of 12 ===
Town        Purse  Twinge  Throb  Agony  Seats q/g  Now here
Acheford       9d       4      1      .        6/3  Clove
Bridgework     7d      11      1      2        8/4  Hob
Crownhill     16d       9      2      .       10/5
Dentdale       9d      12      3      .       10/5  You, Fox
Eyetooth       6d       7      3      1       10/5
Fangfoss      14d       7      2      .        8/4
Your reputation is 27, which is worth 2d to a customer.
Your bills promise Eyetooth this week.
Your town, price and style? (such as "acheford 8 gentle" or "a 8 g")
> e 9 g then f

Barber       Town      Day     Offer       Teeth  Took  In all  Repute
Doctor Fox   Eyetooth  eve     2d quick    10/10   20d    322d       0
You          Eyetooth  market  9d gentle     2/5   18d    128d      29
Widow Clove  Fangfoss  market  11d gentle    4/5   44d    341d      55
Hasty Hob    Dentdale  market  5d quick      3/8   15d    310d       0

You kept your word to Eyetooth.
Doctor Fox slipped into Eyetooth a day ahead of you!
The word is that your bills gave you away.
Of the 11 who ached in Eyetooth:
  10 went to Doctor Fox
   1 couldn't pay your price
2 walked in from elsewhere to see you.

=== Week 10 of 12 ===
Town        Purse  Twinge  Throb  Agony  Seats q/g  Now here
Acheford       9d       6      2      .        8/4
Bridgework     7d       9      5      2        6/3
Crownhill     16d      12      2      .        8/4
Dentdale      10d      13      2      .       10/5  Hob
Eyetooth       8d       2      1      .       10/5  You, Fox
Fangfoss      14d       5      1      .       10/5  Clove
Your reputation is 29, which is worth 2d to a customer.
Your bills promise Fangfoss this week.
Your town, price and style? (such as "acheford 8 gentle" or "a 8 g")
> f 12 g

Barber       Town        Day     Offer       Teeth  Took  In all  Repute
Widow Clove  Fangfoss    eve     8d gentle     5/5   40d    381d      60
You          Fangfoss    market  12d gentle    0/5    0d    128d      29
Doctor Fox   Crownhill   market  5d quick      4/8   20d    342d       0
Hasty Hob    Bridgework  market  5d quick      5/8   25d    335d       0

You kept your word to Fangfoss.
Widow Clove slipped into Fangfoss a day ahead of you!
The word is that your bills gave you away.
Of the 6 who ached in Fangfoss:
   5 went to Widow Clove
   1 thought the ache the lesser evil

=== Week 11 of 12 ===
Town        Purse  Twinge  Throb  Agony  Seats q/g  Now here
Acheford       9d       5      3      .       10/5
Bridgework     7d       4      5      2        8/4  Hob
Crownhill     16d       7      3      .        6/3  Fox
Dentdale      10d       7      8      .        8/4
Eyetooth       8d       2      1      .       10/5
Fangfoss      13d       .      1      .       10/5  You, Clove
Your reputation is 29, which is worth 2d to a customer.
Your town, price and style? (such as "acheford 8 gentle" or "a 8 g")
> a 7 q then c

Barber       Town       Day     Offer       Teeth  Took  In all  Repute
Doctor Fox   Acheford   eve     4d quick      6/8   24d    366d       0
You          Acheford   market  7d quick     2/10   14d    142d      27
Widow Clove  Dentdale   market  12d gentle    4/4   48d    429d      60
Hasty Hob    Crownhill  market  4d quick    10/10   40d    375d       0

Doctor Fox slipped into Acheford a day ahead of you!
The word is that each week you ride just as you did the last.
Of the 8 who ached in Acheford:
   6 went to Doctor Fox
   2 thought the ache the lesser evil
2 walked in from elsewhere to see you.

=== Week 12 of 12 ===
Town        Purse  Twinge  Throb  Agony  Seats q/g  Now here
Acheford       8d       .      2      .       10/5  You, Fox
Bridgework     7d       1      5      2       10/5
Crownhill     19d       2      2      .        8/4  Hob
Dentdale      10d       3      6      .        6/3  Clove
Eyetooth       8d       2      1      .        8/4
Fangfoss       0d       .      .      .       10/5
Your reputation is 27, which is worth 2d to a customer.
Your bills promise Crownhill this week.
Your town, price and style? (such as "acheford 8 gentle" or "a 8 g")
> c 7 q then a
There's no market after this one.
Your town, price and style? (such as "acheford 8 gentle" or "a 8 g")
> c 7 q

Barber       Town        Day     Offer       Teeth  Took  In all  Repute
Doctor Fox   Crownhill   eve     2d quick      8/8   16d    382d       0
You          Crownhill   market  7d quick      0/8    0d    142d      27
Widow Clove  Dentdale    market  11d gentle    3/5   33d    462d      60
Hasty Hob    Bridgework  market  5d quick     2/10   10d    385d       0

You kept your word to Crownhill.
Doctor Fox slipped into Crownhill a day ahead of you!
The word is that your bills gave you away.
Of the 4 who ached in Crownhill:
   3 went to Doctor Fox
   1 thought the ache the lesser evil

=== The season closes after 12 weeks ===
Barber       Teeth  Repute  Takings
Widow Clove     47      60     462d
Hasty Hob       71       0     385d
Doctor Fox      93       0     382d
You             16      27     142d
Widow Clove wins the season. 13 villagers still ache.
