$ barbers --seed 27
BARBERS ON MARKET DAY (season 27)

Six towns lie on a ring road, and everyone in them has one bad tooth. You have
12 market days and a pair of pliers. The barber who takes the most pence wins.
Against you ride Widow Clove, who is gentle and dear; Hasty Hob, who is neither;
and Doctor Fox, who would very much like to know where you're going next.
Type "help" to learn how villagers choose, or "quit" to close the season.
Add "then" and a town to a plan to post bills there for next week.

=== Week 1 of 12 ===
Town        Purse  Twinge  Throb  Agony  Seats q/g  Now here
Acheford      11d       8      8      3       10/5  You
Bridgework     7d       9      7      5       10/5
Crownhill     17d       7     12      2        8/4  Clove
Dentdale      10d       6      4      4        6/3  Fox
Eyetooth       7d       3     10      2        8/4  Hob
Fangfoss      17d       8      8      2       10/5
Your reputation is 20, which is worth 2d to a customer.
Your town, price and style? (such as "acheford 8 gentle" or "a 8 g")
> e 9 g

Barber       Town       Day     Offer       Teeth  Took  In all  Repute
You          Eyetooth   market  9d gentle     4/4   36d     36d      24
Doctor Fox   Crownhill  market  8d quick    10/10   80d     80d      10
Widow Clove  Crownhill  market  12d gentle    5/5   60d     60d      25
Hasty Hob    Fangfoss   market  8d quick    10/10   80d     80d      10

Of the 15 who ached in Eyetooth:
   1 went to Hasty Hob
   4 would have come, but you had no seat left
   9 couldn't pay your price
   1 thought the ache the lesser evil
4 walked in from elsewhere to see you.

=== Week 2 of 12 ===
Town        Purse  Twinge  Throb  Agony  Seats q/g  Now here
Acheford      12d      10      6      5        8/4
Bridgework     6d      10      9      4        6/3
Crownhill     16d      11      .      3        8/4  Fox, Clove
Dentdale      11d       3      3      4       10/5
Eyetooth       7d       6      7      4       10/5  You
Fangfoss      16d      10      3      1       10/5  Hob
Your reputation is 24, which is worth 2d to a customer.
Your town, price and style? (such as "acheford 8 gentle" or "a 8 g")
> e 9 g

Barber       Town        Day     Offer       Teeth  Took  In all  Repute
You          Eyetooth    market  9d gentle     5/5   45d     81d      29
Doctor Fox   Bridgework  market  7d quick     8/10   56d    136d       2
Widow Clove  Bridgework  market  11d gentle    4/5   44d    104d      29
Hasty Hob    Acheford    market  6d quick    10/10   60d    140d       0

Of the 17 who ached in Eyetooth:
   1 sat in your chair
   1 went to Hasty Hob
   3 would have come, but you had no seat left
  11 couldn't pay your price
   1 thought the ache the lesser evil
4 walked in from elsewhere to see you.

=== Week 3 of 12 ===
Town        Purse  Twinge  Throb  Agony  Seats q/g  Now here
Acheford      10d       7      3      3        8/4  Hob
Bridgework     6d      10      5      5        6/3  Fox, Clove
Crownhill     15d       8      3      .        8/4
Dentdale      10d       8      2      2       10/5
Eyetooth       7d       6      5      5       10/5  You
Fangfoss      15d       8      5      .       10/5
Your reputation is 29, which is worth 2d to a customer.
Your town, price and style? (such as "acheford 8 gentle" or "a 8 g")
> e 9 g

Barber       Town      Day     Offer      Teeth  Took  In all  Repute
You          Eyetooth  market  9d gentle    5/5   45d    126d      34
Doctor Fox   Acheford  market  5d quick   10/10   50d    186d       0
Widow Clove  Acheford  market  9d gentle    2/5   18d    122d      31
Hasty Hob    Fangfoss  market  5d quick   10/10   50d    190d       0

Of the 16 who ached in Eyetooth:
   3 sat in your chair
   3 went to Hasty Hob
   8 couldn't pay your price
   2 thought the ache the lesser evil
2 walked in from elsewhere to see you.

=== Week 4 of 12 ===
Town        Purse  Twinge  Throb  Agony  Seats q/g  Now here
Acheford      11d       6      2      1        8/4  Fox, Clove
Bridgework     6d       8      7      1        6/3
Crownhill     15d       8      7      .        8/4
Dentdale      10d       5      4      2       10/5
Eyetooth       6d       5      3      3       10/5  You
Fangfoss      14d       8      .      .       10/5  Hob
Your reputation is 34, which is worth 3d to a customer.
Your town, price and style? (such as "acheford 8 gentle" or "a 8 g")
> c 9 g

Barber       Town        Day     Offer       Teeth  Took  In all  Repute
Doctor Fox   Eyetooth    eve     3d quick      8/8   24d    210d       0
You          Crownhill   market  9d gentle     4/4   36d    162d      38
Widow Clove  Crownhill   market  12d gentle    3/4   36d    158d      34
Hasty Hob    Bridgework  market  5d quick      5/8   25d    215d       0

Doctor Fox hurried to Eyetooth to get there before you, and guessed wrong.
Of the 15 who ached in Crownhill:
   4 sat in your chair
   3 went to Widow Clove
   7 would have come, but you had no seat left
   1 held out for a cheaper visitor

=== Week 5 of 12 ===
Town        Purse  Twinge  Throb  Agony  Seats q/g  Now here
Acheford      11d       4      5      .        8/4
Bridgework     5d       3      7      2       10/5  Hob
Crownhill     17d       5      6      .       10/5  You, Clove
Dentdale      10d       6      3      2       10/5
Eyetooth       6d       3      3      .        8/4  Fox
Fangfoss      14d       6      3      .        6/3
Your reputation is 38, which is worth 3d to a customer.
Your town, price and style? (such as "acheford 8 gentle" or "a 8 g")
> a 9 g

Barber       Town       Day     Offer       Teeth  Took  In all  Repute
You          Acheford   market  9d gentle     4/4   36d    198d      42
Doctor Fox   Dentdale   market  5d quick    10/10   50d    260d       0
Widow Clove  Crownhill  market  10d gentle    5/5   50d    208d      39
Hasty Hob    Acheford   market  5d quick     3/10   15d    230d       0

Of the 9 who ached in Acheford:
   3 sat in your chair
   3 went to Hasty Hob
   2 held out for a cheaper visitor
   1 couldn't pay your price
1 walked in from elsewhere to see you.

=== Week 6 of 12 ===
Town        Purse  Twinge  Throb  Agony  Seats q/g  Now here
Acheford       8d       4      1      .       10/5  You, Hob
Bridgework     5d       6      7      3       10/5
Crownhill     18d       6      1      .        8/4  Clove
Dentdale      10d       6      1      1        6/3  Fox
Eyetooth       6d       6      1      1        8/4
Fangfoss      17d       9      4      .       10/5
Your reputation is 42, which is worth 4d to a customer.
Your town, price and style? (such as "acheford 8 gentle" or "a 8 g")
> e 9 g

Barber       Town        Day     Offer      Teeth  Took  In all  Repute
Doctor Fox   Eyetooth    eve     5d gentle    5/5   25d    285d       5
You          Eyetooth    market  9d gentle    3/4   27d    225d      45
Widow Clove  Crownhill   market  9d gentle    5/5   45d    253d      44
Hasty Hob    Bridgework  market  4d quick    4/10   16d    246d       0

Doctor Fox slipped into Eyetooth a day ahead of you!
The word is that each week you ride just as you did the last.
Of the 8 who ached in Eyetooth:
   5 went to Doctor Fox
   1 went to Hasty Hob
   2 couldn't pay your price
3 walked in from elsewhere to see you.

=== Week 7 of 12 ===
Town        Purse  Twinge  Throb  Agony  Seats q/g  Now here
Acheford       9d       5      2      .        8/4
Bridgework     4d       6      4      5        6/3  Hob
Crownhill     21d       3      .      .        8/4  Clove
Dentdale      10d       9      1      .       10/5
Eyetooth       7d       6      .      .       10/5  You, Fox
Fangfoss      18d       6      4      .       10/5
Your reputation is 45, which is worth 4d to a customer.
Your town, price and style? (such as "acheford 8 gentle" or "a 8 g")
> e 9 g

Barber       Town      Day     Offer      Teeth  Took  In all  Repute
You          Eyetooth  market  9d gentle    1/5    9d    234d      46
Doctor Fox   Fangfoss  market  5d quick    7/10   35d    320d       0
Widow Clove  Dentdale  market  9d gentle    5/5   45d    298d      49
Hasty Hob    Acheford  market  5d quick    3/10   15d    261d       0

Of the 6 who ached in Eyetooth:
   1 sat in your chair
   1 held out for a cheaper visitor
   4 couldn't pay your price

=== Week 8 of 12 ===
Town        Purse  Twinge  Throb  Agony  Seats q/g  Now here
Acheford       9d       6      1      .        8/4  Hob
Bridgework     5d       7      2      7        6/3
Crownhill     18d       2      2      .        8/4
Dentdale      11d      11      .      .       10/5  Clove
Eyetooth       6d       8      .      .       10/5  You
Fangfoss      23d       4      .      .       10/5  Fox
Your reputation is 46, which is worth 4d to a customer.
Your town, price and style? (such as "acheford 8 gentle" or "a 8 g")
> c 9 g

Barber       Town        Day     Offer       Teeth  Took  In all  Repute
You          Crownhill   market  9d gentle     3/4   27d    261d      49
Doctor Fox   Bridgework  market  5d quick      0/8    0d    320d       0
Widow Clove  Dentdale    market  10d gentle    3/5   30d    328d      52
Hasty Hob    Bridgework  market  4d quick     2/10    8d    269d       0

Of the 4 who ached in Crownhill:
   2 sat in your chair
   1 held out for a cheaper visitor
   1 couldn't pay your price
1 walked in from elsewhere to see you.

=== Week 9 of 12 ===
Town        Purse  Twinge  Throb  Agony  Seats q/g  Now here
Acheford      10d       8      2      .        8/4
Bridgework     4d       4      4      7       10/5  Fox, Hob
Crownhill     18d       5      1      .       10/5  You
Dentdale      10d       7      4      .       10/5  Clove
Eyetooth       7d      10      2      .        8/4
Fangfoss      22d       2      3      .        6/3
Your reputation is 49, which is worth 4d to a customer.
Your town, price and style? (such as "acheford 8 gentle" or "a 8 g")
> a 9 g

Barber       Town       Day     Offer       Teeth  Took  In all  Repute
Doctor Fox   Acheford   eve     2d quick    10/10   20d    340d       0
You          Acheford   market  9d gentle     4/4   36d    297d      53
Widow Clove  Crownhill  market  11d gentle    5/5   55d    383d      57
Hasty Hob    Dentdale   market  5d quick      8/8   40d    309d       0

Doctor Fox slipped into Acheford a day ahead of you!
The word is that you always take the same road.
Of the 10 who ached in Acheford:
   2 sat in your chair
   6 went to Doctor Fox
   2 couldn't pay your price
2 walked in from elsewhere to see you.

=== Week 10 of 12 ===
Town        Purse  Twinge  Throb  Agony  Seats q/g  Now here
Acheford       5d       3      .      .       10/5  You, Fox
Bridgework     5d       5      5      3       10/5
Crownhill     17d       3      .      .        8/4  Clove
Dentdale      13d       6      .      .        6/3  Hob
Eyetooth       7d      11      4      .        8/4
Fangfoss      19d       6      1      .       10/5
Your reputation is 53, which is worth 5d to a customer.
Your town, price and style? (such as "acheford 8 gentle" or "a 8 g")
> e 9 g

Barber       Town        Day     Offer      Teeth  Took  In all  Repute
Doctor Fox   Eyetooth    eve     3d quick     8/8   24d    364d       0
You          Eyetooth    market  9d gentle    3/4   27d    324d      56
Widow Clove  Dentdale    market  9d gentle    5/5   45d    428d      60
Hasty Hob    Bridgework  market  3d quick     8/8   24d    333d       0

Doctor Fox slipped into Eyetooth a day ahead of you!
The word is that you always take the same road.
Of the 15 who ached in Eyetooth:
   2 sat in your chair
   8 went to Doctor Fox
   5 couldn't pay your price
1 walked in from elsewhere to see you.

=== Week 11 of 12 ===
Town        Purse  Twinge  Throb  Agony  Seats q/g  Now here
Acheford       5d       1      2      .        8/4
Bridgework     5d       .      3      2        6/3  Hob
Crownhill     17d       2      1      .        8/4
Dentdale       7d       1      .      .       10/5  Clove
Eyetooth       6d       3      2      .       10/5  You, Fox
Fangfoss      18d       5      1      .       10/5
Your reputation is 56, which is worth 5d to a customer.
Your town, price and style? (such as "acheford 8 gentle" or "a 8 g")
> e 9 g

Barber       Town        Day     Offer       Teeth  Took  In all  Repute
Doctor Fox   Crownhill   eve     5d gentle     3/4   15d    379d       3
You          Eyetooth    market  9d gentle     1/5    9d    333d      57
Widow Clove  Fangfoss    market  11d gentle    4/4   44d    472d      60
Hasty Hob    Bridgework  market  4d quick     4/10   16d    349d       0

Doctor Fox hurried to Crownhill to get there before you, and guessed wrong.
Of the 5 who ached in Eyetooth:
   5 couldn't pay your price
1 walked in from elsewhere to see you.

=== Week 12 of 12 ===
Town        Purse  Twinge  Throb  Agony  Seats q/g  Now here
Acheford       5d       1      1      .        8/4
Bridgework     3d       .      .      2        6/3  Hob
Crownhill      0d       .      .      .        8/4  Fox
Dentdale       7d       .      1      .       10/5
Eyetooth       6d       2      3      .       10/5  You
Fangfoss       9d       1      .      .       10/5  Clove
Your reputation is 57, which is worth 5d to a customer.
Your town, price and style? (such as "acheford 8 gentle" or "a 8 g")
> c 4 q then a tonic
Did you mean Acheford? Type "ach" for the town, or just "tonic" for the tonic.
Your town, price and style? (such as "acheford 8 gentle" or "a 8 g")
> c 4 q then ach tonic
There's no market after this one.
Your town, price and style? (such as "acheford 8 gentle" or "a 8 g")
> c 4 q tonic

Barber       Town       Day     Offer      Teeth  Took  In all  Repute
You          Crownhill  market  4d quick     1/6    7d    340d      56
Doctor Fox   Eyetooth   market  5d gentle    0/4    0d    379d       3
Widow Clove  Eyetooth   market  4d gentle    5/5   20d    492d      60
Hasty Hob    Eyetooth   market  4d quick     1/6    4d    353d       0

Nobody ached in Crownhill.
1 walked in from elsewhere to see you.
You sold 1 bottle of tonic for 3d.

=== The season closes after 12 weeks ===
Barber       Teeth  Repute  Takings
Widow Clove     51      60     492d
Doctor Fox      79       3     379d
Hasty Hob       68       0     353d
You             38      56     340d
Widow Clove wins the season. 4 villagers still ache.
