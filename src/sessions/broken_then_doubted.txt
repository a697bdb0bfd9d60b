$ barbers --seed 3
BARBERS ON MARKET DAY (season 3)

Six towns lie on a ring road, and everyone in them has one bad tooth. You have
12 market days and a pair of pliers. The barber who takes the most pence wins.
Against you ride Widow Clove, who is gentle and dear; Hasty Hob, who is neither;
and Doctor Fox, who would very much like to know where you're going next.
Type "help" to learn how villagers choose, or "quit" to close the season.
Add "then" and a town to a plan to post bills there for next week.

=== Week 1 of 12 ===
Town        Purse  Twinge  Throb  Agony  Seats q/g  Now here
Acheford      14d      11      5      3       10/5  You
Bridgework     8d       6      9      3       10/5
Crownhill     19d      10      2      3        8/4  Clove
Dentdale      12d       9      8      2        6/3  Fox
Eyetooth       8d       6      8      .        8/4  Hob
Fangfoss      18d       5      6      4       10/5
Your reputation is 20, which is worth 2d to a customer.
Your town, price and style? (such as "acheford 8 gentle" or "a 8 g")
> f 10 g then c

Barber       Town        Day     Offer       Teeth  Took  In all  Repute
You          Fangfoss    market  10d gentle    5/5   50d     50d      25
Doctor Fox   Dentdale    market  8d quick     8/10   64d     64d      12
Widow Clove  Bridgework  market  11d gentle    2/5   22d     22d      22
Hasty Hob    Fangfoss    market  7d quick    10/10   70d     70d      10

Of the 15 who ached in Fangfoss:
   4 sat in your chair
   6 went to Hasty Hob
   5 thought the ache the lesser evil
1 walked in from elsewhere to see you.

=== Week 2 of 12 ===
Town        Purse  Twinge  Throb  Agony  Seats q/g  Now here
Acheford      14d      10      4      2       10/5
Bridgework     8d       7      5      6        8/4  Clove
Crownhill     18d      10      6      .        6/3
Dentdale      11d      10      6      2        8/4  Fox
Eyetooth       8d       6      8      2       10/5
Fangfoss      18d       8      .      .       10/5  You, Hob
Your reputation is 25, which is worth 2d to a customer.
Your bills promise Crownhill this week.
Your town, price and style? (such as "acheford 8 gentle" or "a 8 g")
> a 10 g then b

Barber       Town       Day     Offer       Teeth  Took  In all  Repute
Widow Clove  Crownhill  eve     10d gentle    4/5   40d     62d      26
You          Acheford   market  10d gentle    3/5   30d     80d      23
Doctor Fox   Crownhill  market  6d quick    10/10   60d    124d       2
Hasty Hob    Acheford   market  6d quick    10/10   60d    130d       0

You broke your word to Crownhill, and began work with a repute of 20.
Widow Clove hurried to Crownhill to get there before you, and guessed wrong.
Of the 16 who ached in Acheford:
   1 sat in your chair
   8 went to Hasty Hob
   7 thought the ache the lesser evil
2 walked in from elsewhere to see you.

=== Week 3 of 12 ===
Town        Purse  Twinge  Throb  Agony  Seats q/g  Now here
Acheford      13d       8      1      .       10/5  You, Hob
Bridgework     7d       7      5      1       10/5
Crownhill     17d       8      4      1        8/4  Fox, Clove
Dentdale      10d       9     10      1        6/3
Eyetooth       7d       7      8      2        8/4
Fangfoss      17d       7      4      .       10/5
Your reputation is 23, which is worth 2d to a customer.
Your bills promise Bridgework this week, but your word is in doubt.
Your town, price and style? (such as "acheford 8 gentle" or "a 8 g")
> look

=== Week 3 of 12 ===
Town        Purse  Twinge  Throb  Agony  Seats q/g  Now here
Acheford      13d       8      1      .       10/5  You, Hob
Bridgework     7d       7      5      1       10/5
Crownhill     17d       8      4      1        8/4  Fox, Clove
Dentdale      10d       9     10      1        6/3
Eyetooth       7d       7      8      2        8/4
Fangfoss      17d       7      4      .       10/5
Your reputation is 23, which is worth 2d to a customer.
Your bills promise Bridgework this week, but your word is in doubt.
Your town, price and style? (such as "acheford 8 gentle" or "a 8 g")
> b 7 g then c

Barber       Town        Day     Offer      Teeth  Took  In all  Repute
You          Bridgework  market  7d gentle    5/5   35d    115d      28
Doctor Fox   Dentdale    market  6d quick    6/10   36d    160d       0
Widow Clove  Crownhill   market  9d gentle    5/5   45d    107d      31
Hasty Hob    Eyetooth    market  5d quick     8/8   40d    170d       0

You kept your word to Bridgework.
Of the 13 who ached in Bridgework:
   4 sat in your chair
   4 would have come, but you had no seat left
   1 held out for a cheaper visitor
   4 couldn't pay your price
1 walked in from elsewhere to see you.

=== Week 4 of 12 ===
Town        Purse  Twinge  Throb  Agony  Seats q/g  Now here
Acheford      12d       5      6      .       10/5
Bridgework     6d      10      4      1       10/5  You
Crownhill     16d      12      5      .       10/5  Clove
Dentdale      10d       9      1      1        8/4  Fox
Eyetooth       6d       7      2      2        6/3  Hob
Fangfoss      17d      10      5      .        8/4
Your reputation is 28, which is worth 2d to a customer.
Your bills promise Crownhill this week.
Your town, price and style? (such as "acheford 8 gentle" or "a 8 g")
> c 11 g

Barber       Town       Day     Offer       Teeth  Took  In all  Repute
Widow Clove  Crownhill  eve     10d gentle    5/5   50d    157d      36
You          Crownhill  market  11d gentle    0/5    0d    115d      28
Doctor Fox   Fangfoss   market  5d quick      8/8   40d    200d       0
Hasty Hob    Acheford   market  5d quick      8/8   40d    210d       0

You kept your word to Crownhill.
Widow Clove slipped into Crownhill a day ahead of you!
The word is that your bills gave you away.
Of the 17 who ached in Crownhill:
   5 went to Widow Clove
   2 couldn't pay your price
  10 thought the ache the lesser evil

=== Week 5 of 12 ===
Town        Purse  Twinge  Throb  Agony  Seats q/g  Now here
Acheford      10d       7      .      .        8/4  Hob
Bridgework     6d      10      4      .       10/5
Crownhill     16d       9      4      .       10/5  You, Clove
Dentdale      10d       4      6      1       10/5
Eyetooth       6d       7      3      2        8/4
Fangfoss      16d       8      4      .        6/3  Fox
Your reputation is 28, which is worth 2d to a customer.
Your town, price and style? (such as "acheford 8 gentle" or "a 8 g")
> quit

=== The season closes after 4 weeks ===
Barber       Teeth  Repute  Takings
Hasty Hob       36       0     210d
Doctor Fox      32       0     200d
Widow Clove     16      36     157d
You             13      28     115d
Hasty Hob wins the season. 69 villagers still ache.
