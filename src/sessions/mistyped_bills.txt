$ barbers --seed 3
BARBERS ON MARKET DAY (season 3)

Six towns lie on a ring road, and everyone in them has one bad tooth. You have
12 market days and a pair of pliers. The barber who takes the most pence wins.
Against you ride Widow Clove, who is gentle and dear; Hasty Hob, who is neither;
and Doctor Fox, who would very much like to know where you're going next.
Type "help" to learn how villagers choose, or "quit" to close the season.
Add "then" and a town to a plan to post bills there for next week.

=== Week 1 of 12 ===
Town        Purse  Twinge  Throb  Agony  Seats q/g  Now here
Acheford      14d      11      5      3       10/5  You
Bridgework     8d       6      9      3       10/5
Crownhill     19d      10      2      3        8/4  Clove
Dentdale      12d       9      8      2        6/3  Fox
Eyetooth       8d       6      8      .        8/4  Hob
Fangfoss      18d       5      6      4       10/5
Your reputation is 20, which is worth 2d to a customer.
Your town, price and style? (such as "acheford 8 gentle" or "a 8 g")
> then c
Your plan needs a town.
Your town, price and style? (such as "acheford 8 gentle" or "a 8 g")
> f 10 g then
Name next week's town after "then".
Your town, price and style? (such as "acheford 8 gentle" or "a 8 g")
> f then 10 g
Name next week's town after "then".
Your town, price and style? (such as "acheford 8 gentle" or "a 8 g")
> f 10 g then c then d
Your plan has room for only one bill.
Your town, price and style? (such as "acheford 8 gentle" or "a 8 g")
> f 10 g the c
"the" isn't a town, a price or a style.
Your town, price and style? (such as "acheford 8 gentle" or "a 8 g")
> Then Crown, 10d gently Fangfoss

Barber       Town        Day     Offer       Teeth  Took  In all  Repute
You          Fangfoss    market  10d gentle    5/5   50d     50d      25
Doctor Fox   Dentdale    market  8d quick     8/10   64d     64d      12
Widow Clove  Bridgework  market  11d gentle    2/5   22d     22d      22
Hasty Hob    Fangfoss    market  7d quick    10/10   70d     70d      10

Of the 15 who ached in Fangfoss:
   4 sat in your chair
   6 went to Hasty Hob
   5 thought the ache the lesser evil
1 walked in from elsewhere to see you.

=== Week 2 of 12 ===
Town        Purse  Twinge  Throb  Agony  Seats q/g  Now here
Acheford      14d      10      4      2       10/5
Bridgework     8d       7      5      6        8/4  Clove
Crownhill     18d      10      6      .        6/3
Dentdale      11d      10      6      2        8/4  Fox
Eyetooth       8d       6      8      2       10/5
Fangfoss      18d       8      .      .       10/5  You, Hob
Your reputation is 25, which is worth 2d to a customer.
Your bills promise Crownhill this week.
Your town, price and style? (such as "acheford 8 gentle" or "a 8 g")
> look

=== Week 2 of 12 ===
Town        Purse  Twinge  Throb  Agony  Seats q/g  Now here
Acheford      14d      10      4      2       10/5
Bridgework     8d       7      5      6        8/4  Clove
Crownhill     18d      10      6      .        6/3
Dentdale      11d      10      6      2        8/4  Fox
Eyetooth       8d       6      8      2       10/5
Fangfoss      18d       8      .      .       10/5  You, Hob
Your reputation is 25, which is worth 2d to a customer.
Your bills promise Crownhill this week.
Your town, price and style? (such as "acheford 8 gentle" or "a 8 g")
> quit

=== The season closes after 1 week ===
Barber       Teeth  Repute  Takings
Hasty Hob       10      10      70d
Doctor Fox       8      12      64d
You              5      25      50d
Widow Clove      2      22      22d
Hasty Hob wins the season. 92 villagers still ache.
