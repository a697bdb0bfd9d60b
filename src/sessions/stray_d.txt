$ barbers --seed 3
BARBERS ON MARKET DAY (season 3)

Six towns lie on a ring road, and everyone in them has one bad tooth. You have
12 market days and a pair of pliers. The barber who takes the most pence wins.
Against you ride Widow Clove, who is gentle and dear; Hasty Hob, who is neither;
and Doctor Fox, who would very much like to know where you're going next.
Type "help" to learn how villagers choose, or "quit" to close the season.
Add "then" and a town to a plan to post bills there for next week.

=== Week 1 of 12 ===
Town        Purse  Twinge  Throb  Agony  Seats q/g  Now here
Acheford      14d      11      5      3       10/5  You
Bridgework     8d       6      9      3       10/5
Crownhill     19d      10      2      3        8/4  Clove
Dentdale      12d       9      8      2        6/3  Fox
Eyetooth       8d       6      8      .        8/4  Hob
Fangfoss      18d       5      6      4       10/5
Your reputation is 20, which is worth 2d to a customer.
Your town, price and style? (such as "acheford 8 gentle" or "a 8 g")
> 8 d gentle
Did you mean Dentdale? Type "dent" for the town, or join the d to the price.
Your town, price and style? (such as "acheford 8 gentle" or "a 8 g")
> f 8 d g
Did you mean Dentdale? Type "dent" for the town, or join the d to the price.
Your town, price and style? (such as "acheford 8 gentle" or "a 8 g")
> 8, D, gentle
Did you mean Dentdale? Type "dent" for the town, or join the d to the price.
Your town, price and style? (such as "acheford 8 gentle" or "a 8 g")
> g 8 d
Did you mean Dentdale? Type "dent" for the town, or join the d to the price.
Your town, price and style? (such as "acheford 8 gentle" or "a 8 g")
> f 8d gentle

Barber       Town        Day     Offer       Teeth  Took  In all  Repute
You          Fangfoss    market  8d gentle     5/5   40d     40d      25
Doctor Fox   Dentdale    market  8d quick     9/10   72d     72d      11
Widow Clove  Bridgework  market  11d gentle    2/5   22d     22d      22
Hasty Hob    Fangfoss    market  7d quick    10/10   70d     70d      10

Of the 15 who ached in Fangfoss:
   1 sat in your chair
   9 went to Hasty Hob
   1 would have come, but you had no seat left
   4 held out for a cheaper visitor
4 walked in from elsewhere to see you.

=== Week 2 of 12 ===
Town        Purse  Twinge  Throb  Agony  Seats q/g  Now here
Acheford      14d      10      4      2       10/5
Bridgework     8d       7      5      6        8/4  Clove
Crownhill     18d      10      6      .        6/3
Dentdale      11d      10      6      2        8/4  Fox
Eyetooth       8d       6      8      1       10/5
Fangfoss      18d       8      .      .       10/5  You, Hob
Your reputation is 25, which is worth 2d to a customer.
Your town, price and style? (such as "acheford 8 gentle" or "a 8 g")
> quit

=== The season closes after 1 week ===
Barber       Teeth  Repute  Takings
Doctor Fox       9      11      72d
Hasty Hob       10      10      70d
You              5      25      40d
Widow Clove      2      22      22d
Doctor Fox wins the season. 91 villagers still ache.
