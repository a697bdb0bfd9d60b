$ barbers --seed 3
BARBERS ON MARKET DAY (season 3)

Six towns lie on a ring road, and everyone in them has one bad tooth. You have
12 market days and a pair of pliers. The barber who takes the most pence wins.
Against you ride Widow Clove, who is gentle and dear; Hasty Hob, who is neither;
and Doctor Fox, who would very much like to know where you're going next.
Type "help" to learn how villagers choose, or "quit" to close the season.
Add "then" and a town to a plan to post bills there for next week.

=== Week 1 of 12 ===
Town        Purse  Twinge  Throb  Agony  Seats q/g  Now here
Acheford      14d      11      5      3       10/5  You
Bridgework     8d       6      9      3       10/5
Crownhill     19d      10      2      3        8/4  Clove
Dentdale      12d       9      8      2        6/3  Fox
Eyetooth       8d       6      8      .        8/4  Hob
Fangfoss      18d       5      6      4       10/5
Your reputation is 20, which is worth 2d to a customer.
Your town, price and style? (such as "acheford 8 gentle" or "a 8 g")
> xxxxxxxxxxxxxxxxxxxxxxxxxxxxxxxxxxxxxxxxxxxx
"xxxxxxxxxxxxxxxxxxxxxxxxxxxxxxxxxxxxxxxxxxxx" isn't a town, a price or a style.
Your town, price and style? (such as "acheford 8 gentle" or "a 8 g")
> xxxxxxxxxxxxxxxxxxxxxxxxxxxxxxxxxxxxxxxxxxxxx
"xxxxxxxxxxxxxxxxxxxxxxxxxxxxxxxxxxxxxxxxxxx…" isn't a town, a price or a style.
Your town, price and style? (such as "acheford 8 gentle" or "a 8 g")
> b 9223372036854775807 g tonic

Barber       Town        Day     Offer               Teeth  Took  In all  Repute
You          Bridgework  market  922337203…d gentle    0/4    0d      0d      20
Doctor Fox   Dentdale    market  8d quick             9/10   72d     72d      11
Widow Clove  Bridgework  market  11d gentle            4/5   44d     44d      24
Hasty Hob    Fangfoss    market  7d quick            10/10   70d     70d      10

Of the 18 who ached in Bridgework:
   1 went to Widow Clove
  17 couldn't pay your price
You sold no tonic.

=== Week 2 of 12 ===
Town        Purse  Twinge  Throb  Agony  Seats q/g  Now here
Acheford      14d      10      4      2       10/5
Bridgework     8d       7      5      6       10/5  You, Clove
Crownhill     18d      10      6      .       10/5
Dentdale      11d      10      6      2        8/4  Fox
Eyetooth       8d       6      8      2        6/3
Fangfoss      18d       8      2      .        8/4  Hob
Your reputation is 20, which is worth 2d to a customer.
Your town, price and style? (such as "acheford 8 gentle" or "a 8 g")
> quit

=== The season closes after 1 week ===
Barber       Teeth  Repute  Takings
Doctor Fox       9      11      72d
Hasty Hob       10      10      70d
Widow Clove      4      24      44d
You              0      20       0d
Doctor Fox wins the season. 94 villagers still ache.
