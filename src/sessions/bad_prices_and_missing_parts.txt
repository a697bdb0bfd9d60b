$ barbers --seed 5
BARBERS ON MARKET DAY (season 5)

Six towns lie on a ring road, and everyone in them has one bad tooth. You have
12 market days and a pair of pliers. The barber who takes the most pence wins.
Against you ride Widow Clove, who is gentle and dear; Hasty Hob, who is neither;
and Doctor Fox, who would very much like to know where you're going next.
Type "help" to learn how villagers choose, or "quit" to close the season.
Add "then" and a town to a plan to post bills there for next week.

=== Week 1 of 12 ===
Town        Purse  Twinge  Throb  Agony  Seats q/g  Now here
Acheford      10d       9      9      2       10/5  You
Bridgework     6d       4      8      2       10/5
Crownhill     16d       8      5      1        8/4  Clove
Dentdale      11d       8      6      3        6/3  Fox
Eyetooth       8d       9      3      6        8/4  Hob
Fangfoss      16d       8      7      3       10/5
Your reputation is 20, which is worth 2d to a customer.
Your town, price and style? (such as "acheford 8 gentle" or "a 8 g")
> c g
Your plan needs a price.
Your town, price and style? (such as "acheford 8 gentle" or "a 8 g")
> c 9
Will you work quickly or gently?
Your town, price and style? (such as "acheford 8 gentle" or "a 8 g")
> c 9 g q
Your plan has room for only one style.
Your town, price and style? (such as "acheford 8 gentle" or "a 8 g")
> c 2.5 g
A price is a whole number of pence, such as 8 or 8d.
Your town, price and style? (such as "acheford 8 gentle" or "a 8 g")
> c -1 g
A price is a whole number of pence, such as 8 or 8d.
Your town, price and style? (such as "acheford 8 gentle" or "a 8 g")
> c 9dd g
A price is a whole number of pence, such as 8 or 8d.
Your town, price and style? (such as "acheford 8 gentle" or "a 8 g")
> c 9223372036854775808 g
A price is a whole number of pence, such as 8 or 8d.
Your town, price and style? (such as "acheford 8 gentle" or "a 8 g")
> -3 d g
A price is a whole number of pence, such as 8 or 8d.
Your town, price and style? (such as "acheford 8 gentle" or "a 8 g")
> c 9 quit
"quit" isn't a town, a price or a style.
Your town, price and style? (such as "acheford 8 gentle" or "a 8 g")
> c 9 g

Barber       Town       Day     Offer       Teeth  Took  In all  Repute
You          Crownhill  market  9d gentle     4/4   36d     36d      24
Doctor Fox   Dentdale   market  8d quick     8/10   64d     64d      12
Widow Clove  Crownhill  market  11d gentle    1/5   11d     11d      21
Hasty Hob    Fangfoss   market  8d quick     9/10   72d     72d      11

Of the 14 who ached in Crownhill:
   4 sat in your chair
   1 went to Widow Clove
   1 would have come, but you had no seat left
   8 thought the ache the lesser evil

=== Week 2 of 12 ===
Town        Purse  Twinge  Throb  Agony  Seats q/g  Now here
Acheford      10d      10      6      3        8/4
Bridgework     6d       3      7      5       10/5
Crownhill     17d       4      4      1       10/5  You, Clove
Dentdale       9d       7      6      2       10/5  Fox
Eyetooth       7d       8      5      5        8/4
Fangfoss      15d       8      5      1        6/3  Hob
Your reputation is 24, which is worth 2d to a customer.
Your town, price and style? (such as "acheford 8 gentle" or "a 8 g")
> quit

=== The season closes after 1 week ===
Barber       Teeth  Repute  Takings
Hasty Hob        9      11      72d
Doctor Fox       8      12      64d
You              4      24      36d
Widow Clove      1      21      11d
Hasty Hob wins the season. 90 villagers still ache.
