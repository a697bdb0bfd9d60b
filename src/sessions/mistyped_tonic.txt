$ barbers --seed 7
BARBERS ON MARKET DAY (season 7)

Six towns lie on a ring road, and everyone in them has one bad tooth. You have
12 market days and a pair of pliers. The barber who takes the most pence wins.
Against you ride Widow Clove, who is gentle and dear; Hasty Hob, who is neither;
and Doctor Fox, who would very much like to know where you're going next.
Type "help" to learn how villagers choose, or "quit" to close the season.
Add "then" and a town to a plan to post bills there for next week.

=== Week 1 of 12 ===
Town        Purse  Twinge  Throb  Agony  Seats q/g  Now here
Acheford      11d       5     11      4       10/5  You
Bridgework     7d      10      7      2       10/5
Crownhill     16d      12      7      2        8/4  Clove
Dentdale      11d       9     13      3        6/3  Fox
Eyetooth       7d       7      7      4        8/4  Hob
Fangfoss      17d       6      9      2       10/5
Your reputation is 20, which is worth 2d to a customer.
Your town, price and style? (such as "acheford 8 gentle" or "a 8 g")
> tonic
Your plan needs a town.
Your town, price and style? (such as "acheford 8 gentle" or "a 8 g")
> f 10 g ton
"ton" isn't a town, a price or a style.
Your town, price and style? (such as "acheford 8 gentle" or "a 8 g")
> f 10 g tonic tonic
Your plan has room for only one tonic.
Your town, price and style? (such as "acheford 8 gentle" or "a 8 g")
> f 10 g then tonic c
Name next week's town after "then".
Your town, price and style? (such as "acheford 8 gentle" or "a 8 g")
> TONIC, Fangfoss 8d quickly

Barber       Town       Day     Offer       Teeth  Took  In all  Repute
You          Fangfoss   market  8d quick      8/8   88d     88d      12
Doctor Fox   Crownhill  market  8d quick     8/10   64d     64d      12
Widow Clove  Dentdale   market  12d gentle    5/5   60d     60d      25
Hasty Hob    Fangfoss   market  8d quick    10/10   80d     80d      10

Of the 17 who ached in Fangfoss:
   4 sat in your chair
   5 went to Hasty Hob
   8 thought the ache the lesser evil
4 walked in from elsewhere to see you.
You sold 8 bottles of tonic for 24d.

=== Week 2 of 12 ===
Town        Purse  Twinge  Throb  Agony  Seats q/g  Now here
Acheford      11d       7      5      4       10/5
Bridgework     6d       9      4      4        8/4
Crownhill     16d       9      9      3        6/3  Fox
Dentdale      11d       9      9      2        8/4  Clove
Eyetooth       7d       7      4      6       10/5
Fangfoss      15d      10      1      2       10/5  You, Hob
Your reputation is 12, which is worth 1d to a customer.
Your town, price and style? (such as "acheford 8 gentle" or "a 8 g")
> look

=== Week 2 of 12 ===
Town        Purse  Twinge  Throb  Agony  Seats q/g  Now here
Acheford      11d       7      5      4       10/5
Bridgework     6d       9      4      4        8/4
Crownhill     16d       9      9      3        6/3  Fox
Dentdale      11d       9      9      2        8/4  Clove
Eyetooth       7d       7      4      6       10/5
Fangfoss      15d      10      1      2       10/5  You, Hob
Your reputation is 12, which is worth 1d to a customer.
Your town, price and style? (such as "acheford 8 gentle" or "a 8 g")
> quit

=== The season closes after 1 week ===
Barber       Teeth  Repute  Takings
You              8      12      88d
Hasty Hob       10      10      80d
Doctor Fox       8      12      64d
Widow Clove      5      25      60d
You win the season! 104 villagers still ache.
