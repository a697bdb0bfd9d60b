$ barbers --seed 5
BARBERS ON MARKET DAY (season 5)

Six towns lie on a ring road, and everyone in them has one bad tooth. You have
12 market days and a pair of pliers. The barber who takes the most pence wins.
Against you ride Widow Clove, who is gentle and dear; Hasty Hob, who is neither;
and Doctor Fox, who would very much like to know where you're going next.
Type "help" to learn how villagers choose, or "quit" to close the season.
Add "then" and a town to a plan to post bills there for next week.

=== Week 1 of 12 ===
Town        Purse  Twinge  Throb  Agony  Seats q/g  Now here
Acheford      10d       9      9      2       10/5  You
Bridgework     6d       4      8      2       10/5
Crownhill     16d       8      5      1        8/4  Clove
Dentdale      11d       8      6      3        6/3  Fox
Eyetooth       8d       9      3      6        8/4  Hob
Fangfoss      16d       8      7      3       10/5
Your reputation is 20, which is worth 2d to a customer.
Your town, price and style? (such as "acheford 8 gentle" or "a 8 g")
> x 8 d g
"x" isn't a town, a price or a style.
Your town, price and style? (such as "acheford 8 gentle" or "a 8 g")
> 8 d a tonic
Did you mean Dentdale? Type "dent" for the town, or join the d to the price.
Your town, price and style? (such as "acheford 8 gentle" or "a 8 g")
> a tonic 8 d
Did you mean Acheford? Type "ach" for the town, or just "tonic" for the tonic.
Your town, price and style? (such as "acheford 8 gentle" or "a 8 g")
> 8 9 d g
Your plan has room for only one price.
Your town, price and style? (such as "acheford 8 gentle" or "a 8 g")
> f 10 g then c then a tonic
Did you mean Acheford? Type "ach" for the town, or just "tonic" for the tonic.
Your town, price and style? (such as "acheford 8 gentle" or "a 8 g")
> tonic f 10 g then a tonic
Did you mean Acheford? Type "ach" for the town, or just "tonic" for the tonic.
Your town, price and style? (such as "acheford 8 gentle" or "a 8 g")
> f e a tonic
Your plan has room for only one town.
Your town, price and style? (such as "acheford 8 gentle" or "a 8 g")
> f 8d d g
Your plan has room for only one town.
Your town, price and style? (such as "acheford 8 gentle" or "a 8 g")
> quit

=== The season closes after 0 weeks ===
Barber       Teeth  Repute  Takings
You              0      20       0d
Doctor Fox       0      20       0d
Widow Clove      0      20       0d
Hasty Hob        0      20       0d
It's a tie: You, Fox, Clove, Hob. 101 villagers still ache.
