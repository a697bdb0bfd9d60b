# Notes

## Rules that must always hold
1. A pulled tooth never aches again, and nobody pays to have it pulled twice.
2. No villager spends more than they have.
3. Each customer takes the offer that's best for them, or waits if none is worth it.
4. Rivals never see my prices, this week's or earlier. They make the same offers that week whatever
   I plan, with the tonic or without, so they can't tell whether I'm about to keep my word. They
   have to guess my town, from their three habits and the town that my bill names.
5. The takings are honest: every penny left a villager's purse, and went to the barber they chose.
6. No barber pulls more teeth than the day has time for.
7. A mistyped line never costs me a week. A line that's refused posts no bill either.
8. A bill binds just the one week that it names. Posting it changes nothing in the week when I post
   it, and when that next week is played it's either kept or broken, once.
9. Bottles are sold only to my own customers, at most one each, and only in a week whose plan says
   `tonic`. Rivals never sell it. In such a week, the bottles sold and the customers with too little
   left add up to the teeth that I pulled.

## Other rules that a player would notice
The game's `help` gives the numbers for aches, walks, styles and thrift.

### Villagers
- Each town has 40 villagers, who earn nothing during the season. Nobody has more than 26d.
- Villagers queue in one order all season, which the seed sets, so someone from another town may get
  a seat ahead of a local.
- Of equally good offers, a villager takes the player's, and then the rival's who set out first.
- An offer that's worth exactly nothing is taken, except by the thrifty. They hold out for 4d, or
  for 1d for each week that's still to come if that's less. Where a believed bill has a villager
  hold out for 3d as well, the larger sum counts.

### Barbers
- Barbers have no expenses, and those with equal takings share the win.
- A ride of two legs costs a fifth of the seats, and one of three legs two fifths. The tonic's
  patter takes its two hours even if nobody buys.
- Reputation starts at 20, and is the same in every town. Pulls change it after the day's work.

### Rivals
- Each rival knows where the rivals who set out before them are going.
- Rivals know only the three habits that `help` names, so two weeks in each town in turn is almost
  never forecast. They learn them from where the player really rode, whatever the bills said.
- A believed bill is their forecast, with the highest confidence. Without one, they go by the habit
  that best fits the player's last three weeks, though a route that repeats is recalled from any
  week. If the player has left a town by more than one road, they expect the one that followed the
  most weeks like those just gone.
- A rival who slips in counts each customer as worth 4d over the price, out of spite, and so may
  charge as little as 1d. They allow for the 3d that a believed bill has its town hold out for.

### What the player types
- A price is any whole number of pence from 0 to 2^63 - 1.
- A bill is `then`, in full, and a town, anywhere in a plan. It may name this week's town.
- A plan is refused if `then` has no town straight after it, if it has a second bill or a second
  `tonic`, or if it's otherwise sound but has a bill in week 12.
- Of several mistakes, the first from the left is named. A second `then` with no town is told to
  name one. A stray `d` or `a` counts as a mistake where that letter stands, and is named even if
  the letter would also be a second town or bill, or a bill in week 12.
- An empty line shows the towns again. The end of the input closes the season, as `quit` does, and
  closing it early breaks no bill.

### What the player reads
- Every line fits in 80 columns. A word or a price that's too long for that is cut short on screen.
- In a promised week, the board ends by naming the bill's town, and says if the player's word is in
  doubt. That week's news begins by saying whether the bill was kept or broken.
- Bottles count in `Took` and `In all`, but not in `Offer`. In a week with the tonic, the news says
  so if none was sold, and its count of customers with too little left includes those who walked in.
