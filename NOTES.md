# Notes

## Open questions about the spec
- **Is the "best offer" the best of the day, or of the week?** We took the day. Villagers don't know
  who will come tomorrow, or there would be little point in slipping in a day ahead. An offer whose
  seats are all taken is no longer an offer.
- **May the player arrive a day ahead too?** We say no, since the spec gives the player three
  choices: town, price and style. The player's defense is to be hard to forecast.
- **May rivals see the prices that you posted in earlier weeks?** We took the stricter reading: they
  are never shown one.
- **Should rivals see through a pattern that never comes round again?** We say no: they know only
  the three habits that `help` names. So two weeks in each town in turn is almost never forecast.

## Rules that must always hold
1. A pulled tooth never aches again, and nobody pays to have it pulled twice.
2. No villager spends more than they have.
3. Each customer takes the offer that's best for them, or waits if none is worth it.
4. Rivals set their prices without seeing mine, this week's or earlier, and they have to guess my town.
5. The takings are honest: every penny left a villager's purse, and went to the barber they chose.
6. No barber pulls more teeth than the day has time for.
7. A mistyped line never costs me a week.

## Other rules that a player would notice
- The game's `help` gives the numbers for aches, walks, styles, thrift and reputation.
- A price is any whole number of pence from 0 to 2^63 - 1. Nobody has more than 26d.
- Every line fits in 80 columns. A word or a price that's too long for that is cut short on screen.
- Each town has 40 villagers, who earn nothing during the season. Barbers have no expenses.
- Villagers queue in one order all season, which the seed sets, so someone from another town may get
  a seat ahead of a local.
- Of equally good offers, a villager takes the player's, and then the rival's who set out first.
- An offer that's worth exactly nothing is taken, except by the thrifty. They hold out for 4d, or
  for 1d for each week that's still to come if that's less.
- A ride of two legs costs a fifth of the seats, and one of three legs two fifths.
- Reputation starts at 20, stays between 0 and 60, is the same in every town, and changes only after
  the day's work.
- Rivals know the aches and mean purses that the player is shown, their own standing, the player's
  past route, and where the rivals who set out before them are going.
- At most one rival slips in each week, and only in the town that's forecast. They work on the eve
  in place of market day. The forecast goes by the habit that best fits the player's last three
  weeks, though a route that repeats is recalled from any week. If the player has left a town by
  more than one road, rivals expect the one that followed the most weeks like those just gone.
- A rival who slips in counts each customer as worth 4d over the fee, out of spite, and so may
  charge as little as 1d.
- An empty line shows the towns again. The end of the input closes the season, as `quit` does.
- Barbers with equal takings share the win.
