# Notes

## Open questions about the spec
- Is a fixed route with bills meant to be this strong? Staying in Bridgework with `then b`, at `8 g`
  for nine weeks and `5 q` for three, wins 187 of seasons 0 to 199. The owner asked to keep the
  rules and the rivals, but had only seen such a route win 98.

## Rules that must always hold
1. A pulled tooth never aches again, and nobody pays to have it pulled twice.
2. No villager spends more than they have.
3. Each customer takes the offer that's best for them, or waits if none is worth it.
4. Rivals set their prices without seeing mine, this week's or earlier, and they have to guess my
   town. All that they have to go by is their three habits and my bills.
5. The takings are honest: every penny left a villager's purse, and went to the barber they chose.
6. No barber pulls more teeth than the day has time for.
7. A mistyped line never costs me a week. A line that's refused posts no bill either.
8. A bill binds just the one week that it names. Posting it changes nothing in the week when I post
   it, and when that next week is played it's either kept or broken, once.
9. Rivals learn only the town from a bill. They never learn my price, or whether I'm about to keep
   my word.
10. A season in which I post no bills and sell no tonic plays exactly as it did before there were
    bills, given the same accepted plans. A stray `d` or `a` is refused in every season.
11. Bottles are sold only to my own customers, at most one each, and only in a week whose plan says
    `tonic`. Rivals never sell it.
12. Rivals make the same offers that week, whether or not I sell tonic.
13. A season in which no plan says `tonic` plays exactly as it did before there was a tonic, given
    the same accepted plans.
14. In a week with the tonic, the bottles sold and the customers with too little left add up to the
    teeth that I pulled.

## Other rules that a player would notice
- The game's `help` gives the numbers for aches, walks, styles, thrift, reputation, bills and the
  tonic.
- The best offer is that of the day, and not of the week. An offer whose seats are all taken is no
  longer an offer.
- The player can't work on the eve.
- A price is any whole number of pence from 0 to 2^63 - 1. Nobody has more than 26d.
- Every line fits in 80 columns. A word or a price that's too long for that is cut short on screen.
- Each town has 40 villagers, who earn nothing during the season. Barbers have no expenses.
- Villagers queue in one order all season, which the seed sets, so someone from another town may get
  a seat ahead of a local.
- Of equally good offers, a villager takes the player's, and then the rival's who set out first.
- An offer that's worth exactly nothing is taken, except by the thrifty. They hold out for 4d, or
  for 1d for each week that's still to come if that's less.
- A ride of two legs costs a fifth of the seats, and one of three legs two fifths.
- Reputation starts at 20, stays between 0 and 60, and is the same in every town. It changes after
  the day's work, except that a broken bill costs 5 points before any customer weighs the offer.
- Rivals know the aches and mean purses that the player is shown, their own standing, the player's
  past route and bills, and where the rivals who set out before them are going.
- Rivals know only the three habits that `help` names, so two weeks in each town in turn is almost
  never forecast. They learn them from where the player really rode, whatever the bills said.
- At most one rival slips in each week, and only in the town that's forecast. They work on the eve
  in place of market day. Without a believed bill, the forecast goes by the habit that best fits the
  player's last three weeks, though a route that repeats is recalled from any week. If the player
  has left a town by more than one road, rivals expect the one that followed the most weeks like
  those just gone.
- A rival who slips in counts each customer as worth 4d over the fee, out of spite, and so may
  charge as little as 1d.
- A bill is `then`, in full, and a town, anywhere in a plan. It may name this week's town. A plan is
  refused if `then` has no town straight after it, if it has a second bill, or if it's otherwise
  sound but has a bill in week 12. Of several mistakes, the first from the left is named, and a
  second `then` with no town is told to name one.
- A bill is believed unless the previous one was broken, however long ago. In the promised week, the
  board ends by naming its town, and says if the player's word is in doubt.
- A believed bill is the rivals' forecast, with the highest confidence. Those who live in its town
  take an offer on the eve only with 3d to spare, or what they already hold out for if that's more,
  and rivals allow for that. Both hold whether or not the player turns up.
- Working in the promised town keeps a bill, believed or doubted, and the walk to the player's chair
  is then 2d a leg. Working anywhere else breaks it. The week's news begins by saying which.
  Closing the season early breaks no bill.
- The tonic is `tonic`, in full, anywhere in a plan but between `then` and its town. A plan with a
  second one is refused.
- A stray `d` or `a` (README.md gives the two forms) counts as a mistake where that letter stands.
  It's named even if the letter would also be a second town or bill, or a bill in week 12.
- In a week with the tonic, the week's table shows the seats that the patter left, while the board
  always shows them without it. The patter takes its two hours even if nobody buys.
- Bottles count in `Took`, `In all` and the closing takings, but not in `Offer`. In a week with the
  tonic, the news ends with how many were sold and for how much, or that none was. The line before
  counts the customers who had too little left, those who walked in among them, unless that's none.
- An empty line shows the towns again. The end of the input closes the season, as `quit` does.
- Barbers with equal takings share the win.
