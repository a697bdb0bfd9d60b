# Notes

## Open questions about the spec
- **Is the "best offer" the best of the day, or of the week?** We took the day. Villagers don't know
  who will come tomorrow, or there would be little point in slipping in a day ahead. An offer whose
  seats are all taken is no longer an offer.
- **May the player arrive a day ahead too?** We say no, since the spec gives the player three
  choices: town, price and style. The player's defense is to be hard to forecast.
- **May rivals see the prices that you posted in earlier weeks?** We took the stricter reading: they
  are never shown one.

## Rules that must always hold
1. A pulled tooth never aches again, and nobody pays to have it pulled twice.
2. No villager spends more than they have.
3. Each customer takes the offer that's best for them, or waits if none is worth it.
4. Rivals set their prices without seeing mine, and they have to guess my town.
5. The takings are honest: every penny left a villager's purse, and went to the barber they chose.
6. No barber pulls more teeth than the day has time for.
7. A mistyped line never costs me a week.
