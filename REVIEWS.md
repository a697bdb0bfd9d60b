# Reviews

## 2027-01-08, after the tonic
No bug found.

### What was tried, on the built game
- The 14 given sessions, which all match exactly.
- 3,000 random seasons with bills and tonic, at prices from 0d to 27d. A separate script checked
  each week's seats, fees, bottles, reputation, bills, news and line widths, and the closing table
  and verdict, 11 ties among them. It read only the screen, so it didn't check single villagers.
- Another plan in one week of each of those seasons, which never moved the rivals' offers. In 600 of
  them, a mistake, `help` or `look` before every plan, which never changed a result.
- 54 odd lines: misplaced `tonic` and `then`, signed and huge prices, CR LF, control codes, wide
  characters, bad UTF-8 and a line of 50 MB. Also a bill in week 12.
- Extreme and bad seeds, a last line with no newline, input that can't be read, playing through a
  pipe a line at a time, and piping the game into itself.
- Output to a full disk, which ends the game with a message and code 101. That's fair, but README.md
  called it proved that only unreadable input ends the game in an error.

### Known gaps, for the owner to decide
NOTES.md or README.md names each of these. The examples are in season 3.
1. **Not every customer buys a bottle,** though the ticket says that each does. `b 6 q tonic` seats
   8 and sells 6, since two have less than 3d left. One customer in six went without in the random
   seasons, and the week's news doesn't say why. This is the open question in NOTES.md.
2. **A fixed route can win fairly often, and more so with the tonic,** which the balance tests leave
   out. Play `f a f e` three times over, at `9 g` for nine weeks and `4 q` for three. Over seeds 0
   to 199 that wins 32 seasons, and 56 with `tonic` every week. Two weeks in each town from Acheford
   on, at those prices with the tonic, wins 69, and is ambushed less than once a season. README.md
   says that a predictable player seldom wins.
3. **Walkers can take every seat in the town that you promised.** After `f 10 g then c`, `c 0 g`
   gives all three seats to people from elsewhere, while nine in Crownhill find none.
4. **The best offer is the day's, and not the week's.** After three weeks of `f 10 g`, play `f 0 g`.
   Six pay Doctor Fox 5d for quick work on the eve, a day before your free gentle pull.
5. **A bluff costs no reputation once you have none.** After `b 3 q`, `b 0 q` and `b 0 q then a`,
   working in Bridgework again sends Widow Clove to Acheford, and all you lose is the next bill's
   being believed.
