# Reviews

## 2027-01-08, after the tonic
No bug found.

### What was tried, on the built game
- The 14 given sessions, which all match exactly.
- 3,000 random seasons with bills and tonic, at prices from 0d to 27d. A separate script checked
  each week's seats, fees, bottles, reputation, bills, news and line widths, and the closing table
  and verdict, 11 ties among them. It read only the screen, so it didn't check single villagers.
- Another plan in one week of each of those seasons, which never moved the rivals' offers. In 600 of
  them, a mistake, `help` or `look` before every plan, which never changed a result.
- 54 odd lines: misplaced `tonic` and `then`, signed and huge prices, CR LF, control codes, wide
  characters, bad UTF-8 and a line of 50 MB. Also a bill in week 12.
- Extreme and bad seeds, a last line with no newline, input that can't be read, playing through a
  pipe a line at a time, and piping the game into itself.
- Output to a full disk, which ends the game with a message and code 101. That's fair, but README.md
  called it proved that only unreadable input ends the game in an error.

### Known gaps, for the owner to decide
NOTES.md or README.md names each of these. The examples are in season 3.
1. **Not every customer buys a bottle,** though the ticket says that each does. `b 6 q tonic` seats
   8 and sells 6, since two have less than 3d left. One customer in six went without in the random
   seasons, and the week's news doesn't say why. This is the open question in NOTES.md.
2. **A fixed route can win fairly often, and more so with the tonic,** which the balance tests leave
   out. Play `f a f e` three times over, at `9 g` for nine weeks and `4 q` for three. Over seeds 0
   to 199 that wins 32 seasons, and 56 with `tonic` every week. Two weeks in each town from Acheford
   on, at those prices with the tonic, wins 69, and is ambushed less than once a season. README.md
   says that a predictable player seldom wins.
3. **Walkers can take every seat in the town that you promised.** After `f 10 g then c`, `c 0 g`
   gives all three seats to people from elsewhere, while nine in Crownhill find none.
4. **The best offer is the day's, and not the week's.** After three weeks of `f 10 g`, play `f 0 g`.
   Six pay Doctor Fox 5d for quick work on the eve, a day before your free gentle pull.
5. **A bluff costs no reputation once you have none.** After `b 3 q`, `b 0 q` and `b 0 q then a`,
   working in Bridgework again sends Widow Clove to Acheford, and all you lose is the next bill's
   being believed.

## 2027-01-08, a second look: single villagers, rivals and the terminal
One small bug found, in which the game and README.md disagree. Nothing was wrong with the money, the
teeth or the villagers' choices.

### Bug
1. **A short circuit isn't always forecast if it begins after week 1.**
   - Input: season 27, riding `e e e c a e e c a e e`, each at `9 g`. From week 2 that's the circuit
     `e e c a`, and Bridgework aches most in every week.
   - Right answer: in week 11, after two laps and a week, rivals expect Eyetooth. README.md says
     that "any circuit of up to four weeks is forecast after two laps and a week, if the worst aches
     are elsewhere".
   - What it did: `Doctor Fox hurried to Crownhill to get there before you, and guessed wrong.`
   - Also in season 0, riding `f a f f a f a f a`: in week 9 he goes to Fangfoss, not Acheford.
   - Both guesses fit the rule for forecasts in NOTES.md, so the two pages disagree as well.

### What was tried, on the built game
- 5,000 seasons over 1,000 seeds, against a separate model that was given each season's villagers
  and the rivals' offers. It followed every villager through 1.17 million pulls, 41,812 of them with
  equally good offers. Every board, week's table, line of news and closing total agreed with it.
- The 29,307 ambushes in those seasons. Each was in the town that NOTES.md's rule forecasts, and any
  rumor named the right habit or bill.
- 80,000 routes that settle into a circuit, on the model. Misses were then played on the game.
- Nine fixed routes, with and without bills and tonic, over 200 seasons each.
- A real terminal: Ctrl-D at the prompt and in mid-line, Ctrl-C, backspace, arrow keys, stopping and
  resuming, resizing, and non-blocking input.
- 28 lines such as a person might type or paste, with stray words, punctuation, a byte-order mark
  or a no-break space. Also 30 seasons begun without a seed, which their printed numbers all repeat.

### More gaps, for the owner to decide
The five above still stand.

6. **A player who announces every stop wins about half the time.** Stay in Fangfoss all season, at
   `9 g` for nine weeks and `4 q` for three. Over seeds 0 to 199 that never wins, but with `then f`
   in each week but the last it wins 98. A plain tour from Acheford on goes from 1 win to 104 when
   its bills are posted and kept, though it's ambushed nine times a season. Bills work as their
   ticket says, but README.md says that a predictable player seldom wins, and the balance tests post
   none. They don't help every route: `f c f d` wins nothing either way.
7. **Everyday words can be read as towns.** `f 10 g then a tonic` posts a bill for Acheford, which
   shows only on the next board and can't be taken back. `8 d gentle`, meant as 8d with the town
   forgotten, spends the week in Dentdale. NOTES.md says that a mistyped line never costs a week.
8. **A rumor says "always" of something done once.** In season 114, play `b 1 g tonic then d`,
   `d 1 g then c`, `c 0 g then d`, `d 1 g tonic then d`, `b 0 g tonic then b` and `b 0 q tonic`. The
   word is that "you always go where it hurts most", which was so in one of the five earlier weeks.
9. **Rivals don't learn from an empty chair.** In season 468, play `f 22 q`, `c 12 g`, `b 12 q` and
   `e 7 g`. Widow Clove pulls nothing in Crownhill for three weeks running, and raises her price.
   It's rare: a rival had an empty week 3% of the time, and three in a row in under 1% of seasons.
