# Notes

## Open questions about the spec
- **Does `q` wipe a report for good?** The ticket has keys other than Space, `+`, `-` and the help replace a report, but also has the next key take `q`'s question back. So that a slip loses nothing, the question only covers the status line, and what was there comes back.

## Rules that must always hold
1. A resting loop starts when, and only when, the weight going down beats the weight going up plus friction.
2. All the baskets on a loop move together, or none does.
3. Nothing is lifted for free: whenever a loop moves, more weight comes down than goes up. Clearing a loop or taking it down lifts nothing.
4. Every parcel is in exactly one basket, landing or home until it's handed over where it was meant to go, even if I take its loop down.
5. No basket clips on against the rules that I set.
6. The village tells me the truth: bread is only called warm if it came in time, and a loop that's stuck is shown as stalled, whether or not the game is paused.
7. I can't string more rope than I own, and taking a loop down gives all of its rope back.
8. Shopping that clips on under "if it lifts" arrives without a stop, whatever other loops do and whatever rules I change, unless "always" shopping joins it on that loop or I take the loop down.
9. Held weight only clips on for shopping that needs it, and no more of that water is poured than it needs.
10. `x` only takes down the loop that's shown as selected, and a second `x` straight after it takes down nothing.
11. No water leaves a frozen butt, and no loop counts on it.
12. The first 90 m and every meter that I've earned is spare, strung or spent on a butt, and I never own less than 90 m.
13. Clearing a loop loses no parcel, and makes no loaf fresher.
14. A cleared loop keeps its rope, its rules and its turn at a shared landing.
15. At any size, I can read every name, every butt's water and marks, and what waits at every place, whatever hangs on the loops.
16. Working out what to show, and asking whether to quit, change nothing in the village.

## Other rules
- A loop joins two places at different heights, at most 24 m apart, and two places have at most one loop.
- A loop moves 1 m a minute. Its friction is 1 kg for every 8 m or part of that. Empty baskets weigh nothing, and any number can clip on.
- Each pulley has a ratchet, so only the descending side can win. Shopping that's too heavy hangs where it is, and doesn't slide back.
- A running loop feels half its friction, rounded down, and stops once the descending side no longer beats the climbing side plus that.
- A shared landing is any place where two loops meet, including a household's balcony and a shop's doorstep.
- At a shared landing, the loop that was strung first takes the weight that it wants, even for potatoes while bread stalls on the other, and all the weight that "always" clips on. Bread only comes first within one loop.
- A parcel that's delivered is unpacked, and leaves the game. Rainwater isn't a parcel: it's poured by the kilo.
- Shopping takes the shortest way that the rules allow, even if that's stalled or partly downhill. Laundry and jars only go down, by any loop that leads to a shop.
- On each loop, bread clips on before other shopping, and otherwise the oldest parcel goes first.
- Weight that waits for shopping clips on after the shopping has, only if there's enough to move the loop, and no more than is needed. Laundry and jars go before water, oldest first until there's enough, even if a newer load would have done alone.
- That weight waits until the loop can't move without it, with one exception. In the minute that shopping clips on under "if it lifts", just enough is added to keep the loop moving until it arrives, allowing for every basket that comes off before then, on either side. If "always" shopping has clipped on too, and there isn't enough for it all, none is added early.
- Weight that's kept "for bread" is only added early if a loaf is setting off, which takes in one that has been hanging where it clipped on. For a loaf that's under way, it's only added when the loop can't move now, and that comes before any early weight.
- For "if it lifts", the weight at hand is what hasn't left the top yet, and it has to beat all that's climbing. It includes all the shopping that waits to go down that loop. Groceries that are going down may also count on weight that's kept for a loaf which sets off with them.
- A loaf that set off earlier gets its weight as if those groceries weren't there. They may then follow its water down, and don't reduce it, even if that leaves a few kilos of it spare. Rule 9 is judged when the water is poured.
- A new loop's rules are "always", except that jars and water go "for shopping".
- A loop is stalled if it can't move while a parcel hangs on it or shopping waits for it. One that holds only water is resting.
- The kilos that a stalled loop lacks are those that would start it from rest with what hangs on it, or if no parcel does, with the waiting shopping that needs least.
- Both are judged after every key, as if all that may clip on had done so, oldest loop first, though nothing does until the next minute. So jars that would hang under "always" make a stall too. Rain, parcels and baskets that have yet to come don't count.
- A loop that could set off is resting until it does. One that has the weight to move now is running, even if shopping will join it and stall it in the next minute. `c` goes by what's shown.
- Taking a loop down lowers all its baskets to its bottom end.
- `c` clears the selected loop if it's stalled. Climbing baskets are emptied at its bottom end, and those that haven't left the top are emptied there. One that's partway down is lowered to the bottom. Parcels wait at that end, and water goes in its butt, frozen or not, or runs away if it doesn't fit.
- Clearing costs nothing, happens at once, works while paused, doesn't hold the clock and leaves the loop selected. Nothing clips on again until the next minute, and then by the rules as they are.
- A refused `c` changes nothing, and gives the first reason that applies: no loop is selected, it isn't stalled, or it has no baskets.
- Ballast is emptied into the butt below. At first a home's holds 20 kg and a public landing's 60 kg, and a shop has none. The rest runs away.
- A day is dry, or has 4 or 9 wet hours. An hour's rain gives a home 4 kg and a landing 6 kg, and dew gives each 3 kg at 04:00, whatever the season or the size of the butt.
- A year is spring, summer, autumn and winter, of four days each, and Day 1 begins spring. Day numbers and the run of feasts carry on across years.
- In spring and winter, a day is as likely to be dry as to have showers or rain, except that Day 1 has showers. Summer days are dry. Autumn days have showers or rain, equally likely. The forecast is always true.
- Winter has frost from 00:00 to 08:59 and from 17:00 to 23:59, which freezes every butt that isn't wrapped. A frozen butt pours nothing, even under "always", and its water doesn't count for "if it lifts" or toward the kilos that a stalled loop lacks. It still takes in rain, dew and ballast, and water that's in a basket rides on.
- `b` makes the butt at the cursor hold 20 kg more, up to 80 kg, for half as many meters as it held kilos when full. It adds no water. `w` wraps it for 15 m, which thaws it at once, and it stays wrapped if it's made bigger. Neither can be undone.
- Only spare rope can be spent, and only down to 90 m owned. A refused purchase changes nothing, and gives the first reason that applies: a shop has no butt, the butt has that already, or it costs more than can be spent.
- A household orders milk every morning and potatoes every other afternoon, or every afternoon in autumn. It sends laundry once or twice a day, and jars six hours after its milk comes.
- A household doesn't order something again until the last one has come, so a late loaf costs it the next baking. It has at most two loads each of laundry and jars under way.
- Contentment is judged at midnight.
- At noon on a season's last day, the status line says what the next will bring. When a year ends, its feast days and the best year's, which may be that one, are reported in place of the day.
- That warning, a day's report and a year's report stay through Space, `+`, `=`, `-`, `?` and the key that closes the help. Any other key, or later news, replaces them. What a key did is only shown until the next key.
- The season, its day and this year's feast days are always in view, and so are the best year's once one has ended. The map and a place's status line show whether a butt is frozen, wrapped or bigger, and the status line has the prices of what can still be bought there. If that line would be too long, the prices lose their labels, and then the parcels are given by their letters.
- No basket or `!` is drawn on a roof, just under a name, or touching a name, a roof's number, a butt's marks or waiting parcels. Baskets go in the nearest free cells, up to 8 columns or 4 rows from where they hang. Flags have the first choice, and then stalled loops' baskets.
- The panel says "frozen" when the selected loop is stalled and there's frozen water at its top, whatever its rule for water.
- While no loop is selected, `x`, `c`, `a` and `1` to `6` change nothing, don't hold the clock, and say "No loop is selected." on the status line. The panel says so too, or "No loops are strung." if there are none. Tab then selects the oldest loop, and Shift-Tab the newest.
- The clock stops while the help is open, `q` has asked its question or the terminal is too small, and for about a second after a rule is changed with `1` to `6`.
- `q` closes the help, and puts "Nothing is saved. Press q again to quit." on the status line. A second `q` quits. Any other of the game's keys takes the question back and does nothing else, and a key that isn't the game's does nothing.
- `q` quits at once on the opening page, though not on the second page of help. Ctrl-C does at any time.
- While the terminal is too small, `q` is the only one of the game's keys that works, and it quits at once.
