# Notes

There are no open questions about the spec.

## Rules that must always hold
1. A resting loop starts when, and only when, the weight going down beats the weight going up plus friction.
2. All the baskets on a loop move together, or none does.
3. Nothing is lifted for free: whenever a loop moves, more weight comes down than goes up. Clearing a loop or taking it down lifts nothing.
4. Every parcel is in exactly one basket, landing or home until it's handed over where it was meant to go, even if I clear its loop or take it down.
5. No basket clips on against the rules that I set.
6. The village tells me the truth: bread is only called warm if it came in time, and a loop that's stuck is shown as stalled, whether or not the game is paused.
7. The first 90 m of rope and every meter that I've earned is spare, strung or spent on a butt. I never own less than 90 m or string more than I own, and taking a loop down gives all of its rope back.
8. Shopping that clips on under "if it lifts" arrives without a stop, whatever other loops do and whatever rules I change, unless "always" shopping joins it on that loop or I take the loop down.
9. Held weight, which is what's kept "for shopping" or "for bread", only clips on for shopping that needs it. No more of that water is poured than the shopping needs at that moment.
10. `x` only takes down the loop that's shown as selected, and a second `x` straight after it takes down nothing.
11. No water leaves a frozen butt, and no loop counts on it.
12. Clearing makes no loaf fresher, and the loop keeps its rope, its rules and its turn at a shared landing.
13. At any size, I can read every name, every butt's water and marks, and what waits at every place, whatever hangs on the loops.
14. Working out what to show, and asking whether to quit, change nothing in the village.

## Other rules
These are the ones that neither SPEC.md nor README.md gives.

### Loops and routes
- A loop moves 1 m a minute. Empty baskets weigh nothing, and any number can clip on.
- A running loop feels half its friction, rounded down, and stops once the descending side no longer beats the climbing side plus that. Each pulley has a ratchet, so shopping that's too heavy hangs where it is, and doesn't slide back.
- Shopping takes the shortest way that the rules allow, even if that's stalled or partly downhill. Laundry and jars only go down, by any loop that leads to a shop.
- A parcel that's delivered is unpacked, and leaves the game. Rainwater isn't a parcel: it's poured by the kilo.

### Loading
- A new loop's rules are "always", except that jars and water go "for shopping".
- On each loop, bread clips on before other shopping, and otherwise the oldest parcel goes first.
- Any place where two loops meet is a shared landing, even a balcony or a shop's doorstep. The older loop there also takes all the weight that it clips on under "always".
- For "if it lifts", the weight at hand is what hasn't left the top yet, including all the shopping that waits to go down. Groceries that are going down may also count on weight that's kept for a loaf which sets off with them.
- Held weight clips on after the shopping has, and only if there's enough. Laundry and jars go before water, oldest first until there's enough, even if a newer load would have done alone. It goes at two times, in this order:
  - When the loop can't move without it. A loaf that set off earlier gets its weight as if no "if it lifts" groceries were waiting to go down. They may then follow its water, even if that leaves a few kilos of it spare.
  - Early, in the minute that shopping clips on under "if it lifts". Just enough is added to keep the whole load moving until that shopping arrives, allowing for every basket that comes off before then, and none if "always" shopping makes that too much. Weight that's kept "for bread" only goes early with a loaf that's still where it clipped on.

### Stalls and clearing
- A loop is running if it has the weight to move now, even if shopping will stall it in the next minute. Any other is judged by the trial loading, which takes the oldest loop first, and doesn't count rain, parcels or baskets that have yet to come. It's stalled if it still couldn't move while a parcel hangs on it, even jars, or shopping waits for it. Otherwise it's resting, as one is that holds only water or is about to set off.
- A stalled loop lacks the kilos that would start it from rest with what hangs on it, or if no parcel does, with the waiting shopping that needs least. The panel's "frozen" doesn't depend on its rule for water.
- `c` goes by the status that's shown. It doesn't hold the clock, and leaves the loop selected. Water that's cleared goes in the butt at its end, frozen or not. A refusal gives the first reason that applies: no loop is selected, it isn't stalled, or it has no baskets.

### Water and weather
- At first a home's butt holds 20 kg and a public landing's 60 kg, and a shop has none. Ballast is emptied into the butt below, and water that doesn't fit runs away.
- A day is dry, or has 4 or 9 wet hours. An hour's rain gives a home 4 kg and a landing 6 kg, and dew gives each 3 kg at 04:00.
- Day 1 begins spring, and has showers. After that, each kind of day that a season has is as likely as the others, and the forecast is always true.
- Frost doesn't stop water that's already in a basket. Wrapping a butt thaws it at once, and it stays wrapped if it's made bigger.
- A refused purchase gives the first reason that applies: a shop has no butt, the butt has that already, or it costs more than can be spent.

### Households
- A household orders milk every morning, and outside autumn, potatoes every other afternoon. It sends laundry once or twice a day, and jars six hours after its milk comes.
- It doesn't order something again until the last one has come, so a late loaf costs it the next baking. It has at most two loads each of laundry and jars under way.
- Contentment is judged at midnight. Day numbers and the run of feasts carry on across years.

### The screen and the keys
- The status line has three kinds of news: the day's report at midnight, a warning at noon on a season's last day of what the next will bring, and in place of a year's last report, its feast days and the best year's, which may be that one.
- News stays through Space, `+`, `=`, `-`, `?` and the key that closes the help. Any other key but `q`, or later news, replaces it. The reply to a key only stays until the next one.
- A place's status line says whether its butt is frozen, wrapped or bigger, and has the prices of what can still be bought there. If that would be too long, the prices lose their labels, and then the parcels are given by their letters.
- No basket or `!` is drawn on a roof, just under a name, or touching a name, a roof's number, a butt's marks or waiting parcels. Baskets go in the nearest free cells, up to 8 columns or 4 rows from where they hang. Flags have the first choice, and then stalled loops' baskets.
- While no loop is selected, `x`, `c`, `a` and `1` to `6` change nothing, don't hold the clock, and say "No loop is selected." on the status line. The panel says so too, or "No loops are strung." if there are none. Tab then selects the oldest loop, and Shift-Tab the newest.
- The clock stops while the help is open, `q` has asked its question or the terminal is too small, and for about a second after a rule is changed with `1` to `6`.
- `q` closes the help, and asks "Nothing is saved. Press q again to quit." That only covers the status line, so a report comes back when the question is taken back. The key that takes it back does nothing else, and one that isn't the game's does nothing at all. `q` quits without asking on the opening page, though not on the second page of help, and while the terminal is too small, when it's the only one of the game's keys that works. Ctrl-C quits at any time.
