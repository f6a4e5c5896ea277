# Reviews

## Independent review, 2027-01-06
I read the code against SPEC.md, NOTES.md and every claim, and played the built game in a terminal, resizing it from 1 by 1 to 600 by 200. I watched each loading in 720 days of play, on three layouts under four sets of rules, pressed random keys at random sizes, and timed a hill with every loop strung. Nothing broke the spec's own rules on starting, moving together and where a parcel is, and nothing panicked.

### Bugs, worst first
All four are fixed, and the commits tell how. For the first two, string Grocer-Bruno, Bruno-Dov and Dov-Finn, and look at Grocer-Well at 06:14.

1. **"If it lifts" overlooked shopping that waits to go down.** With that rule for bread, and no water allowed, three loaves should go down, since 3 kg beats a friction of 2. They stayed, "2 kg short". Potatoes also went down without a loaf that they'd have lifted.
2. **Held weight was spent before all the shopping had clipped on.** With the first rules, those loaves need no water, and 2 kg was poured. Weight was also hung on loops that stalled in the same minute. NOTES.md rules out both.
3. **Keys played the game while the terminal was too small.** The screen offers only `q`, but `x` took loops down unseen, and any key closed the opening page.
4. **A loop that had just stalled understated what it lacks.** A loaf that's left hanging on Bakery-Ada needs 4 kg, and for a minute the panel said 3.

The model in src/model.tests shared bugs 1, 2 and 4, and no claim ruled them out. Even a loading that clipped nothing on would meet every claim. These kinds are now tested, and not proved.

### For the owner to decide
The owner has since decided all three. The first and last were mended, and the second is now a rule in NOTES.md.

- **"If it lifts" doesn't set its weight aside,** as NOTES.md says. With that rule for all shopping and no meddling, it was left hanging 8 times in 180 days, counted before these fixes. The stall is shown.
- **At a shared landing, the older loop is served first.** String Bakery-Well again, and two sacks of potatoes on Grocer-Well take the water that a loaf needs in the same minute. The player can prevent it with "for bread". It's now a question in NOTES.md.
- **`x` can't be undone, and selects another loop,** so pressing it twice takes two down. The rope comes back, but the rules don't.

## Independent review, 2027-01-07
I read the code against SPEC.md, NOTES.md, the last three tickets and every claim. I played the built game in a terminal: pausing, clearing twice, shrinking the window, holding a key and giving it odd seeds. In tests that I didn't commit, I played 96 games of 17 days with random stringing, rules, clearing and buying, one game of 1,100 days, and a year at 200 by 60 with every loop strung. Nothing panicked or was slow. No "if it lifts" shopping stopped unless "always" shopping had joined it, no held water was poured beyond need, no key made water, and after each minute just the stuck loops were called stalled.

### Bugs, worst first
Both are fixed, and the commits tell how. They were in what the screen shows, and neither changed what happens in the village.

1. **After `c` in a paused game, a loop that's still stuck is shown as resting.** Run `tmp/main --seed 4`, change nothing, and pause on Day 2 at 19:00. Cleo's loaf and potatoes hang on Well-Cleo, "3 kg short". Select it, and press `c`.
   - It should still be shown as stalled. No rule has changed, both parcels wait for it, and it can't move. NOTES.md calls that a stall, and rule 6 says that a stuck loop is shown as one.
   - The panel says "resting" and "No loop is stalled.", the `!` goes, and a second `c` says "That loop isn't stalled." That lasts as long as the pause, and at 19:01 it's "3 kg short" again. The panel gives the same verdict if you first set potatoes to "if it lifts", which does free the loaf, so you can't tell a clearing that worked from one that didn't. In 24 games of 8 days, trying `c` on every stall in every minute, about a third of the clearings that stalled again were shown as resting.
2. **A basket can hide half of a roof's number.** Run `tmp/main --seed 0` at 80 by 24, change nothing, and pause on Day 1 at 06:27.
   - The Well's roof should show 11, since README.md says that its blue number is the water in its butt.
   - It shows `~41`: a basket with 4 kg, in a lighter blue, and then the butt's last digit. It lasted a minute each time that I timed it, and came at 06:27 with all six seeds that I tried.

### For the owner to decide
The owner has since decided both. `c` stays as it is, and `q` now asks first.

- **`c` can cost the water that the ticket says it gives back.** This is the open question in NOTES.md. On Grocer-Bruno, with 8 kg in his butt, milk sets off under "if it lifts" with 6 kg. A minute later, potatoes join it under a new loop's "always", and stall it. Set potatoes to "if it lifts", and press `c`. The water was 1 m from the top, but it's lowered to the Grocer's and runs away, so the milk alone is now "4 kg short". README.md says that it's lowered, but the help and the status line don't warn of it.
- **`q` ends the game at once, and nothing is saved.** It's beside `w`, `a`, `1` and Tab, and it also quits from the help, which says "Press any key to play." One slip loses a run of feasts and the best year.

## Second independent review, 2027-01-07
I read the code, and then looked where the last review didn't. In the built game, I tried Ctrl-Z, `bg` and `fg`, pasted text, function keys, the mouse, bytes that aren't text, piped input and output, and 16, 256 and no colors. I timed all four speeds, and played a year in 3 MB. In tests that I didn't commit, I read the map back every five minutes in 16 games of a week, selected each loop beside every other, and gave stalled loops the kilos that they lacked. I found no fault in the village's own rules, and nothing panicked.

### Bugs, worst first
Both are fixed, along with the last review's two, of which they were wider forms. Neither changed what happens in the village.

1. **A stalled loop's baskets hide numbers and parcels for hours.** Run `tmp/main --seed 0` at 80 by 24, and pause at 05:40. String Bakery-Ada, Grocer-Bruno, Cleo-Edda and Edda-Gita, in that order, and pause again on Day 6 at 21:00, when Cleo-Edda is stalled.
   - Cleo's roof should show 1, and there should be a `j` under Edda's name. README.md says that those are the water in the butt and the parcels that wait there. The status line has both right, and so does the map at 120 by 40.
   - Her roof reads `b2mp2`, and its number has been hidden since before 11:00. Under Edda's name is `L2`, as if laundry were waiting to help, but it's already on the loop and covers her jars.
   - Baskets also hide each other. With the same seed, string Well-Chapel, Chapel-Dov and Chapel-Finn instead. On Day 6 at 14:00, a loaf and potatoes hang at the foot of Chapel-Dov, and a loaf and milk at the foot of Chapel-Finn. The map shows `bmp`, which is three of the four. Chapel-Dov's loaf is still hidden at 07:00 the next day.
2. **A stuck loop is also shown as resting when it's strung in a paused game, without `c`.** Run `tmp/main --seed 0`, change nothing, and pause on Day 2 at 19:00. String Grocer-Bruno, Bruno-Dov, Dov-Finn and Finn-Gita, and move to Bruno's.
   - Grocer-Bruno should be shown as stalled, by rule 6. Under "always", 32 kg of groceries wait for it, and Bruno has 30 kg of laundry and water.
   - The panel says "resting" and "No loop is stalled." for as long as the pause lasts, which is when a player would plan the rules. At 19:01 it's "5 kg short".

### For the owner to decide
The owner has since decided all three. The first and last were mended, and `a` stays as it is.

- **Pausing to read the year's report wipes it.** Any key clears the status line, even Space, or an arrow that's pressed just as midnight passes. "Your best is 9." is shown nowhere else, so it's gone for another 16 days. The day's report and the warning of the next season go the same way.
- **`a` straight after stringing resets every loop's rules, with no undo.** Stringing selects the new loop. So a player who presses `a` to give it the others' rules gives them its first rules instead. In a new game, pause, and press `3`, `6`, `a`, Enter, Up, Enter, `a`.
- **Yesterday's late loaf takes one of today's three marks.** With `--seed 5`, string Bakery-Ada at 05:40. On Day 4 at 12:30, Ada's row is `○●●`, which looks like a finished day that can't be a feast. But the cold loaf was Day 3's, and one baking is still to come. At 18:30 the row is `●●●`, and she ends the day content.
