# Reviews

## Independent review, 2027-01-06
I read the code against SPEC.md, NOTES.md and every claim, and played the built game in a terminal, resizing it from 1 by 1 to 600 by 200. I watched each loading in 720 days of play, on three layouts under four sets of rules, pressed random keys at random sizes, and timed a hill with every loop strung. Nothing broke the spec's own rules on starting, moving together and where a parcel is, and nothing panicked.

### Bugs, worst first
All four are fixed, and the commits tell how. For the first two, string Grocer-Bruno, Bruno-Dov and Dov-Finn, and look at Grocer-Well at 06:14.

1. **"If it lifts" overlooked shopping that waits to go down.** With that rule for bread, and no water allowed, three loaves should go down, since 3 kg beats a friction of 2. They stayed, "2 kg short". Potatoes also went down without a loaf that they'd have lifted.
2. **Held weight was spent before all the shopping had clipped on.** With the first rules, those loaves need no water, and 2 kg was poured. Weight was also hung on loops that stalled in the same minute. NOTES.md rules out both.
3. **Keys played the game while the terminal was too small.** The screen offers only `q`, but `x` took loops down unseen, and any key closed the opening page.
4. **A loop that had just stalled understated what it lacks.** A loaf that's left hanging on Bakery-Ada needs 4 kg, and for a minute the panel said 3.

The model in src/model.tests shared bugs 1, 2 and 4, and no claim ruled them out. Even a loading that clipped nothing on would meet every claim. These kinds are now tested, and not proved.

### For the owner to decide
The owner has since decided all three. The first and last were mended, and the second is now a rule in NOTES.md.

- **"If it lifts" doesn't set its weight aside,** as NOTES.md says. With that rule for all shopping and no meddling, it was left hanging 8 times in 180 days, counted before these fixes. The stall is shown.
- **At a shared landing, the older loop is served first.** String Bakery-Well again, and two sacks of potatoes on Grocer-Well take the water that a loaf needs in the same minute. The player can prevent it with "for bread". It's now a question in NOTES.md.
- **`x` can't be undone, and selects another loop,** so pressing it twice takes two down. The rope comes back, but the rules don't.
