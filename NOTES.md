# Notes

## Open questions about the spec
- **Can a loop run backward?** The spec says that a loop starts only when "one side beats the other". Here each pulley has a ratchet, so only the descending side can win. Shopping that's too heavy hangs where it is, and doesn't slide back.
- **What stops a running loop?** The spec only covers starting. Here a running loop feels half its friction, rounded down, and stops once the descending side no longer beats the climbing side plus that.
- **What's a shared landing?** Here it's any place where two loops meet, including a household's balcony. A shop's doorstep counts as a landing too.
- **Does a parcel stay for ever once it's delivered?** Here it's unpacked, and leaves the game. Rainwater isn't a parcel: it's poured by the kilo.

## Rules that must always hold
1. A resting loop starts when, and only when, the weight going down beats the weight going up plus friction.
2. All the baskets on a loop move together, or none does.
3. Nothing is lifted for free: whenever a loop moves, more weight comes down than goes up.
4. Every parcel is in exactly one basket, landing or home until it's handed over where it was meant to go, even if I take its loop down.
5. No basket clips on against the rules that I set.
6. The village tells me the truth: bread is only called warm if it came in time, and a loop that's stuck is shown as stalled.
7. I can't string more rope than I own, and taking a loop down gives all of its rope back.
