# Notes

## Open questions about the spec
- "Every coin paid appears in exactly one troll's takings" is read as every coin paid *in toll*. Coins spent on cheese or timber go to no troll.
- "Every hour" is read as every hour of daylight. The marsh sleeps at night, so dusk and the next dawn are one change of hour.

## Rules that must always hold
1. A troll sets his toll only from crossings and signs that he has seen. He never knows my purse, my pack or my plans.
2. The toll on the sign is the toll that I pay, and it holds until the hour changes.
3. Every coin paid in toll is in exactly one troll's takings.
4. My purse changes only by what I earn and spend, and I never owe anything.
5. A move that's refused costs me nothing, and no move counts once the game is over.
6. I win by earning the boat's price within ten days. Outwitting the trolls can do that, and paying whatever they ask can't.
