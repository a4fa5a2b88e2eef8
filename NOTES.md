# Notes

## Open questions about the spec
None.

## Rules that must always hold
1. A troll sets his toll only from crossings and signs that he has seen. He never knows my purse, my pack or my plans.
2. The toll on the sign is the toll that I pay, and it holds until the hour changes.
3. Every coin paid in toll, by me or by a villager, is in exactly one troll's takings. Coins spent on cheese or timber go to no troll.
4. My purse changes only by what I earn and spend, and I never owe anything.
5. A move that's refused costs me nothing, and no move counts once the game is over.
6. I win by earning the boat's price within ten days. Outwitting the trolls can do that, even by a fixed round that fools them on its way, and the tests' simple player, who ignores tolls, can't.
7. Whatever a troll took in the last two hours, he treats his trade as slow just when he took nothing, or less than half of what he took in the hour before. Half is exact, so 4 after 9 is slow, and 4 after 8 isn't.
8. Only paying a troll raises his floor, and slow trade alone never takes his toll below it. The floor opens at 1 and drops by a coin every four hours, and only paying him restarts the four. A bluff or a price war ignores it, and it then becomes the lower of his new toll and what it would have been.
9. When the hour changes after I go round a troll, neither his toll nor his floor is higher than it would have been had he not seen that detour.
10. The times that the board gives for planks and tides are exact, and none is past the end of the game.
11. A trade and its taking back leave my purse, my pack and every price exactly as they were. Taking back never changes the clock, where I stand, or anything about a troll.
12. Stopping and resuming, anywhere and however often, changes nothing: the same moves give the same game, down to what each troll remembers.
13. Every game whose end was saved is in the log exactly once, and can't be played on, whenever the program is killed.
14. A saved game is never lost or replaced until it ends or I agree to give it up, and the program never writes over a save that it didn't read or write itself. README.md gives the one limit.
15. If `q` quits without asking, the next start finds my game and my log.
16. A refused start prints one line, and changes nothing. README.md gives the two limits.

## Other rules
These are the ones that neither SPEC.md nor README.md gives.

### The marsh
- The marsh sleeps at night, so dusk and the next dawn are one change of hour. A move that runs past dusk ends the next morning.
- Tides and planks count as they are when she sets out. Low water lasts four hours, starts at 9:00 on the first day, and comes an hour later each day.
- Villagers travel every hour by the cheapest way in tolls and time, or stay at home if it's too dear. They use footbridges but not fords, and pay as the hour ends.
- Dairies never run out.
- An odd job pays in advance, so one that wins her the boat does so on the day that she starts it, even in the last hour of day 10.
- The seed chooses the trolls' tempers, the markets' order and the villagers' errands. The map is always the same.

### Tolls
- Tolls open at 3, and stay between 1 and 99.
- After a long detour and a quick dodge in one hour, a troll goes by the long detour. If he would have posted less without a bluff, he acts as though he hadn't seen it: in his toll, his mark, his remark and the news. On a tie the bluff counts and his sign is unmarked, even where both cuts just stop at 1.
- In an hour with no payment or bluff from her, growing takings add a coin unless a rival in sight is 2 or more cheaper, and slow trade (rule 7) takes one off.
- In such an hour, a troll beside a standing footbridge cuts 2 instead, and marks his sign. A troll with slow trade who sees a marked sign 3 or more below his own cuts 1, and marks his too. That's a price war.

### The screen
- Nothing is cut off at 80 by 24, even with the longest seed. If the hour's news needs the last row, the list of keys gives way.
- The chart shows her every sign. The hour's news stays up until her next move that takes time, even if she takes back a trade or resumes the game.
- A standing footbridge's line says when it washes out, as in "Bears 2 wheels till 9:00." or "Bears 2 wheels till 10:00 tomorrow." For planks and tides alike, an ordinary dusk is "8:00 tomorrow". Planks that stand to the end of day 10 say "till dusk", and once the last low water is over the board says "No more low water".
- Taking back says "Taken back: you sold 8 wheels of curd for 18 coins." or "Taken back: you bought 1 wheel of marbled for 9 coins." With nothing to take back, it's refused: "There's no trade to take back."
- A resumed game opens on its board, with "Welcome back to marsh 1." With no game under way, the program opens on the help.
- The question before giving up is "Give up marsh 1 on day 3?" `y` ends that game and opens the new board, `n` or Esc returns to it, and `q` quits and keeps it. No other key counts meanwhile. In a window that's too small, the question waits.
- The log begins "Played 3, won 1". An empty one has "Played 0, won 0" and "No games yet."
- Her best counts the game that has just ended. It's "A new best" only if it beat an older one, so neither a first win nor a tie is.

### Saving
- A refused move doesn't put a game under way, and doesn't try a failed save again. Taking back and giving up do try.
- "Not saved" stays up even in the next game. A `q` that can't put back a missing save counts as a save that failed.
- The program knows its save by the bytes. A copy of the one that it last read or wrote counts as its own, and an earlier one from the same game doesn't.
- The folder is made only as the program starts, and only if there's a terminal to play on. A missing home folder is never made. If the folder goes during play, saves fail until there's one again that no other copy is using or has saved in.
- In a save from before there was a `u`, the trades already made are final.
