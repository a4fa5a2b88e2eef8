# Notes

## Open questions about the spec
None.

## Rules that must always hold
1. A troll sets his toll only from crossings and signs that he has seen. He never knows my purse, my pack or my plans.
2. The toll on the sign is the toll that I pay, and it holds until the hour changes.
3. Every coin paid in toll, by me or by a villager, is in exactly one troll's takings. Coins spent on cheese or timber go to no troll.
4. My purse changes only by what I earn and spend, and I never owe anything.
5. A move that's refused costs me nothing, and no move counts once the game is over.
6. I win by earning the boat's price within ten days. Outwitting the trolls can do that, and the tests' simple player, who ignores tolls, can't.
7. Whatever a troll took in the last two hours, he treats his trade as slow just when he took nothing, or less than half of what he took in the hour before. Half is exact, so 4 after 9 is slow, and 4 after 8 isn't.
8. Slow trade alone never takes a toll below the floor that I have taught him.
9. When the hour changes after I go round a troll, neither his toll nor his floor is higher than it would have been had he not seen that detour.
10. Only paying a troll raises his floor.
11. The times that the board gives for planks and tides are exact, and none is past the end of the game.
12. Stopping and resuming, anywhere and however often, changes nothing: the same moves give the same game, down to what each troll remembers.
13. Every game whose end was saved is in the log exactly once, and can't be played on, whenever the program is killed.
14. A saved game is never lost or replaced, until it ends or I agree to give it up.
15. A trade and its taking back leave my purse, my pack and every price exactly as they were.
16. Taking back never changes the clock, where I stand, or anything about a troll.
17. The program never writes over a save that it didn't read or write itself. README.md gives the one limit.
18. If `q` quits without asking, the next start finds my game and my log.
19. A refused start prints one line, and changes nothing. README.md gives the two limits.

## Other rules
- A day runs from 8:00 to 18:00. A move that runs past dusk ends the next morning.
- The trolls revise their tolls every hour of daylight. The marsh sleeps at night, so dusk and the next dawn are one change of hour.
- A bridge takes 20 minutes, a ford or a footbridge 40, and a causeway 60. Tolls, tides and planks count as they are when she sets out.
- Low water lasts four hours, starts at 9:00 on the first day, and comes an hour later each day.
- Tolls open at 3, and stay between 1 and 99. The chart shows her every sign, though a troll reads only those on his own banks.
- After an hour in which she paid him, a troll adds 1, 2 or 3 by his temper, however often she crossed. That toll becomes his floor, which opens at 1.
- If he sees her on one bank and then on the other within three hours, and she hasn't paid him between, he cuts his toll: to two thirds if she took under an hour, and otherwise to half, rounded down either way. Paying him later in that hour wipes out the bluff.
- The deepest cut counts, and cuts never add up. After a long detour and a quick dodge in one hour, he goes by the long detour. If he would have posted less without the bluff, he acts as though he hadn't seen it: in his toll, his mark, his remark and the news. On a tie the bluff counts and his sign is unmarked, even where both cuts just stop at 1.
- After a bluff, his floor is the lower of his new toll and what the floor would have been without the bluff.
- In other hours, growing takings add a coin unless a rival in sight is 2 or more cheaper. Slow trade (rule 7) takes one off, but not below his floor. That floor drops by a coin every four hours, and only paying him restarts the four.
- In those hours, a troll beside a standing footbridge cuts 2 instead, and marks his sign. A troll with slow trade who sees a marked sign 3 or more below his own cuts 1, and marks his too. Both ignore the floor.
- Villagers travel every hour by the cheapest way in tolls and time, or stay at home if it's too dear. They use footbridges but not fords, and pay as the hour ends.
- A repair costs 15 coins and an hour. The footbridge stands for ten changes of the hour, and bears her with at most two wheels.
- A standing footbridge's line says when it washes out, as in "Bears 2 wheels till 9:00." or "Bears 2 wheels till 10:00 tomorrow.", and is never cut off. For planks and tides alike, an ordinary dusk is "8:00 tomorrow". Planks that stand to the end of day 10 say "till dusk", and once the last low water is over the board says "No more low water".
- She starts on Curdle with 40 coins, and her pack holds eight wheels. Trading takes no time, and dairies never run out.
- Every island buys every cheese, for more the further it is from the dairy. The day's market pays half as much again, rounded down. Each sale takes a coin off that price until dawn, down to 1.
- A trade is all that one key bought or sold. `u` takes back her trades, latest first and for free, as far back as the last move that took time. The accounts leave out a trade that's taken back.
- The sale that wins the boat ends the game, so it can't be taken back (rules 5 and 13).
- What she can take back is saved with the game (rule 12). In a save from before there was a `u`, the trades already made are final.
- Taking back says "Taken back: you sold 8 wheels of curd for 18 coins." or "Taken back: you bought 1 wheel of marbled for 9 coins.", and then any of the hour's news that was showing. With nothing to take back, it's refused: "There's no trade to take back."
- An odd job takes an hour and pays 2 coins in advance, so she's never stranded. One that wins her the boat does so on the day that she starts it, even in the last hour of day 10.
- She wins the moment that her purse holds 1,500 coins, wherever she is. Unsold cheese counts for nothing.
- A careful trader may win without a bluff, a ford or a repair, since shopping among the trolls is one way to outwit them. So may a fixed round that fools trolls on its way.
- The seed chooses the trolls' tempers, the markets' order and the villagers' errands. The map is always the same.
- The hour's news is never cut off. If it needs the last row, the list of keys gives way.
- A game is under way from its first move, even a purchase that she takes back (rule 14), until it ends. A refused move doesn't count. Each move is saved before the screen shows it, and so are taking back and giving up.
- Started with no seed or the saved game's, the program opens on that game's board, with "Welcome back to marsh 1." and any of the hour's news that was showing. With no game under way, it opens on the help.
- With a game under way, `n`, `a` and a different `--seed` ask "Give up marsh 1 on day 3?" `y` ends it and opens the new board, `n` or Esc returns to it, and `q` quits and keeps it. No other key counts meanwhile. In a window that's too small, the question waits.
- The log begins "Played 3, won 1", counting every game that has ever ended, and lists the latest fifteen, newest first. An empty one has "Played 0, won 0" and "No games yet."
- A win's time is when she began the winning move, and her best on a marsh is her earliest win there. Both endings show it, counting this game. It's "A new best" only if it beat an older one, so neither a first win nor a tie is.
- After a save fails, the board or the ending says "Not saved" until one succeeds, even in the next game. Each move tries again, as do taking back, giving up and `q`, which asks "Quit without saving?" if that fails too. A refused move and Ctrl-C don't try. A `q` that can't put back a missing save counts as a save that failed.
- The program knows its save by the bytes. A copy of the one that it last read or wrote counts as its own, and an earlier one from the same game doesn't.
- The folder is made only as the program starts, and only if there's a terminal to play on. A missing home folder is never made. If the folder goes during play, saves fail until there's one again that no other copy is using or has saved in.
- Nothing is cut off at 80 by 24, even with the longest seed.
