# Reviews

## 2027-01-07, at 6713757
Three bugs, all about the save file. I found none in the rules of play or in taking back.

### What I tried
All of it was on the built program, through a terminal.
- Sixty whole games of random keys, compared at every move with a model written from NOTES.md: the clock, purse, pack, prices, tolls, takings and closing accounts. They had about 1,000 bluffs, 180 trades taken back, and 800 kills and restarts. The model read what the villagers paid off the screen, so it didn't check their routes.
- A win, the same win with every `B` and `C` taken back and made again, and `u` at the ending, behind a question, after a failed save, and after signals and a closed terminal.
- The longest seeds, odd folder names and homes, windows from 1 by 1 to 1,000 by 300, pasted keys, the program piped into itself, and a log of 5,000 games (2 ms a key).
- A save that's cut short, removed, replaced or linked, and a folder that's linked, nested, moved, copied back or made anew.

### Bugs
Each starts with empty folders.

**1. A save that's put in the folder while the program is open is destroyed by the next move.** That's what restoring a backup, or bringing a save from another machine, would meet.
- Input: run `--seed 1 --saves A`, and press Enter and `b a y B → q`. A now has a game at 8:20, and "Played 1". Start `--seed 2 --saves B`. While its help shows, run `mv A/price-of-bridges.save B/`. Press Enter and `b q`, and start `--saves B` again.
- Right: marsh 1 and its log are still there, since she never agreed to give that game up (rule 14). They do survive if the whole folder is moved in instead (`rmdir B; mv A B`): the board then says "Not saved", and `q` asks.
- Seen: no warning, no question, and exit 0. The restart says "Welcome back to marsh 2." and "Played 0, won 0". The game and the whole log are gone. A log of two wins went the same way, and her best with it.

**2. Two copies can play one save through a link, and a game that ended leaves the log and comes back.** It needs a link to a save in a subfolder, so it's unlikely.
- Input: run `--seed 1 --saves D/mine`, and press Enter and `b q`. Run `ln -s mine/price-of-bridges.save D/`. Start one copy with `--saves D`, and another with `--saves D/mine`. In the second, press `w` a hundred times, so that its log has "Marsh 1: 1463 short", and `q`. In the first, press `w q`. Start `--saves D/mine` again.
- Right: that game is in the log once, and can't be played on (rule 13).
- Seen: both copies start, and neither warns. The restart resumes the ended game at 9:00 on day 1, with "Played 0, won 0".

**3. Two refusals at the start print an extra line that's meant for a programmer.** Nothing is lost.
- Input: `--saves O`, where O/price-of-bridges.save is a link to a good save outside O. Or `--saves q/../r`, where there's no q.
- Right: one line, as README.md says.
- Seen: two. The first begins "Limits: denied a read of", and speaks of package.stet, which a player doesn't have. For the link, it suggests writing `may read anything`.

### For the owner to decide
- **Should Ctrl-C try a failed save again?** NOTES.md says that it doesn't. With seed 1 and `→`, move the folder away, press `w` twenty times, put the folder back, and press Ctrl-C. The board did say "Not saved", but the two days are lost, where `q` would have saved them.
- **Should `q` notice that the save has gone?** With seed 1 and `b a y B →`, remove the save and press `q`. It exits with 0 and writes nothing, so the game and the log are lost, though the program still had both.
- **May a bluff leave a toll higher in later hours?** Rule 9 covers only the next change of the hour. With seed 1, `w f` and then waiting, Grub asks 2, 3, 4, 5 and 5 from 10:00 to 14:00. If she only waits, he asks 3, 2, 3, 4 and 4. Of seeds 1 to 15, only that one did so.

## 2027-01-07, a second review, at 69caf75
I found no new bug, and have two questions. The code hasn't changed since the review above, so its three bugs are still open.

### What I tried
All of it was on the built program, through a terminal, where the first review hadn't looked.
- The villagers' routes: a hundred games of random keys, beside a model that was given only the seed's draws and found the routes itself. It broke ties as the game does. At the end of each game, every troll's toll and takings matched.
- Rule 6, by searching that model for a fixed round that wins, and replaying the round in the program.
- Upgrades: 45 games begun in three older versions (d4cfe1a, ffd97f2 and a34febe), and resumed in this one beside a twin that never stopped. One reached its ending and wasn't compared. The others had the same board and takings.
- What terminals send: function, keypad, Alt and Ctrl keys, the mouse, replies to queries, broken UTF-8, and arrows that arrive in two pieces. Also six settings of TERM, NO_COLOR and LANG.
- Keys typed before the first screen, behind `q`, and as a small window grows with a question waiting. Ctrl-Z, and then a second copy, a resize, `bg` and `fg`.
- A write that fails part way, a hundred kills during a run of sales and takings back, and 3,000 keys with only 32 open files allowed. Dangling and looping links, a folder that's moved and linked back during play, and 22 odd command lines. A dangling link out of the folder prints the extra line of bug 3.

### For the owner to decide
- **Does a fixed round of quickest ways break rule 6?** The rule says that "taking the quickest way whatever it costs" can't win. With `--seed 90`, press Enter and repeat the keys below, where `^ v < >` are the arrows. She wins in the 18th round, on day 10 at 8:40, having paid 657 in tolls. She pays whatever is asked, never waits, wades or repairs, and always takes a quickest way to her next trade. In the model, the same keys win 16 of seeds 0 to 199.

      ssbbbbbbb>ccs>ccB<vmvcmmm>CmB^^sssBv<<ssM^

  I don't call it a bug. It took a search to find, its two causeways only tie with the bridges, and the round fools trolls as it goes, so it may count as outwitting them. The search found no win by bridges alone. If that's fine, the rule could say that it's about the simple player in the tests.
- **Should an arrow that arrives in two pieces count as a letter?** That can happen on a slow remote connection. With seed 1 and `B →`, send Esc, and 60 ms later `[C`, which together are `→`. She stays on Highmoot, and the board says "You sell 8 wheels of curd for 18 coins." A gap after the `[` does the same, and a gap of 30 ms is harmless. `u` takes the sale back, but only if she notices before her next crossing.
