# The Price of Bridges
This is a game for the terminal. You peddle cheese across nine islands that are joined by troll bridges, and you have ten market days to save 1,500 coins for a boat. Every hour, each troll revises his toll from what he has seen. If you pay him, he asks for more, so it can be worth going the long way round to fake indifference.

## Try it
You need Stet to build the game, and a UTF-8 terminal of at least 80 by 24 to play it. These commands open marsh 1 in a scratch folder, so they leave any game of yours alone.

    stet build
    tmp/main --seed 1 --saves "$(mktemp -d)"

The first page explains the rules. Press Enter to leave it, and then press these keys.

| Key | The board says | Time | Purse |
|-|-|-|-|
| `B` | You buy 8 wheels of curd for 24 coins. | 8:00 | 16 |
| `→` | You pay Grub 3 coins. | 8:20 | 13 |
| `↓` | You pay Ogden 3 coins. | 8:40 | 10 |
| `C` | You sell 8 wheels of curd for 52 coins. | 8:40 | 62 |

You're now on Midden, where today's market is. The top of the board looks like this, with each troll's toll under his name and the prices on the right.

```
Day 1 of 10  8:40  Low water at 9:00                         Purse 62  Boat 1500
▗▟  curd   ▙▖ Grub  ▗▟         ▙▖ Snag  ▗▟ marbled ▙▖  Sells for  curd smok marb
█  Curdle   █═   3 ═█ Highmoot  █═   3 ═█ Mouldwarp █  Curdle        3   14   15
▝▜         ▛▘·······▝▜         ▛▘┼╴ ╷ ╶┼▝▜         ▛▘  Highmoot      5   12   12
    ╰───╮       ~         ║Ogden    ~     :   ║Nettle  Mouldwarp     7   10    9
   ╭────╯         ~        3          ~   :    3       Eelpie        5   12   18
   ╰──╮        ~          ║        ~      :   ║        Midden        2   15   22
▗▟         ▙▖Bodkin ▗▟ MARKET  ▙▖ Murk  ▗▟         ▙▖  Heronry       9    8   12
█  Eelpie   █═   3 ═█  Midden   █═   3 ═█  Heronry  █  Gullrock      7   10   21
▝▜         ▛▘┼╴ ╷ ╶┼▝▜  @ you  ▛▘       ▝▜         ▛▘  Saltquay      9    8   18
```

Press `w` to see Grub and Ogden put their tolls up, and `q` to quit. For a game that's kept in your home folder, run `tmp/main` by itself. It resumes the game that you left, or else draws a new marsh. The same `--seed` always gives the same marsh.

## How to play
| Key | What it does |
|-|-|
| arrows | Take the bridge or causeway in that direction. |
| `f`, `p` | Wade the ford, or take the footbridge's planks. |
| `r` | Repair the footbridge. |
| `b`, `B` | At a dairy, buy one wheel, or as many as you can. |
| `c`, `s`, `m` | Sell a wheel of curd, smoked or marbled. A capital sells all of it. |
| `u` | Take back your latest trade. |
| `w`, `o` | Wait for the hour to change, or do an hour's odd jobs for 2 coins. |
| `n`, `a` | Start a new marsh, or start this one again. |
| `t`, `l`, `?` | See the trolls' takings, the log or the help. |
| `q` | Quit. |

You start on Curdle with 40 coins, and your pack holds eight wheels. You win the moment that your purse holds 1,500 coins, wherever you are. Unsold cheese counts for nothing.

- **Trading** takes no time. Every island buys every cheese, and pays more the further it is from the dairy. The day's market pays half as much again, rounded down. Each sale takes a coin off that price until dawn, down to 1.
- **Time** passes only when you move, and a day runs from 8:00 to 18:00. A bridge takes 20 minutes, a ford or a footbridge 40, and a causeway 60. Only bridges have tolls, and you can wade a ford only at low water.
- **Paying a troll** makes him add 1, 2 or 3 to his toll when the hour changes, by his temper, however often you crossed. The new toll becomes his *floor*, which he holds out for when trade is slow.
- **To bluff a troll,** leave one of his banks and turn up on the other within three hours, without paying him. When the hour changes, he cuts his toll to two thirds if you took under an hour, and otherwise to half, rounded down. Paying him before then wipes the bluff out.
- **Repairing a footbridge** costs 15 coins and an hour, and starts a price war. It stands for ten changes of the hour, and bears you with at most two wheels.
- **Taking back** is free. A trade is all that one key bought or sold, and each `u` undoes one more, as far back as the last move that took time. You can't take back the sale that wins the boat.

NOTES.md has the finer rules.

## Saving, and the log
Each move is saved before the screen shows it, and so are taking back and giving up. So you can quit, press Ctrl-C or close the terminal, and the next start resumes your game, with all that you could still take back.

One game is under way at a time, from its first move until it ends, even if you take that move back. `n`, `a` and a different `--seed` ask before they give it up.

The log counts every game that has ended, and lists the latest fifteen, newest first. Each ending gives your best on that marsh, if you've ever won it. That's the earliest time at which you began a winning move.

The game and the log are kept in the file price-of-bridges.save. It's in the folder `.price-of-bridges` in your home folder, or in the one that `--saves DIR` names. The folder is made if it's missing, and the program can touch nothing outside it.

### If something goes wrong
- If there's no folder that the program can make or read, if the save is damaged, or if another copy is already running there, it says so in one line, changes nothing and exits with 1. To start afresh after damage, remove the file that it names. The log goes with it.
- If a save fails during play, the move stands, and the board or the ending says "Not saved" until a save works. Each later move tries again, and the first save that works catches up on everything.
- With a game under way or any game in the log, `q` makes sure that they're saved. If the save has failed or gone, it writes it again, and if it can't, it asks "Quit without saving?" Ctrl-C stops at once, and neither looks nor tries again.
- The program replaces only the save that it last read or wrote, or writes one where there's none. If you put anything else under that name during play, even a damaged file or a link, it's left as it is, and saves fail until you take it away. So to restore a save, quit first.

## Rare limits
- The program looks at the old save just before it renames the new one over it. A file that arrives in the instant between is lost.
- A save that's a symbolic link is refused at the start, wherever it leads. Give `--saves` the folder that has the save itself. That folder may be reached through a link.
- If the path for `--saves` goes into a folder and back out by `..`, only its last folder is made. So `q/../r` is refused unless q is there, and `q/../s/t` unless s is there too. `../s/t` needs neither.
- Two refusals are less tidy than the rest. A path such as `link/..`, which goes through a link inside a folder that the program may use, can get a line from the runtime before the program's own. And if the disk refuses one of several new folders, as for a name that's too long, those above it stay.
- A terminal sends an arrow as Esc, then `[` or `O`, then a capital, and on a slow connection those can arrive apart. An `A`, `B`, `C` or `D` that ends such an arrow does nothing, however long the gaps, though its Esc may still close a page or a question. Other keys that arrive in pieces may still count as letters.

## What's proved, and what's only tested
`stet prove --thorough` proves the rules in this list, for every game.

- **The trolls.** A troll can't see your purse, your pack or your plans, and he sees you only on his own banks. He revises his toll once an hour, from his own takings and memories, the signs on those banks and any footbridge beside him. Only paying him raises his floor, and slow trade alone never takes his toll below it. A bluff never leaves his next toll higher than it would have been, though it can a later one. Only the deepest cut counts, so cuts never add up.
- **Your money.** A posted toll holds until the hour changes, and a crossing costs what was posted as you set out. Every coin of toll, yours or a villager's, goes to the troll whose bridge was crossed. Your purse changes by just what each move costs or pays, and is never overdrawn.
- **Taking back.** It restores your purse, your pack, your accounts and every price exactly. It never changes the clock, where you stand or anything about a troll.
- **Moves, and winning.** A move is refused just when the game is over, you can't pay, or your place, your pack or the state of the way rules it out. A refused move changes nothing, and any other takes the time given above. You win just when you have 1,500 coins, and otherwise lose just when ten days have passed.
- **The log and the save.** A game goes in the log once, just when it ends or you give it up, and your best is your earliest win on that marsh. The record that's made for saving has the whole log and any game under way. A save with any one byte changed is never read as a game.

The rest is only tested, by `stet test --thorough --scripts`.

- **What the proofs rely on.** Tests alone show that each key makes the right move, that `B`, `C`, `S` and `M` come to the same as trading a wheel at a time, that the screen tells the truth, and that no move crashes or hangs.
- **The other rules of play.** These include how a troll reads the signs and notices a footbridge, how far brisk trade or a footbridge moves his toll, the villagers' routes, the tides, the markets' order and the day's opening prices. Whole games are compared, move by move, with a plain model of the rules. It shares the map, the seed's draws and the villagers' routes with the real game.
- **Everything on the disk.** The real program runs on a simulated machine, where a kill, a power cut or a disk error strikes during a save, and where the save is removed, replaced and damaged. The built program is also started with some 400 odd paths.
- **The balance.** On eight marshes, a simple player who ignores tolls doesn't save half a boat, and one who uses detours, fords and repairs wins in the last three days. A careful trader can also win with no tricks, by spreading her custom over the trolls.

## The code
These files are all in src/.

| Job | Files |
|-|-|
| The rules | game.stet has the peddler's moves, marsh.stet the world around her, and troll.stet one troll's mind. They use clock.stet, delta.stet (the map), market.stet and villagers.stet. |
| The screen | view.stet has the layout and the keys, and app.stet the state behind them. chart.stet, panels.stet, pages.stet and news.stet draw and word the parts, and arrows.stet spots a slow arrow. |
| Saving | saved.stet says what's saved, logbook.stet has the log, and folder.stet locks the folder and writes the file. held.stet lets the view reach that folder, as a `Store`. |
| Starting | main.stet reads the options, opens the folder and takes over the terminal. |

saved/ records the saved types, so run `stet accept` after changing one. AGENTS.md says where each subject is tested.
