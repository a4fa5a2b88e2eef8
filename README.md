# The Price of Bridges
A terminal game. You peddle cheese across nine islands joined by troll bridges, and have ten market days to save 1,500 coins for a boat. Every hour each troll revises his toll from his takings, the signs nearby and what he has seen you do. Pay him and he asks for more. So go the long way round to fake indifference, wade a ford at low water, or repair a free footbridge and start a price war.

    stet build
    tmp/main               # the game that you left, or else a new marsh
    tmp/main --seed 7      # the same marsh every time
    tmp/main --saves DIR   # keep the game and the log in another folder

It needs a UTF-8 terminal of at least 80 by 24. Time passes only when you move, and the first page explains the rules.

| Key | What it does |
|-|-|
| arrows | Take the bridge or causeway in that direction |
| `f`, `p` | Wade the ford, or take the footbridge's planks |
| `r` | Repair the footbridge |
| `b`, `B` | At a dairy, buy one wheel, or as many as you can |
| `c`, `s`, `m` | Sell a wheel of curd, smoked or marbled. A capital sells all of it |
| `u` | Take back your latest trade, which is all that one key bought or sold. Each further `u` takes back the one before, as far back as the last move that took time |
| `w`, `o` | Wait for the hour to change, or do an hour's odd jobs |
| `n`, `a` | Start a new marsh, or this one again |
| `t`, `l`, `?`, `q` | The trolls' takings, the log, help, quit |

A terminal sends an arrow as Esc, then `[` or `O`, then a capital, and on a slow connection those can arrive apart. So after Esc and then `[` or `O`, an `A`, `B`, `C` or `D` does nothing, however long the gaps, unless they came fast enough to be read as an arrow. Its Esc may still close a page or a question. Other keys that arrive in pieces may still count as letters.

## Saving, and the log
Each move is saved before the screen shows it, so you can quit, press Ctrl-C or close the terminal, and the next start resumes your game, with all that you could still take back. One game is under way at a time, from its first move until it ends, even if you take that move back. `n`, `a` and a different `--seed` ask before they give it up.

The log counts every game that has ended, and lists the latest fifteen. Each ending gives your best on that marsh, if you've ever won it: the earliest that you began a winning move.

Both are kept in the file price-of-bridges.save, in the folder `.price-of-bridges` in your home folder, or in the one that `--saves` names. The folder is made if it's missing, and the program can touch nothing outside it.

- If there's no folder that it can make or read, if what's saved is damaged, or if another copy is already running there, the program says so in one line, changes nothing and exits with 1. To start afresh after damage, remove the file that it names. The log goes with it.
- A save that's a symbolic link is refused in the same way, wherever it leads. Give `--saves` the folder that has the save itself. That folder may be reached through a link.
- If the path goes into a folder and back out by `..`, only its last folder is made. So `q/../r` needs q, and `q/../s/t` needs s too. `../s/t` needs neither.
- Two refusals are less tidy. A path such as `link/..`, which goes through a link inside a folder that the program may use, can get a line from the runtime before the program's own. And if the disk refuses one of several new folders, as for a name that's too long, those above it stay.
- If a save fails during play, the move stands, and the board or the ending says "Not saved". Each later move tries again, and so does `q`, which asks before quitting if that fails too. The first save that works catches up on everything.
- With a game under way or any game in the log, `q` makes sure that they're saved. If the save has gone, it writes it again, and if it can't, it asks "Quit without saving?" Ctrl-C stops at once, and neither looks nor tries again.
- The program replaces only the save that it last read or wrote, or writes one where there's none. If you put anything else under that name during play, even a damaged file or a link, it's left as it is, and saves fail until you take it away. So to restore a save, quit first.
- There's one limit to that. The program looks at the old save just before it renames the new one over it, and a file that arrives in the instant between is lost.

## What's proved
The rules under the headings below are proved. They all rely on four things that are only tested:
- **The keys:** that each makes the right move, that `B`, `C`, `S` and `M` come to the same as trading a wheel at a time, and that looking at another page changes nothing.
- **The screen:** that its figures and messages are the game's.
- **The disk:** that every move is saved, that the next start finds the same game and log, that `q` makes sure of that, and that no save is written over by mistake.
- **That no move crashes or hangs.**

### The trolls
- **Trolls can't see your purse.** Two peddlers with any purses and packs, who make the same move from the same place in the same marsh, leave every troll in the same state. Buying and selling change nothing for any troll.
- **Trolls can't see your plans.** Whatever move you're making as the hour changes, a troll whom you aren't paying posts the toll that he would have if you'd sat and waited. One whom you are paying adds 1, 2 or 3 by his temper, up to 99.
- **A troll sees you just where and when you stand on one of his banks,** as you set out and as you arrive. He thinks that you went round him just when he sees you on one bank and then the other within three hours, unpaid. If a move starts and ends elsewhere, he can't tell it from your sitting still.
- **A troll goes by what he sees.** He revises his toll once at each change of the hour, from his own takings and memories, the signs on his own two banks and any footbridge beside him, and nothing else. That he reads the signs rightly, and notices the footbridge, is only tested.
- **A troll knows slow trade.** In an hour when you neither pay him nor go round him, and no footbridge stands beside him, he treats his trade as slow just when he took nothing, or less than exactly half of what he took in the hour before. He then takes a coin off, unless he's down to the floor that you taught him and sees no price war to join.
- **Slow trade alone never takes a toll below that floor.** The floor is the toll that he posted after you last paid him, until time wears it down, or a bluff or a price war takes his toll below it.
- **Only paying a troll raises his floor,** or restarts the four hours in which it wears down by a coin.
- **A bluff never raises his next toll.** When the hour changes after you go round a troll, neither his toll nor his floor is higher than if he hadn't seen that detour, whatever else happened in the hour. In later hours his toll can be higher.
- **The deepest cut counts, and cuts never add up.** A quick dodge leaves two thirds of his toll and a long detour half, rounded down but at least 1, and after both he goes by the long detour. If he would have posted less without the bluff, he's just as if he hadn't seen it. Paying him later in the hour wipes a bluff out.

### Your money
- **A posted toll holds until the hour changes.** A crossing costs exactly what was posted as you set out. While the game lasts, a troll lets you over just when you're on his bank and have that much.
- **Every coin of your tolls goes to the troll whose bridge you crossed,** and to no other. Cheese and timber put nothing in any troll's takings.
- **So does every coin of the villagers'.** As the hour ends, each troll gets his posted toll for each time that a villager's route crosses his bridge, and nothing else from them. Finding those routes is only tested.
- **Your purse is what you started with, plus your earnings, less your spending,** and no move overdraws it. A wheel costs its dairy's price, timber costs 15, an odd job pays 2, and a sale pays the going price and takes that wheel from your pack. Each sale takes a coin off that price for the day, down to 1, and nothing else that you do moves a price, except taking a sale back. Working out the day's opening prices is only tested.

### Taking back
- **A trade and its taking back leave your purse, your pack, your accounts and every price exactly as they were,** however many wheels it moved, and however many later trades you took back first.
- **Taking back never changes the clock, where you stand, or anything about a troll.**
- **You can take back your trades as far as the last move that took time, and no further.** A refused move makes no difference to that, and nothing can be taken back once the game is over, not even the sale that won it.

### Moves, and winning
- **A move is refused just when it should be:** the game is over, you can't pay, you aren't at the right place, the way is closed or the planks already stand, or your pack is too full or lacks that cheese. A move that's refused changes nothing in the game. The times of low water are only tested.
- **A move that's allowed is made just once.** Buying or selling all that you can goes on until the rules refuse another wheel.
- **A repair raises that footbridge and no other,** and it stands for exactly ten changes of the hour.
- **You win just when your purse holds 1,500 coins or more,** and otherwise lose just when ten days have passed. A win counts for the time at which you began the winning move. Each move takes the time that NOTES.md gives it.

### The log and the save
- **A game goes in the log once, just when a move ends it or you give it up,** with its marsh and how it ended, and the older entries stay as they were. The record that's made for saving has the whole log, and the whole game from its first move until it ends, but never after.
- **Starting with any seed, or asking for a new board, changes neither the game under way nor the log.** That only `y` then gives the game up is only tested.
- **Your best on a marsh is your earliest win there in the whole log.** Whether it's called a new best is only tested.
- **A save with any one byte changed is never read as a game.** Other damage, and what the program then says, are only tested.

## What's only tested
Besides the jobs named above: how far a toll moves for any other reason, and the order of the markets. Whole games, some with trades taken back, are compared move by move with a plain version of the rules in src/model.tests. It shares the map, the seed's draws and the villagers' choice of route with the real game, and the routes have tests of their own.

The keys and the screen are tested through whole games, including that the chart's signs and the list of ways out show the toll that you pay. Each move's key is also pressed on every island with every possible load of cheese, and has to make the move that the help gives it. Arrows are sent in pieces, among other keys and behind pages and questions. The board's times for planks and tides are tested at every moment of the ten days, against when the way really opens or closes. The balance is tested too: on eight marshes, a simple player who ignores tolls doesn't save half a boat, and one who uses detours, fords and repairs wins in the last three days. But a careful trader can win with no tricks, by spreading her custom over the trolls.

Saving is tested on five whole games, each saved and resumed at every move beside a twin that never stops, and on three more in which trades are taken back. The real program also runs on a simulated machine, with two copies at once, a full disk, and a folder that's moved away during play. There a kill, a power cut or a disk error strikes during the save of a first move, a later move, a last move, taking back and giving up. The next start has to find the game and the log as they were just before or just after it, and after it if the screen showed it with no warning.

On that machine the save is also removed, replaced, damaged and linked, before a move and before `q`, and another save arrives at each file operation of a move. The built program is started with some 400 odd paths, to see what a refusal prints and leaves behind.

## The code
src/game.stet has the peddler's moves, src/marsh.stet the world around her, and src/troll.stet one troll's mind. src/view.stet has the layout and the keys, and src/arrows.stet spots a slow arrow. src/logbook.stet has the log, src/saved.stet what's saved, and src/folder.stet the disk. saved/ records the saved types, so run `stet accept` after changing one. NOTES.md lists the rules.
