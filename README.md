# The Price of Bridges
A terminal game. You peddle cheese across nine islands joined by troll bridges, and have ten market days to save 1,500 coins for a boat. Every hour each troll revises his toll from his takings, the signs nearby and what he has seen you do. Pay him and he asks for more. So go the long way round to fake indifference, wade a ford at low water, or repair a free footbridge and start a price war.

    stet build
    tmp/main             # a new marsh
    tmp/main --seed 7    # the same marsh every time

It needs a UTF-8 terminal of at least 80 by 24. Time passes only when you move, and the first page explains the rules.

| Key | What it does |
|-|-|
| arrows | Take the bridge or causeway in that direction |
| `f`, `p` | Wade the ford, or take the footbridge's planks |
| `r` | Repair the footbridge |
| `b`, `B` | At a dairy, buy one wheel, or as many as you can |
| `c`, `s`, `m` | Sell a wheel of curd, smoked or marbled. A capital sells all of it |
| `w`, `o` | Wait for the hour to change, or do an hour's odd jobs |
| `t`, `?`, `q` | The trolls' takings, help, quit |

## What's proved
- **Trolls can't see your purse.** Two peddlers with any purses and packs, who make the same move from the same place in the same marsh, leave every troll in the same state. Buying and selling change nothing for any troll.
- **A troll goes by what he sees.** His next toll depends only on his own memories and the signs on his own two banks. Your being on an island changes nothing for a troll who has no bank there.
- **A troll knows slow trade.** In an hour when you neither pay him nor go round him, and no footbridge stands beside him, he treats his trade as slow just when he took nothing, or less than exactly half of what he took in the hour before. He then takes a coin off, unless he's down to the floor that you taught him and sees no price war to join.
- **Slow trade alone never takes a toll below that floor.** The floor is the toll that he posted after you last paid him or went round him, until time or a price war wears it down.
- **A posted toll holds until the hour changes.** A crossing costs exactly what was posted as you set out. While the game lasts, a troll lets you over just when you're on his bank and have that much.
- **Every coin of your tolls goes to the troll whose bridge you crossed,** and to no other. What the trolls have had from villagers adds up to what the villagers paid.
- **Your purse is what you started with, plus your earnings, less your spending.** A move that's refused changes nothing, and every move is refused once the game is over.

## What's only tested
How far a toll moves for any other reason, how fast a floor wears down, that a troll notices your detours and the signs in sight, that he revises his toll once at each change of the hour, the villagers' routes, the tide, footbridges, cheese prices, when the game ends, and the screen, including that it shows the toll that you pay. So is the balance: on eight marshes, a simple player who uses detours, fords and repairs wins in the last three days, and one who pays whatever is asked doesn't save half a boat.

## The code
src/game.stet has the peddler's moves, src/marsh.stet the world around her, and src/troll.stet one troll's mind. src/view.stet has the layout and the keys. NOTES.md lists the rules.
