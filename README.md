# Who Crosses First

A game for the terminal. Thousands of wildebeest gather at a river, and each has to see a certain
number of others crossing before it will follow. Open paths through the brush, ease the banks and
lay grazing, so that nine in ten get over before the flood, without a crush. A replay shows who
encouraged whom and why each crossing ended. Rewind and change the bank, and the day branches.

    stet build
    tmp/main

It needs a terminal of 80 by 24 with Braille characters, and draws twice as large from 160 by 42.

## Playing
| Key | What it does |
|-|-|
| Arrows, or `h` `j` `k` `l` | Move the cursor. With Shift, five tiles |
| `p` `e` `g` | Open a path, ease a bank, lay grazing |
| `x` | Take back work that was done at this moment |
| `v` | Light up what can be seen from the cursor |
| Space, `f` | Run or pause, change the speed |
| `[` `]` `,` `.` | Go back or on by two seconds, or by a tenth |
| `r` `n` | Go to dawn, or to the end of the day |
| `w` | Replay the crossings |
| `b` | Compare the branches |
| `m` `?` `q` | Choose one of the four rivers, help, quit |

In the replay, ◆ marks a leader, ● an animal that tipped others into going, and ○ one that didn't.
`+12` counts all who followed from it. Below the tree are the animals that the selected one saw.

For a first game, press Enter and Space, and watch six go. Press `w` to see why nobody followed, and
Esc. Then type `rplpkkhhe`, which rewinds, opens two paths and eases a bank, and press Space again.
When the herd is over, `b` shows both tries.

## What's proved
- In each tick, an animal enters the water only if the swimmers that it can see number at least its
  threshold, plus the current, less its hunger.
- Each animal that enters gets a record, which lists exactly those swimmers: none added, none missing
  and none twice.
- Neither a tick nor work on the bank changes the herd's total, and the counts of waiting, swimming,
  swept and across add up to it. A swept animal counts down each tick and then rejoins, and there's
  no verdict while any is swimming or swept.
- The work on a bank never costs more than its budget, and a refused tool leaves the land as it was.

## What's only tested
- Which tiles can be seen from which, and how strong the current is. The proofs take those as given.
- That the replay's screen shows the whole of each record, who tipped whom, and why a crossing ended.
- That rewinding shows what happened, and that a new branch leaves the others alone. These are
  compared with a model that keeps every tick.
- That each river can be won, and that none is won by watching.
- Walking, swimming, jams, the drawing and the keys.
