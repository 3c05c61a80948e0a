# Who Crosses First

A game for the terminal. Thousands of wildebeest gather at a river, and each has to see a certain
number of others crossing before it will follow. Open paths through the brush, ease the banks and
lay grazing, so that nine in ten get over before the flood, without a crush. A replay shows who
encouraged whom and why each crossing ended. Rewind and change the bank, and the day branches.

    stet build
    tmp/main

It needs a terminal of 80 by 24 with Braille characters, and draws twice as large from 160 by 42.

## Playing
| Key | What it does |
|-|-|
| Arrows, or `h` `j` `k` `l` | Move the cursor. With Shift, five tiles |
| `p` `e` `g` | Open a path, ease a bank, lay grazing |
| `x` | Take back work that was done at this moment |
| `v` | Light up what can be seen from the cursor |
| Space, `f` | Run or pause, change the speed |
| `[` `]` `,` `.` | Go back or on by two seconds, or by a tenth |
| `r` `n` | Go to dawn, or to the end of the day |
| `w` | Replay the crossings |
| `c` | In the replay, go to the tile where jams swept the most away |
| `b` | Compare the branches |
| `d` | Among the branches, forget the selected one for good. It asks first, and `y` says yes |
| `m` `?` `q` | Choose one of the four rivers, help, quit |

Keys that you type while the game is busy wait their turn. But a terminal sends an arrow or another
special key as Esc and a few characters. So if Esc reaches the game together with `[`, `O`, or `]` and a
digit, they're taken for one such key, and the next key or few may be lost with them. That takes typing
them within a twentieth of a second, a link that stalls, or a moment when the game can't listen, such
as the third of a second that `n` may take.

In the replay, ◆ marks a leader, ● an animal that tipped others into going, and ○ one that didn't.
`+12` counts the other animals that followed from it, each once. Below the tree are the animals that
the selected one saw. If jams swept any of the crossing away, a line above the tree counts those
sweeps, and says when they were.

The replay says that the flood ended a crossing if its last animal went in at 89.0s or later, unless
some are still in the water, it got nine in ten across or it left nobody waiting.

For a first game, press Enter and Space, and watch six go. Press `w` to see why nobody followed, and
Esc. Then type `rplpkkhhe`, which rewinds, opens two paths and eases a bank, and press Space again.
When the herd is over, `b` shows both tries.

## Saving
The game saves by itself, so you can stop at any moment. Every branch comes back, and the menu shows
the least work that has carried each river.

| Start it with | It keeps the game in |
|-|-|
| no option | `.who-crosses-first` in your home folder |
| `--save FILE` | that file |
| `--no-save` | no file. It starts a new game, and reads nothing |

**If a save fails,** the game says why, and every screen shows NOT SAVED until one works. It tries again
at your next piece of work or new verdict, and when you quit.

**To forget one branch,** press `b`, select it, and press `d` and then `y`. Later branches are renumbered.
Those that came from it stay as they were, and are now from its parent, if it had one.

**To start afresh,** quit and remove the file, or name a new one with `--save`.

**If you put a backup back during play,** or put anything else in the file, the game leaves it alone
and its saves fail. Quit, and start again to play from the backup. It looks at the file just before it
replaces it, so only a change in that very instant can be missed.

It won't start on a file that's damaged, that's from a version with other rivers or herds, or that
another game is using. It says why, and leaves the file alone. While it runs, it keeps an empty file
beside that one, whose name ends in `.lock`. One that's left by a kill stops nobody.

The file has just the work, so going back to a river runs its days again, once. That takes about a
third of a second for each whole day at The Chute, and what branches have in common is run only once.

## What's proved
A tick is a tenth of a second, and a sweep is one time that an animal is swept away.

- **Entering.** An animal enters the water only from a way down, before the flood, and when the
  swimmers that it can see number at least its threshold, plus the current, less its hunger. A way
  down takes one animal a tick, and an animal that's ready goes in unless another takes its turn.
  A threshold never changes. Hunger never falls, and rises by at most one in a tick.
- **Sight and current.** An animal sees nine tiles in a straight line, unless brush or rock is in the
  way. The count that it acts on is never out of date. Until the flood, the current at each place
  rises by one every ten seconds.
- **The record.** A branch has one record for each time that an animal went in, and no others. It has
  the animal's true threshold, hunger and current, and lists exactly the swimmers that it could see:
  none added, none missing and none twice.
- **Who tipped whom.** The replay is built from every record, unchanged. The animal that tipped another
  is the one that made up the number it needed, and the leaders are just those who needed to see nobody.
- **Sweeps.** A branch has one record for each sweep out of a jam, with the animal's last tick and tile
  there. Each belongs to exactly one crossing, so the crossings add up to the crush count.
  That it's the right crossing is only tested.
- **Counts.** The number that went in, for a crossing or when the water empties, is never larger than
  the herd. That it's exact is only tested, as are the replay's numbers followed and tipped.
- **The total.** The herd's size never changes, and the counts of waiting, swimming, swept and across
  add up to it. A swimmer tires at every tick, so none swims for ever. One that's swept away is back
  at the bottom right 61 ticks later.
- **Jams.** A jam is 15 or more swimmers on a tile as a tick begins. Only those in one tire faster
  than a lone swimmer would, and just the sweeps out of one count toward a crush.
- **The verdict.** It comes just when everyone is across, or the flood has come and nobody is
  swimming or swept. It's a crush past one counted sweep for every twenty animals, and otherwise
  carried if nine in ten are across.
- **Rewinding.** Going back to a tick gives the herd and the land just as they were, with any
  work done at that tick. Work in the past adds a branch with the same past, and changes no other.
  Work at a branch's end changes only that moment. Running on changes nothing that has happened.
- **Forgetting.** It removes just one branch, and the others keep their order and all of their days. You
  keep your branch and moment, unless you were on that one. Then you're at the end of the next, or else
  of the last. If every branch's "from" was true before, none is false after. That only `d` and
  then `y` forgets one, that it's the selected one and that it never comes back are only tested.
- **Work.** It never costs more than the river's budget. Until the day is over, a tool is accepted
  just when it suits the ground and can be paid for. Work can be taken back, for its full cost, just
  at the tick when it was done. Doing or undoing it changes only its own tile, and leaves the herd and
  the crush count alone. A refusal changes nothing in any branch.
- **The saved game.** One that passes the checks for loading reads back from its bytes just as it was.
  With any one byte changed, it's refused. Whatever a file holds, no branch that's loaded or run again
  from it has more work than its river allows.
- **Saving.** A save replaces the file in one step, and only after two checks: for another game that's
  using it, and for a change by something else. What they catch is only tested.
- **Your best.** It's the least work of any branch that's marked as carried. That the marks are right is
  only tested, and the menu takes the file's word for them until that river is opened.

The proofs don't reach across a restart. That the file is given the game you played, and that its days
come back the same, are only tested. No proof covers a key or a screen, or reading a river's map, and
none shows that the game can't panic.

## What's only tested
- The replay's words, tree, list and scene, which animals make up a crossing, who followed whom,
  whether a crossing carried the herd or why it ended, its line about jams, where `c` goes, and which
  crossing `w` opens. These are compared with an onlooker who only watches the herd move.
- That the keys call the right things, that those typed ahead wait their turn, and that the figures on
  the other screens are the herd's.
- That you're told to press `x` just when taking work back would pay for a tool.
- Walking, how fast hunger rises, swimming and climbing out, with the numbers in NOTES.md.
- That every animal stays on its own ground and the day ends, whatever work is done on each river.
- That each river can be won, and that none is won by watching.
- That after a restart every branch is the same at every moment, and every key does the same. That the
  game's own saves always pass the checks for loading.
- Which branch the children of a forgotten one are from, and that `d` refuses a river's only branch.
- When the game saves, that it shows a save that failed, and what comes of a kill, a power cut, a failing
  disk or a second game. That a file which is cut short or from another version is refused.
- Reading the plans, finding routes, and drawing the map. That `v` marks just what can be seen, and
  leaves it readable, with full color, 256 colors, 16 or none.

## What's checked as it runs
Indexes and arithmetic that the compiler couldn't prove safe, and a few things that the code takes for
granted, such as that a plan is well formed, that no animal is cut off from its band, and that every
swimmer in a record or a sweep has a record of its own entry. If one fails during play, that key or
frame is undone, and the last row says so. A bad plan stops the game as it starts.

When a saved river is opened, each branch has to come out with the work, length and verdict that
the file gives it. If one doesn't, the game leaves without saving.
