# Who Crosses First

This is a game for the terminal. Thousands of wildebeest gather at a river, and each has to see a
certain number of others crossing before it will follow. You shape the riverbank so that courage
spreads from the bold to the timid. You win if nine in ten get over before the flood, without so many
crowding in at once that it becomes a crush. A replay shows who encouraged whom, and you can rewind the
day to try something else.

## A first game
You need a terminal of at least 80 by 24 that can show Braille characters. From 160 by 42, the map is
drawn twice as large. Build the game, and start it:

    stet build
    tmp/main --no-save

1. Press Enter to choose the first river. Each dot is one animal, and the herd has to cross upward.
2. Press Space to let the day run. After ten seconds or so, the game says "The water is empty after 6
   went in."
3. Press `w` to see why nobody followed: "It stopped out of sight". A wall of brush hides the river
   from the rest of the herd. Press Esc to go back.
4. Press `r` to rewind to dawn. Type `plp`, which opens a path, moves the cursor right and opens
   another. Then type `kkhhe`, which moves up and left to the water's edge, and eases the bank there.
5. Press Space to run the day again, and `f` to speed it up. It ends with "Carried! 2,000 of 2,000 are
   across."
6. Press `b` to compare the two ways that the day went, and `q` to quit.

With `--no-save` you always get a new game, so these steps always work. Leave it out to keep what you
do. There are four rivers. Each can be won, and none is won by watching.

## How a day goes
A day starts at dawn, and moves on in *ticks* of a tenth of a second. The flood comes at 90 seconds,
and nobody goes in after that.

**Going in.** An animal can enter the river only from a *way down* (`//`), where the bank is gentle.
Its *threshold* is how many swimmers it has to see before it will go. The *current* adds to that number,
and grows as the water rises. Its *hunger* takes away from that number, and grows as it waits. An animal
sees nine tiles, but not through brush (`♣♣`) or rock (`▓▓`). Other animals don't block its view.

**Getting over.** Swimmers climb out quickly at a *way out* (`^^`), and slowly where the far bank is
steep. They tire with the current, and much faster in a *jam*, which is 15 or more of them on one tile.
The water turns red there. A swimmer that's worn out is swept away, which is called a *sweep*. It
rejoins the herd about six seconds later, and may go in again.

**The verdict.** The day is a *crush* if there's more than one sweep out of a jam for every twenty
animals, however many got over. An animal counts each time that it's swept. Otherwise the herd is
*carried* if nine in ten are across, and the day has *fizzled* if they aren't.

**Your work.** Each river allows you so much *work*, which you can spend while the day is paused or
running. A path through brush costs 1, and animals can walk and see along it. Easing a steep bank costs
2, and makes a way down on this side or a way out on the other. Grazing on open ground costs 3, and
draws animals together, which mixes the bold with the timid. You can take work back only at the moment
when it was done.

**Branches.** If you rewind and change the bank, the day gets a new *branch*. It has the work up to that
moment, and not what you did later. The old branch stays as it was, and you can go back to it.

## The keys
| Key | What it does |
|-|-|
| Arrows, or `h` `j` `k` `l` | Move the cursor by one tile, or by five with Shift. |
| `p` `e` `g` | Open a path, ease a bank, or lay grazing. |
| `x` | Take back the work here, if it was done at this moment. |
| `v` | Light up what can be seen from the cursor. |
| Space, `f` | Run or pause the day, and change its speed. |
| `[` `]` `,` `.` | Go back or on by two seconds, or by a tenth. |
| `r` `n` | Go to dawn, or to the end of the day. |
| `w` | Open the replay. |
| `c` | In the replay, go to the tile where jams swept the most away. |
| `b` | Compare the branches. |
| `d` | Among the branches, forget the selected one for good. It asks first, and `y` says yes. |
| `m` `?` `q` | Choose a river, show the help, or quit. |

When you forget a branch, the later ones are renumbered. Those that came from it stay as they were, and
are now from its parent, if it had one.

Keys that you type while the game is busy wait their turn, with one exception. A terminal sends an arrow
or another special key as Esc and a few characters. So if Esc reaches the game together with `[`, `O`,
or `]` and a digit, they're taken for one such key, and the next key or few may be lost with them. That
takes typing them within a twentieth of a second, a link that stalls, or a moment when the game can't
listen, such as the third of a second that `n` may take.

## The replay
A *crossing* is a group of animals that went in side by side, or saw one another swimming. The replay
shows one crossing at a time, and says why it ended. Its tree has each animal below the one that
*tipped* it, which is the one that made up the number it needed to see.

A ◆ marks a *leader*, which needed to see nobody. A ● marks an animal that tipped others into going, and
a ○ one that didn't. A number such as `+12` counts the other animals that followed from it, each once.
Below the tree are the animals that the selected one saw. If jams swept any of the crossing away, a line
above the tree counts those sweeps, and says when they were.

The replay says that the flood ended a crossing if its last animal went in at 89.0s or later, unless
some are still in the water, it got nine in ten across or it left nobody waiting.

## Saving
The game saves by itself, so you can stop at any moment. Every branch comes back, and the menu shows
the least work that has carried each river.

| Start it with | It keeps the game in |
|-|-|
| no option | `.who-crosses-first` in your home folder |
| `--save FILE` | that file |
| `--no-save` | no file. It starts a new game, and reads nothing |

**To start afresh,** quit and remove the file, or name a new one with `--save`.

**Going back to a river** runs its days again, once, since the file has just the work. That takes about
a third of a second for each whole day at The Chute, which has the largest herd. What branches have in
common is run only once.

**If a save fails,** the game says why, and every screen shows NOT SAVED until one works. It tries again
at your next piece of work or new verdict, and when you quit.

**If you put a backup back during play,** or put anything else in the file, the game leaves it alone
and its saves fail. Quit, and start again to play from the backup. It looks at the file just before it
replaces it, so only a change in that very instant can be missed.

**The game won't start** on a file that's damaged, that's from a version with other rivers or herds, or
that another game is using. It says why, and leaves the file alone. While it runs, it keeps an empty
file beside that one, whose name ends in `.lock`. One that's left by a kill stops nobody.

## What's proved
The game is written in Stet, whose compiler proves that each of these holds in every case. Run
`stet prove --thorough` to see that. No proof covers a key, a screen or the reading of a river's map,
none reaches across a restart, and none shows that the game can't panic.

- **Entering.** An animal enters the water only from a way down, before the flood, and when the
  swimmers that it can see number at least its threshold, plus the current, less its hunger. A way
  down takes one animal a tick, and an animal that's ready goes in unless another takes its turn.
  A threshold never changes. Hunger never falls, and rises by at most one in a tick.
- **Sight and current.** An animal sees nine tiles in a straight line, unless brush or rock is in the
  way. The count that it acts on is never out of date. Until the flood, the current at each place
  rises by one every ten seconds.
- **The record.** A branch has one record for each time that an animal went in, and no others. It has
  the animal's true threshold, hunger and current, and lists exactly the swimmers that it could see,
  with none added, none missing and none twice.
- **Who tipped whom.** The replay is built from every record, unchanged. The animal that tipped another
  is the one that made up the number it needed, and the leaders are just those who needed to see nobody.
- **Sweeps.** A branch has one record for each sweep out of a jam, with the animal's last tick and tile
  there. Each belongs to exactly one crossing, so the crossings add up to the crush count.
- **Counts.** The number that went in, for a crossing or when the water empties, is never larger than
  the herd.
- **The total.** The herd's size never changes, and the counts of waiting, swimming, swept and across
  add up to it. A swimmer tires at every tick, so none swims for ever. One that's swept away is back
  at the bottom right 61 ticks later.
- **Jams.** A jam is 15 or more swimmers on a tile as a tick begins. Only those in one tire faster
  than a lone swimmer would, and just the sweeps out of one count toward a crush.
- **The verdict.** It comes just when everyone is across, or the flood has come and nobody is
  swimming or swept. It's a crush past one counted sweep for every twenty animals, and otherwise
  carried if nine in ten are across.
- **Rewinding.** Going back to a tick gives the herd and the land just as they were, with any
  work done at that tick. Work in the past adds a branch with the same past, and changes no other.
  Work at a branch's end changes only that moment. Running on changes nothing that has happened.
- **Forgetting.** It removes just one branch, and the others keep their order and all of their days. You
  keep your branch and moment, unless you were on that one. Then you're at the end of the next, or else
  of the last. If every branch truly shared its past with the one that it says it's from, they all
  still do afterward.
- **Work.** It never costs more than the river allows. Until the day is over, a tool is accepted
  just when it suits the ground and can be paid for. Work can be taken back, for its full cost, just
  at the tick when it was done. Doing or undoing it changes only its own tile, and leaves the herd and
  the crush count alone. A refusal changes nothing in any branch.
- **The saved game.** One that passes the checks for loading reads back from its bytes just as it was.
  With any one byte changed, it's refused. Whatever a file holds, no branch that's loaded or run again
  from it has more work than its river allows.
- **Saving.** A save replaces the file in one step, and only after it has checked for another game
  that's using the file, and for a change by something else.
- **Your best.** It's the least work of any branch that's marked as carried.

## What's only tested
Tests try these on chosen and generated cases, but nothing proves them. Run
`stet test --thorough --scripts` to see them pass.

- **Moving.** Animals walk, grow hungry, swim and climb out by the numbers in NOTES.md. Whatever work is
  done on each river, every animal stays on its own ground, and the day ends.
- **The rivers.** Their maps are read correctly, and routes are found over them. Each river can be won,
  and none is won by watching.
- **The replay.** Its words, tree, list and scene agree with an onlooker who only watches the herd move.
  That covers which animals make up a crossing, who followed whom, whether a crossing carried the herd
  or why it ended, and which crossing each sweep belongs to. It also covers the line about jams, where
  `c` goes, and which crossing `w` opens.
- **Counts.** The number that went in is exact, and so are the replay's numbers followed and tipped.
- **Keys.** Each key does the right thing, and those that are typed ahead wait their turn. You're told
  to press `x` just when taking work back would pay for a tool.
- **Screens.** The map is drawn as it should be, and the figures on the screens are the herd's. `v` marks
  just what can be seen, and leaves it readable, with full color, 256 colors, 16 or none.
- **Forgetting.** Only `d` and then `y` forgets a branch, it's the selected one, and it never comes back.
  A river's only branch can't be forgotten. The children of a forgotten branch are from its parent.
- **Coming back.** The file is given the game that you played, and the game's own saves always pass the
  checks for loading. After a restart every branch is the same at every moment, and every key does the
  same.
- **Saving.** The game saves when it should, and shows a save that failed. The checks before a save do
  catch a second game and a changed file. A kill, a power cut or a failing disk leaves the file whole.
  A file that's cut short or from another version is refused.
- **Your best.** The branches that are marked as carried really were. The menu takes the file's word for
  that until the river is opened.

## What's checked as it runs
The game checks the indexes and arithmetic that the compiler couldn't prove safe. It also checks a few
things that the code takes for granted, such as that a river's map is well formed, that no animal is cut
off from the band that it arrived with, and that every swimmer in a record or a sweep has a record of its
own entry. If a check fails during play, that key or frame is undone, and the last row says so. A bad map
stops the game as it starts.

When a saved river is opened, each branch has to come out with the work, length and verdict that
the file gives it. If one doesn't, the game leaves without saving.

## More
NOTES.md has the finer rules, and AGENTS.md tells a programmer where things are in the code.
