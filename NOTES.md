# Notes

## Open questions about the spec
None.

## What must always hold
1. No animal enters the water unless the number that it can see crossing meets its own threshold,
   adjusted for hunger and current.
2. The replay has every entry, and lists exactly the animals that each one saw: none missing, none
   added and none twice.
3. The herd's total never changes, and no count of animals is ever larger than it. Every animal that's
   swept downstream rejoins.
4. Every sweep that counts toward a crush is told in exactly one crossing, so a branch's crossings add
   up to its crush count.
5. Rewinding shows what really happened, and trying something else never changes an earlier branch.
6. I never have more work than the river allows, whatever I press and however the saved file was made.
   A key that's refused costs me nothing.
7. Every river can be won, and none is won by just watching.
8. What `v` marks is exactly what can be seen, on any terminal.
9. A branch is forgotten only by `d` and then `y`, and once that's saved it never comes back. A river
   always has at least one branch.
10. What I come back to is exactly what I left: every branch, at every moment, down to who saw whom.
11. A save is never half written, and the game never writes over a file that it couldn't read or that
    something else has changed.
12. While the last save has failed, the game shows it.

## Other rules
These are the ones that neither SPEC.md nor README.md gives.

### The herd
- A river's herd is the same in every game.
- Animals that go in at the same tick don't see each other, and those that are swept or across encourage
  nobody.
- Hunger rises from 0 to 8, half as fast beside grazing. The current differs along the river, and is 60
  in the flood.
- An animal that sees nearly enough goes to the nearest way down and hesitates, and the willing push
  past it. The rest go to grazing within twelve tiles' walk, or else to their band's own spot.
- A way out takes one animal a tick, and a steep far bank one in eight ticks. An animal that's across
  walks on over the far side, and never steps back into the river.

### The bank and the menu
- `v` and the replay's scene mark what's in sight with a lighter background. With 16 colors or none
  it's reverse video, so an animal's color is behind its dots.
- When a tool costs too much, I'm told to press `x` only if the work left, plus the work done at this
  moment, would pay for it. Otherwise I'm told how much is left, and to rewind.
- A notice, such as a refusal, stays until the next key, or until a crossing starts or stops or the
  day ends.
- The menu shows the river that's selected behind it, and Esc goes to that river just as Enter does.
  A saved river's header is there at once, and the rest follows in a moment.
- The menu's "Carried with 4 work" leaves out work that was taken back, and branches that were forgotten.

### The replay
- A crossing is all the entries that are joined by who saw whom, or that were made at the same tick
  within nine tiles. Once none of it is in the water, it carried the herd if it got nine in ten across
  by itself, but on a branch that's past the crush limit it says just that the day is a crush. With
  fewer across, why it ended is judged just after its last animal went in.
- To find who tipped an animal, those that it saw are counted in the order that they went in.
- Wherever the game says how many went in, were taken, followed or were tipped, it counts each animal
  once, and no animal follows itself. The tree has a row for each entry, and the follower with the most
  rows behind it carries straight on.
- A crossing's sweeps are the times that one of its entries ended by being swept out of a jam. The
  replay tells of them whatever the verdict. `c` pauses at the first from the tile that had the most,
  and does nothing if there are none. On a tie, that's the tile whose first sweep was earliest, then the
  leftmost, then the topmost.
- The replay has the whole branch, even after a rewind. It opens at the crossing with the most animals,
  which is the one that the branch's card describes. In a lull, `w` at the bank chooses only among those
  that have just stopped, but `w` among the branches doesn't. At a crush's verdict, either opens the one
  with the most sweeps. A tie goes to the earliest.

### Forgetting a branch
- `d` asks on the second row. Any key but `y`, or a paste, just withdraws the question, and so does `y`
  while the terminal is too small to show it. `q` and Ctrl-C leave the game, and a key that the game
  can't recognize, such as the keypad's 5, may be ignored.
- For an only branch, that row refuses until the next key, which does what it usually does.
- The branch that takes the forgotten one's number is selected, or else the last. The cursor stays put.
- A child of the forgotten branch is from that one's parent at the earlier of the two times, since that's
  when it left that parent. If there's no such parent, it shows no "from".

### Saving
- A save has every branch, as far as it was run, each river's branch and moment, the selected river
  and the cursor. The game starts at the menu, paused, at normal speed, with sight off and no notice.
- The game saves when work is done or taken back, when a branch first reaches its verdict and when one
  is forgotten, before the screen shows it. It also saves on leaving by `q`, Ctrl-C, SIGTERM or a closed
  terminal.
- The game also refuses to start if the file can't be read, has no folder or isn't a saved game, or is
  from any version whose days could differ. Each refusal is one line and exit 1. A folder that can't be
  written doesn't stop it, though each save then fails.
- A save fails with "something else has changed it" if the file holds anything but what this game last
  loaded or put there, even an earlier save of its own. Its own failed save is no such change, nor is an
  identical copy. A missing file is made again.
- A save that fails leaves the last good one, and undoes nothing in the game, so a forgotten branch is
  still gone. Its "Not saved:" notice replaces any other from that key, and among the branches it's on
  the second row. NOT SAVED comes before the row of keys, whose end may be cut to fit, and hides nothing
  else. If the save on leaving fails, standard error says so, and the exit code is 1 after `q`, 130
  after Ctrl-C and the signal's after a signal.
- While a saved river's days are run again, the screen says "Opening…". Keys that are typed meanwhile,
  even `q` and Ctrl-C, act as they would have with the river open. If the days don't come out as the
  file says, which takes a forged file, the exit code is 1.
