# Notes

## Open questions about the spec
None.

## What must always hold
1. No animal enters the water unless the number that it can see crossing meets its own threshold,
   adjusted for hunger and current.
2. The replay has every entry, and lists exactly the animals that each one saw: none missing, none
   added and none twice.
3. The herd's total never changes. Every animal that's swept downstream rejoins.
4. Rewinding shows what really happened, and trying something else never changes an earlier try.
5. I can't spend more work than the river allows, and a key that's refused costs me nothing.
6. Every river can be won, and none is won by just watching.
7. Every sweep that counts toward a crush is told in exactly one crossing, so a branch's crossings add
   up to its crush count.
8. No count of animals is ever larger than the herd.
9. What I come back to is exactly what I left: every branch, at every moment, down to who saw whom.
10. A save is never half written, and the game never writes over a file that it couldn't read.
11. No file, however it was made, gives me more work than the river allows.
12. A branch is forgotten only by `d` and then `y`, and once that's saved it never comes back.
13. A river always has at least one branch.
14. The game never writes over a file that something else has changed.
15. While the last save has failed, the game shows it.
16. What `v` marks is exactly what can be seen, on any terminal.

## Other rules
- The "branching replay" is both a tree of who encouraged whom, and a day that can be rewound and
  played another way.
- The herd is carried if nine in ten get across, and it's a crush if jams sweep animals away more than
  once for every twenty in the herd.
- An animal sees nine tiles, but not through brush or rock. Other animals don't block its view.
- `v` and the replay's scene mark what's in sight with a lighter background. With 16 colors or none
  it's reverse video, so an animal's color is behind its dots.
- Only swimmers count as crossing. Those who are swept or across encourage nobody, and those who go
  in at the same tick don't see each other.
- Hunger rises from 0 to 8, half as fast beside grazing. The current differs along the river, and
  rises by one every ten seconds. Nobody enters after the flood at 90 seconds, whose current is 60.
- Animals enter only from a way down, one a tick from each. A way out takes one a tick, and a steep
  far bank one in eight ticks.
- An animal that sees nearly enough goes to the nearest way down and hesitates, and the willing push
  past it. The rest go to grazing within twelve tiles' walk, or else to their band's own spot.
- Swimmers tire with the current, and much faster in a jam of more than 14 on a tile, counted as
  each tick begins. One that's spent is swept away, and rejoins at the bottom right about six seconds
  later.
- An animal that's across walks on over the far side, and never steps back into the river.
- Only those swept out of a jam count toward a crush, and an animal counts each time. A crush is the
  verdict even if enough got across.
- Work can be done while the day runs, but can be taken back only at the moment when it was done.
- When a tool costs too much, I'm told to press `x` only if the work left, plus the work done at this
  moment, would pay for it. Otherwise I'm told how much is left, and to rewind.
- A notice, such as a refusal, stays until the next key, or until a crossing starts or stops or the
  day ends.
- A new branch keeps the work up to that moment, and not what the old branch did later.
- Among the branches, `d` asks on the second row whether to forget the selected one. Any key but `y`,
  or a paste, just withdraws the question, though `q` and Ctrl-C still leave. For an only branch, that
  row refuses until the next key, which acts as usual. While the terminal is too small to show the
  question, `y` withdraws it too.
- A key that the game can't recognize, such as the keypad's 5, may be ignored, even at that question.
- Once a branch is forgotten, each later one's number goes down by one, and the one that took its
  number is selected, or else the last. If I was on it, I'm at the end of the selected one. Otherwise I
  keep my branch and my moment. The cursor stays put.
- Branches that came from a forgotten one keep their whole day. They're now from its parent, at the
  earlier of the two times, since that's when they left that parent. If it had none, they have none,
  and show no "from". The owner has confirmed this rule.
- Case 4 of the ticket "Let me forget a branch" meant `re` where it has `rp`.
- The animal that tipped another is the one that made up the number it needed, counting those that
  it saw in the order that they went in. An animal that needed to see nobody is a leader.
- A crossing is all the entries that are joined by who saw whom, or that were made at the same tick
  within nine tiles. Once none of it is in the water, it carried the herd if it got nine in ten across
  by itself, but on a branch that's past the crush limit it says just that the day is a crush. With
  fewer across, why it ended is judged just after its last animal went in.
- Wherever the game says how many went in, were taken, followed or were tipped, it counts each animal
  once, and no animal follows itself. The largest crossing is the one with the most animals. The tree
  has a row for each entry, and the follower with the most rows behind it carries straight on.
- A crossing's sweeps are the times that one of its entries ended by being swept out of a jam. The
  replay tells of them whatever the verdict. A sweep's time and tile are those of the animal's last
  moment in the jam.
- `c` pauses at the crossing's first sweep from the tile that had the most of them. On a tie, that's the
  tile whose first sweep was earliest, then the leftmost, then the topmost. Without sweeps it does
  nothing.
- The replay has the whole branch, even after a rewind. It opens at the largest crossing, or in a lull
  at the largest of those that have just stopped. But `w` among the branches opens the largest even in
  a lull, since that's the one that the branch's card describes. At a crush's verdict, which `w` there
  may go to, it opens at the one with the most sweeps. A tie goes to the earliest.
- A river's herd is the same in every game.
- The menu shows the river that's selected behind it, and Esc goes to that river just as Enter does.
  A saved river's header is there at once, and the rest follows in a moment.
- The menu's "Carried with 4 work" is the least spent by any carried branch of that river. Work that
  was taken back isn't spent, and a forgotten branch doesn't count. The menu may take the file's word
  for it until that river is opened.
- A save has every branch, as far as it was run, each river's branch and moment, the selected river
  and the cursor. The game starts at the menu, paused, at normal speed, with sight off and no notice.
- The game saves when work is done or taken back, when a branch first reaches its verdict and when one
  is forgotten, before the screen shows it. It also saves on leaving by `q`, Ctrl-C, SIGTERM or a closed
  terminal.
- The game refuses to start, with one line and exit 1, if the file can't be read, has no folder, is
  damaged, isn't a saved game, is from a version whose days could differ, or is in use by another
  game. A folder that can't be written doesn't stop it, though each save then fails.
- A save that fails leaves the last good one, and its "Not saved:" notice replaces any other from that
  key. If it fails on leaving, standard error says so and `q` exits 1. Ctrl-C and signals end as usual.
- From a failed save until one works, every screen shows "NOT SAVED". It comes before the row of keys,
  whose end may be cut to fit, and hides nothing else.
- A branch is forgotten even if the save fails. The notice is then on the branches' second row.
- A save also fails, with "something else has changed it", if the file holds anything but what this game
  last loaded or put there, even an earlier save of its own. Its own failed save is no such change, nor
  is an identical copy. A missing file is made again.
- Going back to a saved river runs its days again, once, behind "Opening…". Keys that are typed
  meanwhile, even `q` and Ctrl-C, wait their turn, and act as they would have with the river open. If
  the days don't come out as the file says, which takes a forged file, the game leaves with exit 1 and
  doesn't save.
