# Reviews

## 2027-01-08, at 8edf6f8
I read the code, and played the built game on a terminal of its own.

- The ticket's cases, every ASCII key and some twenty others between `d` and `y`, and resizing there.
- About 3,800 random moves over the four rivers, with 300 branches forgotten and 221 restarts. The
  screens matched a separate model of the branches, and a second game that never restarted. The herd
  always added up, and each animal looked at in the replay saw at least what it needed.
- A save cut at every length, changed at every byte, doubled, forged, replaced while in use and reached
  through links. Odd names, pipes, a missing folder, two games, four signals and a closed terminal.
- 28 whole days at The Chute, nearly all different. They open in 13 s, `b` takes 2 s, and the game
  uses under 600 MB.

### Bugs
Keys start from the menu, at 80 by 24.

**1. A backup that's put back while the game runs is written over without a word.**
- Input, with no file `s` at first:
  1. `tmp/main --save s`, Enter, `nrplpkkhhen`, `q`. Branch 2 is a win. Then `cp s bak`.
  2. `tmp/main --save s`, Enter, `bdy`, which forgets the win.
  3. To get it back, `mv bak s` in another shell. Then press `q`, and start the game again.
- Right answer: `q` leaves the file alone, says "not saved to s: something else has changed it" and
  exits 1, so the win is back. NOTES.md says "A save also fails if something else has changed the file
  since the game started." The game does just that for a save that this run hasn't loaded or written.
- What it did: `q` said nothing, exited 0 and wrote over the backup. The next game has one branch,
  "Fizzled: 6 of 2,000 got across.", and no "Carried with". The only copy of the win is gone. A copy
  that's made during the same run, and put back with `cp`, is written over too.

**2. Slight: the keypad's 5, with Num Lock off, doesn't withdraw the question.**
- Input: Enter, `nrplpkkhhenbd`, that key (the bytes `ESC [ E`), and then `y`.
- Right answer: the hint is back, and `y` does nothing. The ticket and NOTES.md say that any key but
  `y` withdraws the question.
- What it did: "Forget branch 2?" stayed, and `y` forgot the branch. `ESC O E` leaves the question up
  too. It's still on the screen at the `y`, so this is unlikely to hurt anyone.

### For the owner to decide
These are as README.md and NOTES.md say, but could hurt a player.

- **Should "Not saved:" stay until a save works?** It's cleared like any notice, and is easily missed
  while the day runs. With `--save f/g`, press Enter and `]]]......`, move the folder f away, and press
  Space and `p`. The notice is gone within half a second, as the first animal goes in. `q` would report
  it again, but if the terminal is closed, the path is lost with no other warning.
- **Should the menu show a best that it hasn't checked?** With a fizzled day's verdict and checksum
  edited, it says "Carried with 0 work". Opening that river then ends the game with exit 1. This takes
  a forged file.

## 2027-01-08, at 834c355
The code is as it was at 8edf6f8, so the bugs and questions above stand. I read it, and tried the
built game where that review didn't: the replay, the layout, the running day and other terminals.

- 280 random days over the four rivers, opening every crossing and paging through each first
  crossing's tree, about 300,000 rows in all. Nothing was cut off, and nothing panicked.
- 16,800 random keys, sent one at a time to one game and in bursts to another. The screens matched.
- All three speeds against the clock, sizes from 0 by 0 to 1000 by 300, and scrolling through 25 branches.
- Full color, 256 colors, 16 and none. Pastes, control keys and stray bytes.
- Ctrl-Z and then `fg`, `kill`, `exit` or a closed terminal, and signals while the terminal isn't
  reading. Each saved. Also odd values of HOME, the file's mode, and a save from 8bad022.

### Bugs
All three are slight, and none loses saved work. Keys start from the menu, at 80 by 24.

**1. On a terminal with 16 colors, `v` lights up hardly any of what can be seen.**
- Input: `env -u COLORTERM TERM=xterm tmp/main --no-save`, Enter, `kkv`. `TERM=screen` does the same.
- Right answer: 154 tiles are marked, the river among them, as with `TERM=xterm-256color`. README.md
  says that `v` lights up what can be seen, and asks only for 80 by 24 and Braille.
- What it did: 14 tiles changed, all on the near side, and none of the river. So a way down seems to
  have no view of the water. With `NO_COLOR=1`, `v` shows nothing at all.

**2. Esc, `[` and the key after them are lost if they're typed while a river opens.**
- Input, with no file `s` at first:
  1. `tmp/main --save s`, Down, Down, Enter, `Kkkk`, `renrxl` twelve times, and `q`.
  2. `tmp/main --save s`, Enter. While it says "Opening…", press `b`, Esc, `[` and `q`, half a second apart.
- Right answer: the game quits, as it does with `,` in place of `[`. NOTES.md says "Keys that are typed
  meanwhile, even `q` and Ctrl-C, wait their turn."
- What it did: it stayed among the branches, and the last three keys did nothing. Any later keys that
  were meant for the bank go to that screen.

**3. `w` among the branches doesn't open the crossing that has just stopped.**
- Input: Enter, `kHg`, and `]` eleven times, which gives "The water is empty after 1 went in." Then `bw`.
- Right answer: "Crossing 2 of 2: 1 went in", as `w` at the bank gives at that same moment. NOTES.md says
  that the replay opens "in a lull at the largest of those that have just stopped".
- What it did: "Crossing 1 of 2: 3 went in". That's the one that the branch's card describes, so if
  it's wanted, it's NOTES.md that should change.
