# Reviews

## 2027-01-08, at 8edf6f8
I read the code, and played the built game on a terminal of its own.

- The ticket's cases, every ASCII key and some twenty others between `d` and `y`, and resizing there.
- About 3,800 random moves over the four rivers, with 300 branches forgotten and 221 restarts. The
  screens matched a separate model of the branches, and a second game that never restarted. The herd
  always added up, and each animal looked at in the replay saw at least what it needed.
- A save cut at every length, changed at every byte, doubled, forged, replaced while in use and reached
  through links. Odd names, pipes, a missing folder, two games, four signals and a closed terminal.
- 28 whole days at The Chute, nearly all different. They open in 13 s, `b` takes 2 s, and the game
  uses under 600 MB.

### Bugs
Keys start from the menu, at 80 by 24.

**1. A backup that's put back while the game runs is written over without a word.**
- Input, with no file `s` at first:
  1. `tmp/main --save s`, Enter, `nrplpkkhhen`, `q`. Branch 2 is a win. Then `cp s bak`.
  2. `tmp/main --save s`, Enter, `bdy`, which forgets the win.
  3. To get it back, `mv bak s` in another shell. Then press `q`, and start the game again.
- Right answer: `q` leaves the file alone, says "not saved to s: something else has changed it" and
  exits 1, so the win is back. NOTES.md says "A save also fails if something else has changed the file
  since the game started." The game does just that for a save that this run hasn't loaded or written.
- What it did: `q` said nothing, exited 0 and wrote over the backup. The next game has one branch,
  "Fizzled: 6 of 2,000 got across.", and no "Carried with". The only copy of the win is gone. A copy
  that's made during the same run, and put back with `cp`, is written over too.

**2. Slight: the keypad's 5, with Num Lock off, doesn't withdraw the question.**
- Input: Enter, `nrplpkkhhenbd`, that key (the bytes `ESC [ E`), and then `y`.
- Right answer: the hint is back, and `y` does nothing. The ticket and NOTES.md say that any key but
  `y` withdraws the question.
- What it did: "Forget branch 2?" stayed, and `y` forgot the branch. `ESC O E` leaves the question up
  too. It's still on the screen at the `y`, so this is unlikely to hurt anyone.

### For the owner to decide
These are as README.md and NOTES.md say, but could hurt a player.

- **Should "Not saved:" stay until a save works?** It's cleared like any notice, and is easily missed
  while the day runs. With `--save f/g`, press Enter and `]]]......`, move the folder f away, and press
  Space and `p`. The notice is gone within half a second, as the first animal goes in. `q` would report
  it again, but if the terminal is closed, the path is lost with no other warning.
- **Should the menu show a best that it hasn't checked?** With a fizzled day's verdict and checksum
  edited, it says "Carried with 0 work". Opening that river then ends the game with exit 1. This takes
  a forged file.
