# Reviews

## 2027-01-08, at e40f43e (issue 17)

Two bugs, both after a crash of the browser. None was found in the puzzle's rules, the pencil or Ink in.

### Bugs

To try either, serve the built site to a Chromium with a new profile, kill it with SIGKILL, and start
it again on that profile, as slow/crash.py does.

**1. A move made just as the page reopens after a crash loses the games from before it.**

- Input: win floor 1 flawlessly (C, right, M, right, W). Open `?floor=7`, and lay three tiles. Wait
  2 seconds, and kill the browser. Reopen at `?floor=2`, and press C as soon as the floor shows.
- Right answer: floor 1 is still flawless, and floor 7 has its tiles. README.md says that a game
  outlasts a crash, and that a save changes no other floor's game and lowers no best result.
- What it did: only floor 2's game is left, even after a reload. Floor 1 has "3 tiles to lay". There's
  no notice, and nothing under `floors.unread` or `floors.replaced`.
- The key has to come early, so this will be rare. The games were lost in all 9 tries that pressed
  within 20 ms of the page's first answer to DevTools, which was 0.1 to 0.2 s after the floor appeared.
  They were kept in all 5 tries that waited 50 ms or more. With the CPU slowed six times, they were
  lost up to 0.7 s after the floor appeared.

**2. After a crash, the plain address opens the wrong floor.**

- Input: open `?floor=7`, and lay a tile. Wait 2 seconds, and kill the browser. Reopen at `/`.
- Right answer: floor 7. README.md says that `/` opens the floor that was played last.
- What it did: it opens floor 1, with nothing laid, and stays there, so the progress looks lost. If
  floor 3 was played 15 seconds before floor 7, it opens floor 3. That happened in all 3 tries.
  Nothing is lost: a reload opens floor 7, with its tiles. After a normal quit, `/` is right.

### For the owner to decide

README.md names each of these gaps, and each was seen.

- **Two tabs that save at the same instant can lose a win.** One tab won floor 1 as another laid a tile
  on floor 2. In 1 of 10 tries the win was gone, with no notice. At 20 ms apart, none of 10 was.
- **A rollback to before the pencil erases every floor's marks.** With d5eb2b9's build, one move on
  floor 1 dropped the marks on floors 2 and 3.
- **A save that's cut short starts every floor afresh,** best results included. The text is kept, but
  the player can't get at it.
- **The same hint can count twice.** Besides a reload, it counts again after going to another floor and
  back, or after Hint, laying that tile, Hint, Undo and Hint. README.md names only the reload.
- **One wrong Ink in can cost many shocks,** which is README.md's open question. Inking metal on all 31
  gaps of floor 12 cost 10.

### What else was tried

All of it was in Chromium, on the built site.

- 18,900 random steps on 18 floors, at 1280 by 800 and 390 by 780, beside a separate model that tries
  every filling. They had 587 presses of Ink in that laid something, and 33 wins. The tiles, marks,
  shocks, Undo and Redo, the charts' charges, the buttons' crosses, the hints' tiles and the Ink in
  button's name all agreed. The material buttons kept one height, and stayed in view on the phone.
- 494 floors were won by hints, marks and Ink in alone. On each, the lists matched the routes and
  tiles as drawn.
- A double tap on the winning press at 13 sizes of window, Enter held on it, keys behind a dialog, Back
  with the lift open, two tabs, odd addresses, full storage, and saves with impossible marks.

## 2027-01-08, at 496f4b1 (issue 20)

One new bug, on a slow phone. The code is the same as in the review above, whose two bugs weren't tried
again.

### Bug

**On a slow phone, a double tap on "Up to floor 12" lays a tile there, and costs a shock.**

- Input: in Chromium at 390 by 780 with touch, win floor 11. Slow the CPU four times, and tap the middle
  of "Up to floor 12" twice, 0.15 s apart. A script has to send the second tap on time, without waiting
  for DevTools to answer the first.
- Right answer: floor 12 opens with 31 tiles to lay and no shock, as it does at full speed. Both taps
  were made before that floor was drawn. README.md says that a shock is for laying a tile that breaks a
  list, and the player chose no tile.
- What it did: floor 12 opens with wood on C1, "Ouch!" and "30 tiles to lay · 1 shock". Undo and a reload
  leave the shock, so the floor can't be flawless until it's been solved and played again.
- That happened in all 7 tries, one of them with the taps 0.3 s apart. It also happened on the way to
  floors 10 and 18, and to floor 12 with the CPU slowed three or six times. It didn't on the way to
  floors 2, 4, 7 or 9, at full speed, or with a mouse.
- Two other double taps go wrong in the same way. One on the right end of "Server Room" in the lift
  opened floor 8 with a hint showing and counted. One on Carpet, for a floor's last tile, won it and at
  once started it again, in 2 of 18 tries with the CPU slowed four or six times.

### For the owner to decide

- **A win in a tab that's still on an old release is lost.** README.md says that the two copies of the
  games are apart. With floor 1 begun in 5f1045d's build, a tab on today's build laid a tile on floor 2.
  The old tab then won floor 1 flawlessly. After a reload it was "Begun", with one tile, and no notice.
- **A crash can reset the level of help.** Expert, chosen 2 seconds before the browser was killed, came
  back as Classic, whose charts give more away. The tiles laid after that choice were kept.
- **Pencil stays on after another tab's Play again.** README.md says that it's off after Play again,
  which holds only in the tab where that was pressed.
- **The letter keys need a Latin layout.** With a Russian one, the C key does nothing.

### What else was tried

All of it was in Chromium, on the built site, and found nothing more.

- All 999 floors were won by hints. The 26,255 hints' reasons agreed with a separate model. No door, person or
  list was cut off or overlapped another's. The slowest floor took 0.4 s to open.
- A save with games and marks on 998 floors (2.3 MB): the page, a move and the lift each took under 0.3 s.
- Blocked site data, data cleared during a game, Back to a cached page, a frozen tab, closing or
  reloading just after a win, a clock set back, two crashes in a row, and three tabs reopened after one.
- The phone's layout on 31 floors, in Guided, with hints and refusals. Hints and refusals stayed in view
  at 13 sizes of window, down to 320 by 170. At 320 wide, the page is 6 pixels too wide.
- The keys after pressing the page's buttons and closing each dialog, Caps Lock, Ctrl, Alt and held
  keys, taps near the tiles' corners, forced colors, and the walkers' sparks against their lists.
