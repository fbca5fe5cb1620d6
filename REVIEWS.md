# Reviews

## 2027-01-08, at e40f43e (issue 17)

Two bugs, both after a crash of the browser. None was found in the puzzle's rules, the pencil or Ink in.

### Bugs

To try either, serve the built site to a Chromium with a new profile, kill it with SIGKILL, and start
it again on that profile, as slow/crash.py does.

**1. A move made just as the page reopens after a crash loses the games from before it.**

- Input: win floor 1 flawlessly (C, right, M, right, W). Open `?floor=7`, and lay three tiles. Wait
  2 seconds, and kill the browser. Reopen at `?floor=2`, and press C as soon as the floor shows.
- Right answer: floor 1 is still flawless, and floor 7 has its tiles. README.md says that a game
  outlasts a crash, and that a save changes no other floor's game and lowers no best result.
- What it did: only floor 2's game is left, even after a reload. Floor 1 has "3 tiles to lay". There's
  no notice, and nothing under `floors.unread` or `floors.replaced`.
- The key has to come early, so this will be rare. The games were lost in all 9 tries that pressed
  within 20 ms of the page's first answer to DevTools, which was 0.1 to 0.2 s after the floor appeared.
  They were kept in all 5 tries that waited 50 ms or more. With the CPU slowed six times, they were
  lost up to 0.7 s after the floor appeared.

**2. After a crash, the plain address opens the wrong floor.**

- Input: open `?floor=7`, and lay a tile. Wait 2 seconds, and kill the browser. Reopen at `/`.
- Right answer: floor 7. README.md says that `/` opens the floor that was played last.
- What it did: it opens floor 1, with nothing laid, and stays there, so the progress looks lost. If
  floor 3 was played 15 seconds before floor 7, it opens floor 3. That happened in all 3 tries.
  Nothing is lost: a reload opens floor 7, with its tiles. After a normal quit, `/` is right.

### For the owner to decide

README.md names each of these gaps, and each was seen.

- **Two tabs that save at the same instant can lose a win.** One tab won floor 1 as another laid a tile
  on floor 2. In 1 of 10 tries the win was gone, with no notice. At 20 ms apart, none of 10 was.
- **A rollback to before the pencil erases every floor's marks.** With d5eb2b9's build, one move on
  floor 1 dropped the marks on floors 2 and 3.
- **A save that's cut short starts every floor afresh,** best results included. The text is kept, but
  the player can't get at it.
- **The same hint can count twice.** Besides a reload, it counts again after going to another floor and
  back, or after Hint, laying that tile, Hint, Undo and Hint. README.md names only the reload.
- **One wrong Ink in can cost many shocks,** which is README.md's open question. Inking metal on all 31
  gaps of floor 12 cost 10.

### What else was tried

All of it was in Chromium, on the built site.

- 18,900 random steps on 18 floors, at 1280 by 800 and 390 by 780, beside a separate model that tries
  every filling. They had 587 presses of Ink in that laid something, and 33 wins. The tiles, marks,
  shocks, Undo and Redo, the charts' charges, the buttons' crosses, the hints' tiles and the Ink in
  button's name all agreed. The material buttons kept one height, and stayed in view on the phone.
- 494 floors were won by hints, marks and Ink in alone. On each, the lists matched the routes and
  tiles as drawn.
- A double tap on the winning press at 13 sizes of window, Enter held on it, keys behind a dialog, Back
  with the lift open, two tabs, odd addresses, full storage, and saves with impossible marks.
