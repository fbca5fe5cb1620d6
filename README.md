# Sparks at the Doorknob

This is a logic puzzle that you play in a browser. Everyone in the office keeps getting zapped, and
each has drawn their route and listed their sparks, in order. Carpet adds one charge, wood changes
nothing, and a metal plate or the doorknob releases it all as a spark. You work out the flooring where
the routes cross, so that every list comes out exactly.

[Try it](#try-it) and [The rules](#the-rules) are for players. The rest, from
[Working on it](#working-on-it), is for programmers, and says [what is proved](#what-is-proved-and-what-is-only-tested).

## Try it

You need Stet, and Node 22.15 or later. Run this in the project's folder:

    stet run

Then open <http://127.0.0.1:8080/?floor=1>. That's the lobby, which has three gaps, drawn as dashed
tiles. B2 is selected, and these five keys win the floor:

| Key | What it does | Why |
|-|-|-|
| C | It lays carpet on B2. | Mia felt a 2 and then a 1. She has one charge after A2, and needs another before her first spark. |
| → | It selects C2. | |
| M | It lays metal on C2. | The doorknob gives only Mia's last spark, so a plate has to release her 2. |
| → | It selects B3. | |
| W | It lays wood on B3. | Raj's last spark was a 2. The carpets on C3 and A3 give him that, so B3 mustn't change his charge. |

The page now says "Every spark is explained!" and "Flawless: no shocks and no hints." Press Enter to
go up to floor 2. "How to play", at the top of the page, lists all the keys.

## The rules

### Floors

- There are twelve named floors, and then a tower up to floor 999. The lift, which is the button with
  the floor's name, goes between them.
- Each floor has an address, such as `?floor=7`.
- The plain address, `/`, opens the floor that was played last, and stays plain. So a link to it names
  no floor, and after a reload, going Back to it may show a different floor than it did.

### Tiles and shocks

- Pick a dashed tile to see the two routes through it. Then lay carpet, wood or metal, with the buttons
  or the keys C, W and M.
- The doorknob's spark may be zero, so a list's last spark may have been on a plate, and the charts
  allow for that. In every answer, though, everyone does get a spark at the doorknob.
- When a route is fully laid, its owner walks it, sparks and all. If your device asks for reduced
  motion, people walk only when you press Walk.
- Laying a tile that breaks someone's list is a **shock**. Undo doesn't take a shock back, and Redo
  adds none.
- A floor that's won with no shocks and no hints is **flawless**, even in Guided. The lift remembers
  your best result.

### Charts and levels of help

Each route has a chart of the charge that's possible at every step.

- **Guided** crosses off the materials that a list rules out.
- **Classic** charts only the charges that fit each list, as Guided does.
- **Expert** charts all that the flooring allows. So does a broken route, at any level.

### Hints

- **Hint** points to a tile, and a second press says whose list rules out what. The second press is
  free.
- If you've laid a wrong tile, Hint points to that first. It finds it by comparing with the one answer.
- If no tile is wrong, Hint points to a gap whose right material you've struck off: the selected one,
  or else the first in reading order. The second press names the material to restore.
- Marking ends a hint only by removing the mark that it's about. If that mark comes back, so does the
  hint, at no cost, just as when a tile is laid and lifted again.
- A tab remembers only its latest hint, until it reloads or leaves the floor. Any other counts again.

### Pencil marks

- While **Pencil** (key P) is on, the material buttons and keys strike a material off the selected
  gap, or restore it.
- Striking a gap's last material, or marking a laid tile, is refused with a sentence, which stays until
  you do something else. It's shown beside a hint, and not in its place.
- Pencil is off whenever a floor opens. It belongs to its tab, so Play again turns it off only there.
- A gap with one material left is still a gap, and a struck material can still be laid. A laid tile's
  marks are hidden, and have no effect until it's lifted.
- Marks narrow every chart, which draws only the ways that use no struck material. In Guided and
  Classic, if the list can be completed but the marks leave no way, the chart says "No way fits your
  marks" and draws what Expert would.
- Marks aren't judged. Shocks, Guided's crosses, Explained and Impossible, walks and wins go by the
  laid tiles alone.
- Each change of marks is a step for Undo. "Erase all marks" takes the hidden ones too, "Lift all your
  tiles" keeps them, and Play again clears them. A solved floor's marks can't be changed.

### Ink in

- **Ink in** (key I) lays every gap that has two materials struck, each with the one that's left. Only
  your marks count, and not Guided's crosses or a chart. It changes no other tile, and no mark.
- Its name says how many tiles it would lay. With none, or on a solved floor, it's disabled and the key
  does nothing.
- It works at every level of help, with Pencil on or off, and changes neither Pencil nor the selected
  tile. It isn't a hint. Unless it solves the floor, one Undo puts back every tile.
- The tiles are like any others that you lay. Each one that breaks a list is a shock, judged with
  those before it in reading order already laid, so one wrong press can cost several.

### Saves and tabs

- The browser keeps your games, with their tiles and marks, and your level of help. The lift calls a
  floor "Begun" even if it has only marks.
- Tabs share their games. If one has missed another's move, its next move catches it up and does
  nothing else.
- A browser has no lock on this storage. So if two tabs save within a few milliseconds, one move may be
  lost, even a win, and even on different floors.
- A crash loses no game, best result or level of help from 2 seconds or more before it. So no floor
  shows until the saves have loaded, a moment after the page opens.
- If the browser's storage hangs, the page goes on waiting. If the browser refuses storage altogether,
  you can still play.
- A floor whose saved game is damaged starts afresh, and the others are kept. If the whole save can't
  be read, as when it's cut short, the page goes back to an earlier release's copy, or starts afresh.
- Games that an earlier release saved in its old place still open, and your first move copies them.
  The level of help is copied as the page first opens. From then on the copies are apart, so what's
  played in a tab that's still on that release isn't carried over.

### Phones, keyboards and browsers

- The page fits a phone as narrow as 320 pixels, with no sideways scrolling.
- On a phone of 390 by 780, the plan, both charts, the materials and Pencil show together, even on
  floor 12. Undo, Ink in and the levels of help are a short scroll below.
- A hint or a refusal is in view when it appears, at any size.
- A stray tap does nothing on a new floor, on a win, or after Play again. That's a tap or click that
  began before the screen was drawn, or within half a second and 100 pixels of the one that led to it.
  Keys, and quick taps in ordinary play, all count. The page can only tell when it was drawn to within
  a frame or two, and a slower double tap counts as two if the screen was drawn in between.
- The letter keys need a Latin layout.
- The game has only been tried in Chromium.

## Working on it

It's written in Stet, whose pages are experimental.

    stet run --watch       # serves the page, and takes each edit
    stet prove             # proves the claims
    stet test              # runs the tests
    stet test --scripts    # also runs those in test/, which drive a real browser
    slow/every-floor.sh    # makes all 999 floors again, as JavaScript
    stet release           # writes the site to site/dist

The code is in site/src. The rules and their claims are in rules/, and the markup and styles are in
views/. game.stet joins the parts in game/, which hold all that changes while a floor is played. Each
page test is in the file for its subject, and playing.tests has the helpers that they share.

The spec functions, referee.tests, model.tests and the plain account in session.tests are independent
of the code that they check. Don't merge them with it.

### Changing how floors are made

A floor's number is its seed, so a change to building.stet, maker.stet, wander.stet or the solver can
change the puzzles under people's saved games. A test compares every floor's room, routes, lists, given
tiles and answer with its checksum in fingerprints.txt. It runs as native code, so after such a change
run slow/every-floor.sh too.

### Changing what is saved

saves.stet and preferences.stet do all the saving. Damaged text is kept under `floors.unread` or
`floors.replaced`. A rollback to a release that used the old place shows the games and the level of
help as they were before they were copied. A release from before the pencil can read today's saves,
but drops every floor's marks at its first move.

### Stet's parts

The page uses the starter's look, icons, dialog, tooltips, shortcuts and extra/undo. It leaves these:

- It has no **toasts,** since advice or a refusal has to stay on the screen while the player acts on it.
- It has no **tabs,** since the levels of help are a setting, and both routes' charts are needed at once.
- It has no **avatar,** since a person is drawn inside the SVG, in their route's color.
- It has no **extra/zoomable** or **extra/panes,** since the whole plan fits the window, and its clicks
  and arrow keys are for picking tiles.

## What is proved, and what is only tested

What's proved is what the rules work out, and not what the page does with it. The proofs go by two
statements of the brief: `sparks_from` in charge.stet for a walk's list, and `charge_at` in
outlook.stet for its charge at each step.

No proof says that the page never hangs or stops with an error. Whatever the compiler can't prove safe
is checked as the page runs. So is the rule that no route crosses a tile twice, on which ruling a
material out relies.

### The puzzles

These are proved:

- Every puzzle's answer gives each route exactly its list of nonzero sparks, in size and order.
- Every unknown tile lies on some route.
- Every floor, including the lobby, has exactly one solution and needs no guessing. Whichever right
  tiles you've laid, the lists settle another.

No proof says that a floor can be made, or has any tile left to solve, since the maker gives a tile
away wherever deduction gets stuck. So it's only tested that all 999 floors can be made. On each, every
route has an unknown tile, every unknown tile is on two routes, and the answer gives everyone a spark
at the doorknob. Routes go from tile to neighboring tile, and never run along each other.

### Laying tiles

These are proved:

- A full floor wins if every list matches, and never otherwise.
- No move and no saved game can change a given tile, and laying a tile changes no other.
- A route rules a material out just when no way of filling its other gaps gives its list, with the
  laid tiles as they are.
- A material breaks someone's list just when the list could be completed with that tile empty, but
  not with the material on it. The right material breaks no list, as long as your other tiles are right.
- A walk has the right charge and spark at each step, and ends before the first gap or at the door.
- Each shock or hint that's recorded adds one to its count, and only Play again lowers either. A win
  is flawless just when both are zero. No move or new game lowers your best result.

It's only tested that the page turns a broken list into a shock and a cross, which a mark never is.

### Marks and charts

These are proved:

- Marking strikes or restores that one material, and is refused just on a laid tile or for a gap's last
  material. No tile ever has all three struck. Play again leaves no marks.
- Marks play no part in ruling a material out, breaking a list or winning. Only laid tiles do.
- A chart has each step of every way to fill the route's gaps without a struck material, up to the
  doorknob. It has no other step, and none twice. In Guided and Classic, only the ways that give the
  list count, if there are any.
- "No way fits your marks" means just this: in Guided or Classic, the list could be completed, but
  only with a material that you've struck.
- If your tiles and marks are all right, a chart has every step of the true walk, and some way fits.

It's only tested that the page draws these, and gives each level of help the right chart. The lists,
the charts' lines, dots and sparks, and the crosses are read back from the page, and compared with
trying every filling (referee.tests). That's done for all 64 states of the lobby and one of the largest
floor, at each level of help. So are the marks and their charts, for all 49 ways to mark one route of
the lobby, and one way to mark the largest floor.

### Inking and hinting

These are proved:

- Ink in fills just the gaps that have two materials struck, each with the third, and changes no other
  tile. So right marks never give a wrong tile.
- It costs a shock for each of its tiles that breaks a list, laid in reading order. That's at least
  one if any list breaks, and none if every tile on the floor is right.
- A hint picks a wrong tile if there is one. Next it picks a gap whose right material is struck, the
  selected one or else the first, and names that material. Otherwise it picks a gap that the lists
  settle, with the right material, and prefers the selected tile. There's always a hint while a gap is left.

Counting, wording and ending a hint are only tested. So is the rest of Ink in: that it saves those
tiles and shocks, keeps the marks, has the right count in its name, and is taken back by one Undo.

### Saving

It's proved that a move is saved just when the game that the browser has for that floor is the one you
saw. It changes none of the other games that the browser has, and lowers no best result among them.

No proof says that the browser keeps your games. A save goes by what the browser hands over, so a game
that's missing from that is lost. Reading and writing are only tested:

- saves.tests and old_saves.tests try two tabs, damaged saves and earlier releases' saves.
- test/crash.py kills a real browser, and checks that the games and the level of help are still there.
- test/slow_disk.py holds up the saves' return, and checks that the first screen is the usual one and
  that no first move costs a game. Stet doesn't promise the order of loading that saves.stet relies on,
  so that test guards it.
- test/no_storage.py tries storage that hangs, and storage that's refused.

### The rest of the page

All of this is only tested:

- Thirty-eight games are played in two tabs, which take turns, beside a plain account of them
  (session.tests). Eighteen use the pencil, and nine of those Ink in. That checks the counts, Undo, the
  marks, the hints' reasons, the best result and reloading.
- The plan's tiles and routes are read back on three floors, and each material's color on one.
- The phone's layout is measured in Chromium, with each gap of floor 12 selected (layout.tests), and
  so are the material buttons' heights, at four sizes of window. At six widths from 320 to 390, nothing
  sticks out of the page, a panel, a button or a dialog.
- Stray taps are tried in Chromium with its CPU slowed (test/double_tap.py) or kept busy
  (test/stray_taps.py). The phone is emulated, and no real one has been tried.
- The keys, the pencil, Ink in, the lift and the animation have example tests. Sound is run, but
  nothing checks how it sounds.
