# Sparks at the Doorknob

A logic puzzle. Everyone in the office keeps getting zapped, and each has drawn their route and
listed their sparks. Carpet adds one charge, wood changes nothing, and a metal plate or the doorknob
releases it all. Work out the flooring where the routes cross.

Pick a dashed tile to see the two routes through it, each with a chart of the charge that's possible
at every step. Then lay carpet, wood or metal, with the buttons or the keys C, W and M. When a route
is fully laid, its owner walks it, sparks and all. There are twelve named floors and a tower up to
floor 999. Each has an address, such as `?floor=7`, and your progress is kept in the browser.

- **Guided** crosses off the materials that a list rules out. **Classic** charts only the charges
  that fit each list. **Expert** charts all that the flooring allows, as does any broken route.
- **Hint** points to a tile, and a second press says whose list rules out what. If you've laid a
  wrong tile, it points to that first, which it finds by comparing with the one answer.
- Laying a tile that breaks someone's list is a **shock**, which Undo doesn't take back. A floor with
  no shocks and no hints is flawless, and the lift remembers your best result.

It's written in Stet, whose pages are experimental. It has only been tried in Chromium.

    stet run --watch       # serves the page
    stet prove             # proves the claims
    stet test              # runs the tests
    slow/every-floor.sh    # makes and solves all 999 floors
    stet release           # writes the site to site/dist

## An open question

The brief says that a list ends at the doorknob, and that only nonzero sparks count. Must the
doorknob's own spark be nonzero? Here it needn't be, so a chart allows for a last spark on a plate.
But in every floor's answer everyone does get a spark at the doorknob, so either reading leads to
the same solution.

## The rules, and how they're kept

The rules are in site/src/rules, and `sparks_from` in charge.stet is the brief's rule that the proofs
go by. Each proof is about calls that return.

**Proved**

- Every puzzle's answer gives each route exactly its list of nonzero sparks, in size and order.
- A full floor wins if every list matches, and never otherwise.
- Every unknown tile lies on some route.
- A route rules a material out only if no way of filling its other gaps gives its list, with the
  laid tiles as they are. The search that decides this never misses a way, or makes one up.
- A generated floor has exactly one solution.
- The steps worked out for a Guided or Classic chart include those of every way to complete the list.
- A hint never picks a wrong material, or calls a right tile a mistake.
- No move and no saved game can change a given tile.

**Only tested**

- Every floor can be made, and solved without guessing. Its unknown tiles are each on two routes,
  every route has one, and its answer gives everyone a spark at the doorknob. The tests try 16 floors, and the
  slow script tries them all.
- The lobby, which is drawn by hand, has one solution. All its fillings are tried.
- Routes go from tile to neighboring tile, and never run along each other.
- A chart has no step that couldn't happen, and an Expert chart has every step that could. Both are
  compared with trying every filling.
- All that the page draws, says and saves: the plan, the charts, the crosses, the hints' words, the
  walks, the counts, Undo, the keys and two tabs at once. Sound is run, but nothing checks how it sounds.

A floor's number is its seed, so a change to maker.stet, wander.stet or the solver can change the
puzzles under people's saved games. A test pins two of them.

## Stet's parts

The page uses the starter's look, icons, dialog, tooltips, shortcuts and extra/undo. It leaves these:

- **toasts,** since advice has to stay on the screen while the player acts on it.
- **tabs,** since the levels of help are a setting, and both routes' charts are needed at once.
- **avatar,** since a person is drawn inside the SVG, in their route's color.
- **extra/zoomable** and **extra/panes,** since the whole plan fits the window, and its clicks and
  arrow keys are for picking tiles.
