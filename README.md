# Two Cables Apart

Paint a sea with depths, protected areas and named hazards, and place two landings. The page seeks a
main cable route and a backup that no one accident could both cut. It prices their armor and burial
by the ground they cross, lists any hazard that touches both, and shows what more separation would
cost.

It's a web page with no server, written in Stet. Stet's pages are experimental, and this one has
been tried only in Chromium.

```sh
stet run     # Serves it at http://127.0.0.1:8080.
stet prove --thorough && stet test --thorough --scripts
```

## Using it

- **Paint** with the tools above the chart. The routes are sought again as you go. Drag a landing to
  move it along the shore.
- **Choose a separation** from the list of prices. Point at one to see its routes first.
- **Stage an accident** with the lightning bolt beside a hazard, and see which cable it cuts.
- **Read each route's table** by cable type or section by section. Point at a row to find it on the
  chart and the depth profile.
- The menu of seas has four examples, and invents more. The chart is kept in the browser, and can be
  saved as a file. The sections can be saved as CSV. The Guide has the prices and the keys.

## Where the brief was open

- **Forbidden ground** is land and protected areas. Steep slopes and hazards may be crossed, at a
  price. Touching a 5 km square at its corner counts as touching it.
- **"Away from shore"** means outside a circle round each of the two landings, which the routes
  share. It's 40 km unless you change it. Hazards inside it count like any others.
- **Independence comes before price.** The page takes the pair that shares the fewest hazards, and
  then the cheapest. So a wider separation can cost less, if it has to share a hazard.
- **The main route** is the cheaper of the two.
- **If the separation that you chose isn't found,** you get the widest that was, and a warning.
- **Each stroke is a new hazard,** unless it begins inside one of the same kind.
- **A landing whose shore is painted over** moves to the nearest open shore.

## The rules, and how far to trust them

The search in `site/src/search` only proposes paths. `site/src/rules` judges them against the chart
that's on the screen, even in mid-stroke, and the page shows only pairs that have been judged.

**Proved,** for every chart and every proposed path:

- **Neither route enters forbidden ground.** A path is accepted exactly when it's an unbroken line
  from one shore landing to the other that touches no land or protected square. Every point of the
  line is covered, and not just its corners.
- **A pair is called independent exactly when no single hazard touches both routes.** Each hazard is
  rightly marked as touching the main route, the backup, both or neither.
- **A route's sections add up to exactly its length,** and so do its totals by cable type. That
  length is the sum of its steps, each of which is right to the nearest 100 m.
- Any two points outside the shore approaches, one on each route, are at least as far apart as the
  separation that the pair is credited with.
- Of the judged pairs that keep a separation, none shares fewer hazards than the one that's chosen,
  or as few at a lower price.
- In the price list, a hazard always means heavier armor and a higher price, and no price is rounded.

**Only tested:**

- That the search finds a pair whenever there's a route, and an independent one whenever some route
  can miss every hazard. Its cheapest single route is compared with a plain search's.
- Which squares are shore, which ground a square is, and so each section's cable type and price.
- That the views draw and print what was judged. Page tests read back the figures, the tables and
  the lines.
- Painting, undo, saving and files.

**Not promised:** that the pair is the best there is. The search tries many pairs but not all, so
"no pair found" doesn't mean that none exists. Coasts and zones are drawn with rounded corners, while
the rules go by whole squares. The prices are made up.

## The code

| In `site/src` | |
|-|-|
| `rules/` | The chart, steps, cable prices, routes and pairs, with their claims |
| `search/` | A* over sixteen headings, and the search for pairs, which runs in a worker |
| `paint/`, `seas/` | Brush strokes, and the example and invented seas |
| `state/` | The page's vars |
| `map/`, `report/`, `controls/` | The views |

It uses Stet's look, data tables, zoomable frame, undo history, tabs, menus, dialog, toasts, tooltips,
shortcuts, file button and icons. It leaves out extra/panes, since the chart has a fixed shape and the
page scrolls. The separations are radio buttons and the hazards a list of fields, rather than data
tables, since each row is a control.
