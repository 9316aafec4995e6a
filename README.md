# Two Cables Apart

This is a web page for planning two undersea cables that no one accident could both cut. You paint
a sea with depths, protected areas and named hazards, and place one or two landings at each end. The
page seeks a main route and a backup, and prices their armor and burial by the ground that they
cross. It lists any hazard that touches both, and shows what more separation would cost.

It's written in Stet, and runs in the browser with no server. Stet's pages are experimental, and
this one has been tried only in Chromium. The prices are made up.

## Plan a pair of cables

Run this in the project's folder, and open http://127.0.0.1:8080.

```sh
stet run
```

1. Open the menu of seas, which reads "The Marrow Sea" on a first visit, and choose **Gullet
   Narrows**. The verdict is "Not independent", at $31,779,200 for both cables. The reason is that
   "Kingsferry Roads could cut both routes": that anchorage covers the only landing at its end.
2. Choose the **Landings** tool, and press **Add a second** beside Kingsferry. The verdict becomes
   "Independent", at $29,511,000, and these lines appear under the figures:

   ```text
   Offshore, these stay at least 25 km apart.
   At the edge of an approach, they stay at least 15 km apart.
   Both cables share the landing at Saltgate.
   Near Kingsferry and Kingsferry 2, the cables stay at least 45 km apart.
   ```

3. Look at "What more separation would cost". Point at a row to sketch its routes on the chart, and
   click it to choose them.
4. Press the lightning bolt beside a hazard to stage an accident, and see which cable it cuts.
5. Read each route's table, by cable type or section by section. Point at a row, or tab to it, to
   find it on the chart and the depth profile. **Save** gives you the sections as CSV, or the chart
   as a file to open later.

Then paint a sea of your own with the tools above the chart. The routes are sought again as you go.
The menu of seas has four examples and can invent more, and the **Guide** has the prices and the keys.

## The page's rules

### Painting

- The sea is a grid of 5 km squares. Coasts and zones are drawn with rounded corners, but the rules
  go by whole squares.
- Each stroke of a hazard makes a new one, unless it begins inside one of the same kind.
- A stroke of a hazard or of Protect that touches any water also marks the land under the brush, so
  digging that land away leaves no hole. One that's wholly on land changes nothing. The zones of the
  examples and of invented seas cover only water.
- You can pinch to zoom and pan with any tool. A second finger cancels the stroke or drag that the
  first began, and nothing is painted until every finger has lifted and a new touch begins.
- Undo keeps the last 100 steps, until the page is reloaded or another tab changes the chart.
- A name that's typed and never entered is lost at a reload.

### Landings

- Each end has one landing, and you can add or remove a second under Landings, as one Undo step.
  Landings cost nothing. The examples and invented seas have no second ones.
- A second landing starts on the nearest free shore that's at least 50 km from that end's first,
  middle to middle, or on the nearest free shore if none is that far. Ties go north, then west. It
  takes the first one's name with " 2" added. With no free shore, a notice says so and nothing changes.
- Any landing can be renamed, or dragged along the shore, and is kept with the chart. The Landings
  tool moves the nearest landing of all. No landing moves onto another's square, or makes another move.
- A landing whose shore is painted over moves to the nearest open shore, even one with no way out.
- If any landing has no way to the other end, the page says "No route". On a chart with a second
  landing it names each such landing, and it never falls back on a shared one.

### Routes, and which pair you get

- Neither route touches forbidden ground, which is land and protected areas. Steep slopes and
  hazards may be crossed, at a price. Touching a square at its corner counts as touching it.
- At an end with two landings, one cable lands at each. With two at both ends, both pairings are tried.
- Independence comes before price. For each separation, the page takes the pair that shares the
  fewest hazards, and then the cheapest. So a wider separation can cost less, if it shares a hazard.
- The main route is the cheaper of the two, wherever it lands.
- The cables pay to stay out of each other's squares, even near the shore, so "Any gap" isn't the
  lowest possible price.
- If no pair is found at the separation that you chose, you get the widest below it that has one,
  and a warning.

### Hazards

- A pair is independent only if no single hazard touches both routes. A hazard near a landing counts
  like any other.
- Hazards of one kind with the same name are one hazard, even if they lie apart. Capitals, and spaces
  at either end, don't make a name different. Inner spaces and apostrophes do, even if they look alike.
- Entering such a twin's name joins the two, in the earlier one's place and with its spelling, and
  one Undo parts them. A chart that was saved with twins opens with them joined.
- Hazards with different names stay separate. There's a warning under the verdict if one that touches
  only the main route meets one of its kind that touches only the backup. They meet if their squares
  overlap or touch, even at a corner, directly or through other hazards of that kind.
- A shared hazard's row gives advice. If it covers an end's only landing, the row suggests a second
  landing or a move, and if it covers both, it suggests moving one. A hazard that does either at each
  end gets both pieces of advice. It's called unavoidable only if neither cable can avoid it, however
  they're paired.
- If a route touches a hazard only at a corner, the hazard's row says so, and the route's table has
  no section there.

### The gaps between the cables

Every landing has an approach circle, whose radius is 40 km unless you change it under Landings. A
square is offshore unless it's wholly inside a circle. Each gap is measured between the edges of the
squares that the two routes touch, and rounded down to whole kilometers. These are the lines under
the verdict:

| The line | What it covers | When it's shown |
|-|-|-|
| "Offshore" | It covers any two squares, one of each route, that are both offshore. | It's shown if both routes leave the circles. |
| "All the way" | It covers all the squares of both routes. | It's shown if either route stays inside the circles. |
| "At the edge of an approach" | It runs from any offshore square of either route to any square of the other. | It's shown if it's less than the offshore figure. |
| "Near" two landings | It runs from any square of either route that's wholly inside one of that end's circles, to any square of the other. | Each end gets a line if the chart has a second landing. At an end with one landing, it says that both cables share it. |

- A pair counts for every separation up to its "Offshore" or "All the way" figure. The other figures
  have no part in that, so cables that both leave the circles may meet or cross inside one.
- At 0 km, a line says instead that the cables run side by side, or that nothing keeps them apart.
  For the edge or for an end, that's always a warning.
- The chart marks only an offshore gap.
- The circles don't shrink by themselves. If they overlap, as they do when the two ends are 75 km
  apart, cables that share a landing usually run side by side, with a warning, and no separation has
  a price.
- When your separation isn't found, there may be a hint. If circles of opposite ends overlap, it
  suggests moving a landing or, if the approach is over 20 km, a smaller one. Otherwise, if the
  separation is at least twice the approach, it suggests a larger one. There's no hint when there's
  no route at all, since the approach can't be to blame.

### Tables, lengths and the CSV

- Each route's heading and profile name its landings, and so do the CSV's last two columns. Its
  sections run from the first end to the second.
- A section names one kind of hazard. Where several overlap, that's the first of anchorage, trawl
  ground, landslide and fault.
- One switch above the tables gives lengths in km or NM, to one decimal place. A nautical mile is
  1,852 m. The switch covers the routes' lengths under the verdict, in the tables, in the profiles'
  tips and in the CSV. Everything else stays in kilometers, and no route, price or verdict changes.
- The unit is kept in the browser, and isn't part of a chart or an Undo step. It's km at first, and
  also if what's kept can't be read.
- Lengths add up exactly in either unit. A route's length is to the nearest tenth. A section's is the
  distance from its From to the next, a cable type's is the sum of its sections, and Both is the sum
  of the two routes.
- So a figure in miles may be a tenth from what converting by hand gives. Each is its true length
  rounded up or down, and so is less than 0.1 NM out. Prices go by the true lengths.
- In the CSV, a `'` goes before anything in a name that a spreadsheet would run as a formula or turn
  into a number. A file with letters outside ASCII begins with a byte-order mark, which Excel needs.

### Words on the chart

- The words on the chart are at least 10 px, even on a phone.
- A landing's name that would cover another moves up or down.
- A hazard's name goes as near its middle as there's room, or else wherever in it covers the least
  of the cables and other names.
- The gap's label goes in the nearest place that's clear of both routes, with a line to the gap. If
  there's no such place, it's left out, and the verdict still gives the figure.

### Keeping your work

- The chart is kept in the browser. When you open another, the last ten that you worked on wait in
  the drawer, which is listed at the foot of the menu of seas. Each version of a chart counts as one.
- A stored chart never goes without a notice. Each notice names what it can, offers it as a file, and
  stays until you dismiss it or leave the page. Text that can't be read is offered just as it was.
- An eleventh chart in the drawer pushes out the one that has gone unused the longest.
- A saved chart that can't be read gives way to the first example. If any chart in the drawer can't
  be read, they all go.
- If the browser's storage is too full to put a chart in the drawer, the other sea still opens, and
  the chart gets a notice each time that you leave it. It stays in the menu until a reload.
- Changes to the chart on the screen that can't be saved get only a general warning. The tab then
  doesn't follow other tabs until a save succeeds, and a chart of theirs that it writes over gets a
  notice.

## How far to trust it

The search only proposes paths. The rules judge them against the chart that's on the screen, even in
mid-stroke, and the page shows only pairs that have been judged. This runs every proof and test:

```sh
stet prove --thorough && stet test --thorough --scripts
```

### What's proved

These hold for every chart, and for every path that the search could propose. The promises about
forbidden ground, independence and distance cover every point of the two lines, not just their corners.

**Routes and hazards**

- Neither route enters forbidden ground. A path is accepted exactly when it's an unbroken line from a
  shore landing at the first end to one at the second, and touches no land or protected square.
- At an end with two landings, exactly one cable lands at each, and each route carries the names of
  its own two. No pair of acceptable paths is refused for any other reason.
- A pair is called independent exactly when no single hazard touches both routes, however close the
  cables come. Each hazard is rightly marked as touching the main route, the backup, both or neither.
- A pair is never called independent if both routes touch hazards of the same kind and name. The
  page checks that such twins have been joined before it judges a pair.
- Joining twins loses no painted square, adds none, and changes no other hazard or anything else on
  the chart. It leaves no twins, and a new hazard's name never makes one.
- A route is said to touch a hazard only at a corner exactly when it touches one of its squares and
  goes inside none.

**Lengths and prices**

- A route's sections add up to exactly its length. That length is the sum of its straight steps from
  square to square, each of which is right to the nearest 100 m.
- Each section lies on the ground that it names, going by the painted depths and hazards at the
  middle of every 100 m. Where hazards overlap, the cable is protected enough for each.
- In either unit, the rows of both tables add up to exactly the route's price, and to the length
  that's shown for it. Each row's price is its cable's rate times its true length.
- Each From is the sum of the sections before it. It's less than 0.1 NM from its true place, and no
  length in km is rounded.
- A cable type's length is the sum of just the sections with that armor and burial, as they're shown,
  and no type is listed twice.
- In the price list, a hazard always means heavier armor and a higher price, and no price is rounded.

**Gaps**

- The cables are never closer than a figure says, in the places that it covers, and they keep the
  separation that they're offered at wherever their "Offshore" or "All the way" figure holds. Each
  figure is the least gap between those squares, rounded down.
- There's a figure for the edge of an approach exactly when it's less than the pair's own. Otherwise
  the pair's own figure holds there too.
- Nowhere are the cables closer than the least of the two ends' figures and the pair's own.
- A pair counts for a separation exactly when the squares that its own figure covers are that far
  apart. So one that keeps a separation all the way always counts for it. One that shares a landing,
  and has a route that stays inside the circles, counts just for "Any gap".

**Which pair you get**

- Each separation gets the best of the proposed pairs that count for it, which is the one that shares
  the fewest hazards, and then the cheapest. If any counts, one is offered.
- You get the pair at the separation that you chose, or else at the widest below it that has one.
- The main route never costs more than the backup.

**Landings and the drawer**

- After a stroke, each landing is on an open shore of its own unless every shore is taken, and one
  that already is stays there. A landing that's dragged or painted over goes to the nearest free
  shore if there is one, never goes onto another's square, and changes nothing else on the chart.
- A second landing starts on the square that its rule gives, ties included, and is refused exactly
  when there's no free shore. Adding or removing it changes nothing else.
- A chart that has changed since it was opened goes in the drawer when you open another. None is
  dropped until ten are waiting, and just those that are dropped are passed on for a notice.

The proofs cover the answers that the rules give. They don't cover the search, the CSV, or how the
page holds or draws those answers, and they don't rule out a crash or a hang. They take the price
list as given.

### What's checked as the page runs

The page checks that a chart from a file or from the browser's storage has a depth for every square,
and nothing out of range. It also checks that the chart on the screen has no twins, that the offers
are in order of separation when one is chosen, and that a way to round a route's miles was found.

### What's only tested

**The search** is compared with a plain flood of the chart, on generated seas.

- It finds a pair just when there's a route. It calls a landing cut off, or a hazard unavoidable,
  just when it is. Its cheapest single route costs what a plain search's does.
- At each separation, it finds a pair if the cheapest route has a partner that far away, for each way
  of pairing the landings. If such a partner can miss the route's avoidable hazards, the pair shares
  no more hazards than those two would. The two ends of these seas are far apart.
- At "Any gap", it finds an independent pair if some route can miss every hazard.
- In a narrow strait with no hazards, where a cheapest route stays inside the circles, it does as
  well as that route and the cheapest partner that keeps away all the way.

It's also tried on fixed seas. On 123 that are painted round a known pair, 60 of them with second
landings, it finds a pair that shares no more hazards at each separation that the known one keeps.
Over 60 of those, it may do no worse than it does today. On 60 seas with long strokes across the way,
it finds a pair at every separation that a route along the water's edge leaves room for.

**The page** is used by tests in a simulated browser and in Chromium. They check these things:

- The pair on the screen was judged against the chart on the screen. That's tried after every event
  of every page test, including those of random use.
- The verdict, the figures, the tables, the lines and the CSV show what was judged. The Guide's
  prices match a list that was written by hand.
- No section or cable type is out by as much as 0.1 NM, on generated routes. Both, the tips and the
  CSV agree with the tables in miles. The switch changes nothing else, and its choice is kept.
- Painting, Undo, names, the keys, saving and files follow the rules above, as do the hint and the
  advice on a shared hazard. The warning about hazards that meet agrees with a plain model.
- Twins are joined, in the right order, when a name is entered, and when a chart comes from a file,
  the browser's storage, another tab or the drawer.
- No stored chart is pushed out, or replaced as unreadable, without a notice, even if another tab
  wrote it while this one was frozen. Nor does one go without a notice when the storage is full or
  nearly full, under a mix of opening, Undo, Redo, reloads and another tab's work.
- With every tool, two fingers move the chart just as they do with Pan, and change nothing. No real
  phone has been tried.
- A generated name reads back whole from the CSV, in a cell that doesn't begin as a formula does. No
  real spreadsheet has been tried.
- Every length and price is whole and in line with its total, in both units, at fourteen widths from
  390 px. The landings' names keep off each other, and the gap's label is clear of each example's routes.
- The text outside the pictures can be read on a screen and on paper, and the chart's is at least
  10 px in a window from 320 to 930 px wide. That's `test/legible.py`, which needs Python and Chromium.

### What isn't promised

The pair may not be the best there is. The search tries many pairs but not all, so "no pair found"
doesn't mean that none exists.

- On 2,000 seas with long strokes across the way, it missed a separation that there was room for on 6.
- On 4,000 seas painted round a known pair, it missed no independent pair. On 10 of them it was
  dearer than the known pair at 10 km or more, by 13% at worst.
- On 1,500 such seas with second landings, it missed none, and was dearer on 4, by 14% at worst.
- It can do much worse. On one sea that was painted by hand, it was 61% too dear.

## The code

| In `site/src` | What's there |
|-|-|
| `rules/` | These are the chart, routes, pairs, gaps, prices, units and the drawer, with their claims. `promises.stet` says what those mean for the two lines that are drawn. |
| `search/` | This is A* over sixteen headings, and the search for pairs, which runs in a worker. |
| `paint/`, `seas/` | These are the brush strokes, and the example and invented seas. |
| `state/` | These are the page's vars. `board.stet` has the stroke and Undo, `saving.stet` writes to the browser, `watch.stet` looks for lost work, and `losses.stet` words the notices. |
| `map/`, `report/`, `controls/` | These are the views. `map/hands.stet` decides what a press on the chart does, `map/labels.stet` places its words, and `report/rows.stet` makes the tables' rows. |

Tests sit beside the code that they test. They share the seas in `rules/fixtures.tests`, and the
helpers in `pages.tests` and `sessions.tests`.

The page uses Stet's look, data tables, zoomable frame, gestures, undo history, tabs, menus, dialog,
toasts, tooltips, shortcuts, file button and icons. It leaves out extra/panes, since the chart has a
fixed shape and the page scrolls. The separations are radio buttons and the hazards a list of fields,
rather than data tables, since each row is a control. The notices of lost charts aren't toasts, since
a toast goes when its button is pressed, and several that stay run off the screen.
