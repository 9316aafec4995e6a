# Two Cables Apart

Paint a sea with depths, protected areas and named hazards, and place one or two landings at each
end. The page seeks a main cable route and a backup that no one accident could both cut. It prices
their armor and burial by the ground they cross, lists any hazard that touches both, and shows what
more separation would cost.

It's a web page with no server, written in Stet. Stet's pages are experimental, and this one has
been tried only in Chromium.

```sh
stet run     # Serves it at http://127.0.0.1:8080.
stet prove --thorough && stet test --thorough --scripts
```

## Using it

- **Paint** with the tools above the chart. The routes are sought again as you go. Drag a landing to
  move it along the shore.
- **Pinch** to zoom and pan, with any tool. A second finger cancels the stroke or drag that the first
  began, and nothing is painted until every finger has lifted and a new touch begins.
- **Choose a separation** from the list of prices. Point at one to see its routes first.
- **Stage an accident** with the lightning bolt beside a hazard, and see which cable it cuts.
- **Read each route's table** by cable type or section by section. Point at a row, or tab to it, to
  find it on the chart and the depth profile.
- The menu of seas has four examples, and invents more. The chart is kept in the browser, and can be
  saved as a file. If you open another, the last ten that you worked on wait in that menu. The
  sections can be saved as CSV. The Guide has the prices and the keys.

## A second landing

- **Add one to either end, or both,** under Landings, and remove it there. Each is one Undo step.
  Landings cost nothing, and the examples and invented seas have no second ones.
- **It starts** on the nearest free shore that's at least 50 km from that end's first landing, middle
  to middle, or on the nearest free shore if none is that far. Ties go north, then west. With no free
  shore, a notice says so and nothing changes. It takes the first one's name with " 2" added.
- **It's like any landing:** drawn, renamed, dragged, moved off a painted-over shore, and kept with
  the chart. The Landings tool moves the nearest landing of all. No landing moves onto another's
  square, or makes another move, and a name that would cover another moves up or down.
- **At an end with two landings, one cable lands at each.** With two at both ends, both pairings are
  tried. The main route is the cheaper, wherever it lands.
- **If any landing has no way to the other end,** the page says "No route" and names each such
  landing. It never falls back on a shared one.
- **Every landing has an approach circle,** and the separation is kept outside them all. So the
  cables may meet or cross inside one. For the hint, only circles of opposite ends overlap.
- **Each end gets a line under the verdict,** when the chart has a second landing and a pair. With
  one landing, it says that both cables share it. With two, it says how close the cables come: from
  any square that either touches wholly inside one of that end's circles, to any square that the
  other touches, edge to edge, rounded down. At 0 km it warns that they run side by side. A square
  that's only partly inside counts as offshore, and the offshore figure covers it.
- **A shared hazard's advice** suggests a second landing, or a move, if it covers an end's only
  landing, and moving one if it covers both. If it does either at each end, it gets both pieces of
  advice. It's called unavoidable only if neither cable can avoid it, however they're paired.
- **Each route's heading and profile name its landings,** and so do the CSV's last two columns, on
  every chart. Sections run from the first end to the second. In the CSV, a `'` goes before anything
  in a name that a spreadsheet would run as a formula or turn into a number. A file with letters
  outside ASCII begins with a byte-order mark, which Excel needs to read them.

## Nautical miles

- **One switch above the routes' tables** gives their lengths in km or NM, to one decimal place. A
  nautical mile is 1,852 m. It covers the lengths under the verdict, in the tables, in the profiles'
  tips and in the CSV. Everything else stays in kilometers, and no route, price or verdict changes.
- **The choice is kept in the browser.** It isn't part of a chart, or an Undo step. It's km at first,
  and if what's kept can't be read.
- **The miles add up exactly, as the kilometers do.** A route's length is to the nearest tenth. A
  section's is the distance from its From to the next, a cable type's is the sum of its sections, and
  Both is the sum of the two routes.
- **So a figure may be a tenth from what converting by hand gives.** Each is its true length rounded
  up or down, and so is less than 0.1 NM out. Prices go by the true lengths.

## Where the brief was open

- **Forbidden ground** is land and protected areas. Steep slopes and hazards may be crossed, at a
  price. Touching a 5 km square at its corner counts as touching it. If that's all that a route
  touches of a hazard, its table has no section there, and the hazard's row says so.
- **A section names one kind of hazard.** Where several overlap, that's the first of anchorage,
  trawl ground, landslide and fault.
- **"Away from shore"** means outside a circle round each landing. It's 40 km unless you change it.
  Hazards inside it count like any others.
- **The offshore figure is between squares that are both offshore.** The page also measures from any
  offshore square of either route to any square of the other, edge to edge and rounded down. If
  that's less, a line under the offshore one gives it, "At the edge of an approach", and at 0 km it's
  a warning. It has no part in whether a pair counts for a separation.
- **Where either route stays inside the approach circles,** the gap is measured between all the
  squares of both routes. The pair counts for every separation up to that, and its line reads "These
  stay at least 145 km apart all the way." The chart marks only an offshore gap.
- **Approach circles don't shrink by themselves.** If they overlap, as they do when the two ends are
  75 km apart, cables that share a landing usually run side by side, with a warning, and no
  separation has a price.
- **The cables pay to stay out of each other's squares,** even inside the approaches, so "Any gap"
  isn't the lowest possible price.
- **Independence comes before price.** The page takes the pair that shares the fewest hazards, and
  then the cheapest. So a wider separation can cost less, if it has to share a hazard.
- **The main route** is the cheaper of the two.
- **If the separation that you chose isn't found,** you get the widest that was, and a warning. If
  the approach circles overlap, a hint suggests moving a landing or, if it's over 20 km, a smaller
  approach. Otherwise, if the separation is at least twice the approach, it suggests a larger one.
  There's no hint when there's no route at all, since the approach can't be to blame.
- **Each stroke is a new hazard,** unless it begins inside one of the same kind.
- **A stroke of a hazard or of Protect that touches any water marks the land under the brush too,**
  so digging that away leaves no hole. One that's wholly on land changes nothing. The zones of the
  examples and of invented seas cover only water, and a saved chart's open as they were saved.
- **Hazards of one kind with the same name are one hazard,** even if they lie apart. Capitals, and
  spaces at either end, don't make a name different. Entering such a name joins the two, in the
  earlier one's place and with its spelling, and one Undo parts them. A chart that was saved with
  such twins opens with them joined. Names that differ in their inner spaces or their apostrophes
  don't join, even if they look alike.
- **Hazards with different names stay separate.** There's a warning under the verdict if one that
  touches only the main route meets one of its kind that touches only the backup. They meet if their
  squares overlap or touch, even at a corner, directly or through other hazards of that kind.
- **The words on the chart are at least 10 px on a phone.** A hazard's name goes as near its middle
  as there's room, or else wherever in it covers the least of the cables and other names. The label of
  the narrowest gap goes in the nearest place that's clear of both routes, with a line to the gap.
  If they leave no such place, it's left out, and the verdict still gives the figure.
- **A landing whose shore is painted over** moves to the nearest open shore, even one with no way
  out. The page then says "No route".
- **A name that's typed and never entered** is lost at a reload.
- **The search may miss a pair, or a cheaper one.** "Not promised", below, says how often.
- **Undo** keeps the last 100 steps, until the page is reloaded or another tab changes the chart.
- **A stored chart never goes without a notice.** A saved chart that can't be read gives way to the
  first example, and an eleventh put-away chart pushes out the one that has gone unused the longest.
  If any put-away chart can't be read, they all go. Each notice names what it can, offers it as a
  file, and stays until you dismiss it or leave the page. Unreadable text is offered just as it was.
- **If the browser's storage is too full to put a chart away,** the other sea still opens, and the
  chart gets such a notice each time that you leave it. It stays in the menu until a reload. Changes
  to the chart on the screen that can't be saved get only a general warning. After that the tab
  doesn't follow other tabs until a save succeeds, and a chart of theirs that it writes over gets a
  notice.

## The rules, and how far to trust them

The search in `site/src/search` only proposes paths. `site/src/rules` judges them against the chart
that's on the screen, even in mid-stroke, and the page shows only pairs that have been judged.

**Proved,** for every chart and every path that the search could propose. The promises about
forbidden ground, independence and distance cover every point of the two lines, not just their corners.

*Routes and hazards*

- **Neither route enters forbidden ground.** A path is accepted exactly when it's an unbroken line
  from a shore landing at the first end to one at the second that touches no land or protected
  square.
- **At an end with two landings, exactly one cable lands at each,** in every pair that's offered,
  and each route carries the names of its own two. No pair of acceptable paths is refused for any
  other reason.
- **A pair is called independent exactly when no single hazard touches both routes,** however close
  the cables come. Each hazard is rightly marked as touching the main route, the backup, both or
  neither.
- **A pair is never called independent if both routes touch hazards of the same kind and name.**
  Such hazards are called twins, and the page checks that they've been joined before it judges a pair.
- **Joining twins loses no painted square, adds none, and changes no other hazard,** or anything else
  on the chart. It leaves no twins, and a new hazard's name never makes one. The order of the hazards
  afterwards is only tested.
- A route is said to touch a hazard only at a corner exactly when it touches one of its squares and
  goes inside none.

*Lengths and prices*

- **A route's sections add up to exactly its length.** That length is the sum of its straight steps
  from square to square, each of which is right to the nearest 100 m.
- Each section lies on the ground that it names, going by the painted depths and hazards at the
  middle of every 100 m. Where hazards overlap, the cable is protected enough for each.
- A total by cable type is the length of just the sections with that armor and burial, and no type
  is listed twice. In both tables each row's price is its cable's rate times its true length, and
  the rows add up to the route's length and price.
- **In nautical miles, both tables' rows add up to exactly the length that's shown,** which is the
  route's to the nearest tenth. Each From is the sum of the sections before it, and is less than
  0.1 NM from its true place. A cable type's length is the sum of its sections as they're shown. The
  rows' prices are the same in either unit, and the tables round no length in km.
- In the price list, a hazard always means heavier armor and a higher price, and no price is
  rounded.

*Distance between the cables*

- **Where both are outside the approach circles, the cables keep the separation that they're offered
  at,** and the gap that's printed. If both routes leave the circles, they may still meet or cross
  inside one. If either doesn't, they keep that separation and gap all the way.
- **A cable that's outside the circles is never nearer the other, wherever that is, than the figure
  for the edge of an approach.** There's such a figure exactly when it's less than the pair's own gap,
  which otherwise holds there too. It's the least gap between those squares, rounded down.
- **A pair whose squares keep a separation all the way always counts for it.** If both routes leave
  the circles, the pair counts exactly when the squares that they touch out there are that far apart,
  edge to edge. Otherwise it counts exactly when all their squares are, and so just for "Any gap" if
  the cables share a landing.
- **The cables are never closer at an end than its line under the verdict says.** That covers every
  square that's wholly inside one of the end's circles. The figure is the least gap between the two
  routes' squares, rounded down to whole kilometers. Nowhere are the cables closer than the least of
  the two ends' figures and the pair's own gap.

*Which pair you get*

- Each separation gets the best of the proposed pairs that count for it: the one that shares the
  fewest hazards, and then the cheapest. If any counts, one is offered. How good the search's
  proposals are is only tested.
- You get the pair at the separation that you chose, or else at the widest below it that has one.
- The main route never costs more than the backup.

*Landings and put-away charts*

- After a stroke each landing is on an open shore of its own, unless every shore is taken, and one
  that already is stays there. A landing that's dragged or painted over goes to the nearest free
  shore if there is one, never goes onto another's square, and changes nothing else on the chart.
- A second landing starts on the square that "A second landing" gives, ties included, and is refused
  exactly when there's no free shore. Adding or removing it changes nothing else. Its name is only
  tested.
- A chart that has changed since it was opened is put away when you open another. None is dropped
  until ten are waiting, and each version of a chart counts as one. Just those that are dropped are
  passed on for a notice. Showing the notice, and keeping the charts in the browser, are only tested.

**Where the proofs stop.** They cover the answers that the rules give, and not how the page holds or
draws them, or the CSV. They don't cover the search, or rule out a crash or a hang. They take the
price list as given, and a test compares the Guide's copy with one written by hand.

**Checked as the page runs:** that a chart from a file or from the browser's storage has a depth for
every square and nothing out of range, that the chart on the screen has no twins, that the offers
are in order of separation when one is chosen, and that a way to round a route's miles was found.

**Only tested:**

- That the pair on the screen was judged against the chart on the screen. That's tried after every
  event of every page test, including one of random use.
- The search, on generated seas, against a plain flood of the chart:
  - It finds a pair just when there's a route, and calls a hazard unavoidable just when it is.
  - At each separation, it finds a pair if the cheapest route has a partner that far away. If such a
    partner can miss the route's avoidable hazards, the pair shares only unavoidable ones. The
    landings of these seas are far apart.
  - At "Any gap", it finds an independent pair if some route can miss every hazard.
  - Its cheapest single route costs what a plain search's does.
  - With second landings, it calls a landing cut off, or a hazard unavoidable, just when it is. It
    finds the cheapest route's partner, as above, for each way of pairing them.
  - In a narrow strait with no hazards, where a cheapest route stays inside the circles, it does as
    well as that route and the cheapest partner that keeps away all the way.
- That a chart with no second landing is routed as it was before there were any. A test holds each
  example to its earlier prices at every separation.
- The search, on 63 fixed seas that are painted round a known pair. At each separation which that
  pair keeps, it finds one that shares no more hazards. Over 60 of them, it may do no worse than it
  does today. It matches the known pair in the same way on 60 more that have second landings.
- The search, on 60 fixed seas with long strokes across the way. It finds a pair at every separation
  that a route along the water's edge leaves room for.
- That the views draw and print what was judged. Page tests read back the verdict, the figures, the
  tables, the lines and the CSV.
- That no section or cable type is out by as much as 0.1 NM, on generated routes. That Both, the tips
  and the CSV agree with the tables in miles, that the switch changes nothing else on the page, and
  that its choice is kept.
- Painting, including that a stroke is one hazard and that land leaves no hole in a zone, and undo,
  names, the keys, saving and files.
- That two fingers move the chart just as they do with Pan, and change nothing, with every tool. No
  real phone has been tried.
- The advice on a shared hazard, that the landings' names keep off each other, and that a generated
  name reads back whole from the CSV, in a cell that doesn't begin as a formula does. No real
  spreadsheet has been tried.
- That twins are joined when a name is entered, and when a chart comes from a file, the browser's
  storage, another tab or the menu of seas.
- **That a stored chart is never pushed out, or replaced as unreadable, without a notice,** even if
  another tab wrote it while this one was frozen. Nor does one go without a notice when the storage
  is full, or nearly full, under a mix of opening, Undo, Redo, reloads and another tab's work.
- The warning about hazards that meet, against a plain model, and the hint about the approach.
- That every length and price is whole and in line with its total, at fourteen widths from 390 px
  in both units, and that the gap's label is clear of the routes on each example.
- That the text outside the pictures can be read, on a screen and on paper, and that the chart's is
  at least 10 px in a window from 320 to 930 px wide (`test/legible.py`, which needs Python and
  Chromium).

**Not promised:** that the pair is the best there is. The search tries many pairs but not all, so
"no pair found" doesn't mean that none exists. On 2,000 seas with long strokes across the way, it
missed a separation that there was room for on 6. On 4,000 seas painted round a known pair, it
missed no independent pair, but on 10 it was dearer than the known pair at 10 km or more, by 13% at
worst. On 1,500 such seas with second landings, it missed none, and was dearer on 4, by 14% at worst.
It can do much worse: on one sea that was painted by hand, it was 61% too dear (see REVIEWS.md).
Coasts and zones are drawn with rounded corners, while the rules go by whole squares. The prices are
made up.

## The code

| In `site/src` | |
|-|-|
| `rules/` | The chart and its landings, twins, steps, cable prices, routes, pairs, offers, units and their rounding, and put-away charts, with their claims |
| `search/` | A* over sixteen headings, and the search for pairs, which runs in a worker |
| `paint/`, `seas/` | Brush strokes, and the example and invented seas |
| `state/` | The page's vars |
| `map/`, `report/`, `controls/` | The views, the tables' rows in `report/rows.stet`, and where labels go in `map/labels.stet` |

It uses Stet's look, data tables, zoomable frame, gestures, undo history, tabs, menus, dialog, toasts,
tooltips, shortcuts, file button and icons. It leaves out extra/panes, since the chart has a fixed
shape and the page scrolls. The separations are radio buttons and the hazards a list of fields,
rather than data tables, since each row is a control. The notices of lost charts aren't toasts, since
a toast goes when its button is pressed, and several that stay run off the screen.
