# Reviews

## 2027-01-09, of c8258e9

Two bugs, both seen in the built page in Chromium. Squares are (column, row), from 0. The separation
is 20 km and the approach 40 km unless it says otherwise.

### 1. In a narrow strait, cables 145 km apart are passed over for a pair that crosses, at three times the price

**Input.** A sea that's 100 m deep in columns 40 to 52, and land elsewhere, with no hazards. The first
end has West at (40, 10) and West 2 at (40, 40). The second has East at (52, 10) and East 2 at (52, 40).

**The right answer** is West to East and West 2 to East 2, straight across: 60.0 km each, $6,240,000
in all, and never closer than 145 km. They keep every separation on the list, so more of it costs
nothing. SPEC.md asks for routes that one accident is unlikely to cut both of, and for what more
separation would cost. README.md says that the page takes the fewest shared hazards, and then the
cheapest. The search doesn't miss this pair, since "Any gap" shows it.

**What the page did.**

- It offered West 2 to East and West to East 2, which cross each other: 351.4 km and **$18,272,800**.
  It warned that they run side by side near West, but gave no hint that the approach circles overlap.
- It priced 10 km of separation at $11,788,400 more than "Any gap", and said "no pair found" at 60 km.
- After a fault was painted from (38, 25) to (54, 25), it said **"Not independent"**, at $19,269,600.
  The straight pair touches no hazard. The fault's row said "There's an independent pair if any gap
  will do."
- At "Any gap" it said of the straight pair that "nothing keeps them apart", just above two lines
  saying that they "stay at least 145 km apart".

README.md says that where the circles overlap, there's a warning and "no separation has a price". The
same happens in a strait painted by hand on Open Water, with the ends 75 km apart ($13,009,100 against
$4,487,800), and with an 80 km approach and the ends 140 km apart.

### 2. With the browser's storage nearly full, opening another sea destroys the saved chart

This is rare: it takes very large charts, or other data at the same address.

**Input.** On a first visit, paint a stroke on The Marrow Sea, which is saved. Fill local storage under
another key until 20,000 characters are free. Choose Open Water from the menu of seas, and reload.
The page's own data can do it too. Take nine files of 570 KB, each with eight faults that cover
columns 12 to 83. Open each in turn, paint a stroke on all but the last, and reload.

**The right answer.** The painted chart was safely stored, so it should stay stored, or else be named
in a notice that offers it as a file. README.md says "A stored chart never goes without a notice",
and "Each notice names what it can, offers it as a file".

**What the page did.** It stored Open Water in place of the painted chart, and listed The Marrow Sea in
the menu "As you left it, with 6 hazards". The only warning was "Your changes couldn't be saved on
this device", which names no chart and offers no file. After the reload, The Marrow Sea's stroke was
gone for good, with no notice. With the nine files, the eighth chart was lost in the same way.

### For the owner to decide

- **Should versions of one chart fill the menu of seas?** Each time you go back to a chart, change it
  and leave, it takes another of the ten places. Ten visits to The Ember Isles pushed out the only
  copy of a painted Gullet Narrows, with a notice. The menu was left with rows that all read "The
  Ember Isles, As you left it, with 6 hazards".
- **Should an invented sea be put away even if it wasn't painted on?** Invent one, open another sea
  and reload, and it's gone with no notice. It can't be invented again.
- **Should hazards of different kinds that meet get the warning too?** With a landslide over rows 0 to
  29 and a fault over rows 30 to 59, in the same columns, one cable crosses each. The verdict is a
  plain "Independent". That follows the rules, but one earthquake could set off both.
- **Should the Approach slider's figure follow the drag?** It read "40 km" while the slider was at 75,
  until the button was let go, so the setting is chosen blind.

### What was tried, and held

- 210 invented seas with random hazards, protected areas, second landings, separations and units,
  against a separate model. It checked forbidden ground, the verdict, each hazard's row, the offshore
  gap, and that the drawn lines, both tables and the CSV agree on lengths, in km and NM.
- 1,044 seas where no route misses every hazard, against an exhaustive search. At "Any gap" the page
  shared the fewest hazards possible on every one.
- A frozen tab and the Back button while another tab painted, and opening one file again after a change.
- Files that were cut short, empty, doubled, deeply nested or began with a byte-order mark, and charts
  with landings on land, on one square or side by side.
- Names with formulas, quotes, markup, emoji or only spaces, through to the CSV. Sorting by each
  column, and the page in NM at 390 px.
- Large input: 200 hazards take 1 s, or 2.5 s with four landings, and 600 take 3.5 s or 13 s. A maze
  with routes of 3,700 NM takes under a second.

## 2027-01-09, a second review, of 222d261

No new bug. The code hasn't changed since the review above, so its two still stand. This one looked at
the search's prices, painting, touch and the keys, in the built page in Chromium. Squares are (column,
row), from 0. The brush and the separation are 20 km, and the approach 40 km, unless it says otherwise.

### For the owner to decide, worst first

1. **Is a price that's 61% too high an acceptable miss?** README.md says that the search may miss a
   cheaper pair, but the worst that it reports is 14%.
   - *Input.* On The Ember Isles, drag Caldera to (20, 54) and Point Ash to (69, 51). With a 25 km
     brush, protect from (62, 49) to (74, 18), and paint a fault from (29, 53) to (42, 52). Choose 30 km.
   - *The page* sends the backup 683.4 km round the protected area, for **$25,382,200** in all. So going
     from 20 km to 30 km seems to cost $10,108,600.
   - *There's an independent pair for $15,810,000,* which is only $536,400 more than at 20 km. The page
     finds it once you forbid more ground, by protecting from (74, 18) to (74, 0).
   - It's rare, at 1 of the 1,110 seas below. On this chart, 4 of 48 similar faults brought it on.
2. **Should the offshore figure count the other cable while that's still inside a circle?** The Guide
   says that outside the circles the routes keep the separation, "so the cables are never closer". That
   holds only between two points that are both outside, and a chart with no second landing gets no
   other figure or warning.
   - On Open Water, protect from (79, 41) to (81, 27), and choose 40 km. The page says "Offshore, these
     stay at least 40 km apart". Outside the circles, one cable is **14 km** from the other.
   - On Gullet Narrows, drag Saltgate to (22, 3) and Kingsferry to (90, 2), set the approach to 80 km,
     and choose 60 km. It says "at least 60 km apart", where one cable is **9 km** from the other. They
     also cross just inside the circle, with no warning.
   - In 52 of 4,302 pairs, with approaches of 40 to 80 km, that distance was under half the figure.
3. **Should names that look the same join?** On a plain strait, paint two landslides that don't meet,
   with one on each route. Name both "Tern Slide", and the pair is "Not independent". With two spaces in
   the second name, or a no-break space, it's **"Independent"** with no warning, and the chart draws the
   two names alike. "Cutter's Slide" and "Cutter’s Slide", with a curly apostrophe, don't join either.
4. **Should a hazard carry on under land?** On Open Water, paint land from (48, 27) to (48, 33), and
   then a fault from (48, 0) to (48, 59). The pair is "Not independent". Dig through the island with Depth
   from (42, 30) to (54, 30), and it's "Independent", since the fault has a hole where the land was.
5. **Is 100 steps of Undo enough?** README.md says that Undo lasts until a reload or another tab's
   change, and gives no limit. After 110 strokes, the first ten couldn't be undone.
6. **Should these work on a phone?** With the tool that the page starts on, a pinch paints a landslide
   and doesn't zoom. At 360 px the first page is 6 px too wide, and at 320 px the Guide's button is off
   the screen until you scroll sideways.

### What was tried, and held

- 1,110 seas made from the examples, with random strokes and landings, and often second ones. Each was
  compared at every separation with itself turned round, and with two smaller approaches, which can only
  make it harder. None of those found a pair that the page had missed, or one that shared fewer hazards.
  They were over 5% cheaper on four seas: by 7 to 10% on three, and the fourth led to question 1.
- On 1,434 such seas with no second landing, the drawn lines kept the printed gap wherever both were
  outside the circles. 150 invented seas each had an independent pair at 20 km.
- Strokes that end off the chart, that a right click interrupts, or that are made at full zoom. Walls
  painted with the smallest brush, and every brush at its largest, at under 60 ms a move.
- Undo and Redo from the keys, with the focus on a slider, a radio button, a row, a removed hazard or
  nothing, and with the Guide open. Opening a second tab, and changing the separation there.
- Typing a name while its row moves, or through an input method, and accents typed in two ways.
- Storage that's blocked, which gets a warning, and a browser that can't start a worker. The page's
  print styles, and a full menu of seas on a phone, upright and on its side.
