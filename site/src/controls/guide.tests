import test_tabs { css }
import ../pages { open_example }

with test_tabs

test "the guide lists every price, and closes at Escape" {
  tab = open_example()
  tab.click("Guide")
  expect tab.texts(css("dialog td")).chunks(3).map(cells => cells.join(" | ")) == [
    "Shelf | Single armor, buried 1 m | $52,000",
    "Shelf, in a hazard | Double armor, buried 1 m | $71,000",
    "Shelf, in an anchorage | Double armor, buried 3 m | $100,000",
    "Gentle slope | Light armor, not buried | $26,000",
    "Gentle slope, in a hazard | Double armor, buried 1 m | $71,000",
    "Gentle slope, in an anchorage | Double armor, buried 3 m | $100,000",
    "Steep slope | Double armor, not buried | $55,000",
    "Steep slope, in a hazard | Rock armor, not buried | $85,000",
    "Deep water | Lightweight, not buried | $18,000",
    "Deep water, in a hazard | Single armor, not buried | $36,000",
  ]
  tab.press("escape")
  expect tab.count(css("dialog")) == 0
}

test "the guide explains second landings" {
  tab = open_example()
  tab.click("Guide")
  expect tab.texts(css("dialog h3")).has("A second landing")
  expect tab.has_text(css("dialog"), "at least 50 km from the first")
}

test "the guide explains the switch of units" {
  tab = open_example()
  tab.click("Guide")
  expect tab.has_text(css("dialog"), "The km and NM switch")
}

test "the guide says what each figure for the gap covers" {
  tab = open_example()
  tab.click("Guide")
  expect tab.texts(css("dialog li strong"))
    == ["Offshore", "At the edge of an approach", "All the way", "Near"]
}
