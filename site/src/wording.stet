// How figures are written. Nothing is rounded here, so the lengths and prices on the page add up.
import ./rules/cable { Cable, Dollars, Ground }
import ./rules/units { Tenths, Unit }

pub fn bare_length(tenths: Tenths) -> Text { "{tenths / 10}.{tenths % 10}" }

pub fn length(tenths: Tenths, unit: Unit) -> Text { "{bare_length(tenths)} {unit.label}" }

pub fn dollars(price: Dollars) -> Text { "${price.with_commas()}" }

pub fn difference(price: Dollars) -> Text {
  if price == 0 {
    "same price"
  } else if price > 0 {
    "+{dollars(price)}"
  } else {
    "−{dollars(-price)}"
  }
}

pub fn ground(it: Ground) -> Text {
  kind = it.hazard else return it.terrain.label
  "{it.terrain.label}, {kind.label.lower_ascii()}"
}

pub fn cable(it: Cable) -> Text { "{it.armor.label}, {it.burial.label.lower_ascii()}" }

// As in "A, B and C".
pub fn list(names: [Text]) -> Text {
  if names.size < 2 { return names.join("") }
  "{names[..names.size - 1].join(", ")} and {names[names.size - 1]}"
}

expect [0, 5, 3750, 12_345].map(it => length(it, :km))
  == ["0.0 km", "0.5 km", "375.0 km", "1234.5 km"]

expect length(2025, :nm) == "202.5 NM"
expect [0, 1200, -1200].map(it => difference(it)) == ["same price", "+$1,200", "−$1,200"]
expect list(["A"]) == "A" and list(["A", "B", "C"]) == "A, B and C"
