// The units that a route's lengths are shown in. Routes are sought and priced in hectometers.
import json { Json }
import ./step { Hectometers }

pub table Unit | label: Str | meters: Int {
  km           | "km"       | 1000
  nm           | "NM"       | 1852
}

pub Unit is Json

// A length as it's shown, in tenths of a unit.
pub type Tenths = Int

// How far a shown length is from the true one, in decimeters. A tenth of a mile has 1,852.
pub spec fn miss(unit: Unit, shown: Tenths, length: Hectometers) -> Int {
  (shown * (if unit == :km { 1000 } else { 1852 }) - length * 1000).abs()
}

pub spec fn is_nearest(unit: Unit, shown: Tenths, length: Hectometers) -> Bool {
  if unit == :km { shown == length } else { 2 * miss(unit, shown, length) < 1852 }
}

pub spec fn is_within_a_tenth(unit: Unit, shown: Tenths, length: Hectometers) -> Bool {
  if unit == :km { shown == length } else { miss(unit, shown, length) < 1852 }
}

pub fn Unit.nearest(self, length: Hectometers) -> Tenths {
  claim is_nearest(self, result, length)

  (length * 1000 + @meters / 2).floor_div(@meters)
}

pub fn Unit.round(self, length: Hectometers, is_up: Bool) -> Tenths {
  claim is_within_a_tenth(self, result, length)

  if is_up { (length * 1000).ceil_div(@meters) } else { (length * 1000).floor_div(@meters) }
}

expect [0, 1, 675, 1852, 3750, 3846].map(it => Unit.nm.nearest(it)) == [0, 1, 364, 1000, 2025, 2077]
expect [false, true].map(is_up => Unit.nm.round(675, is_up)) == [364, 365]
