// Hazards of one kind with the same name are twins. They're one hazard, even if they lie apart.
import unicode
import ./chart { Hazard }

pub spec fn are_twins(a: Hazard, b: Hazard) -> Bool {
  a.kind == b.kind and unicode.name_key(a.name) == unicode.name_key(b.name)
}
