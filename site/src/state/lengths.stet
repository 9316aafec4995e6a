// The unit that the routes' lengths are shown in. It's kept in the browser, apart from the chart.
import storage
import ../rules/units { Unit }

live saved = storage.slot("unit", Unit.km)

pub live unit: Unit = @saved.value

pub fn choose(next: Unit) { @saved.set(next) }
