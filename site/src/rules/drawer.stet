// Where a chart that has been worked on goes when another one takes its place.
import json { Json }
import ./chart { Chart }
import ./twins

// A chart takes about 40 KB, and the browser gives a site about 5 MB.
pub const capacity = 10

pub data Drawer {
  // The most recently used comes first.
  charts: List<Chart> = [],
  // The last chart that was opened. Until it's changed, it has no work on it to keep.
  opened: Chart,
}

pub Drawer is Json

// Its charts may have been put away before twins were joined.
pub fn read_drawer(text: Str) -> Drawer? {
  saved = try json.try_decode<Drawer>(text)
  Drawer { charts: saved.charts.map(it => twins.join(it)), opened: twins.join(saved.opened) }
}

// A chart that's taken from the drawer stays in it too, in case it's replaced again as it is.
// Returns the charts that were pushed out.
pub fn Drawer.swap(edit self, current: Chart, next: Chart) -> List<Chart> {
  claim if old @opened != current { @charts.has(current) }
  claim if (old @charts).has(next) { @charts.has(next) }
  claim @charts.size <= capacity

  // Nothing else is dropped until the drawer is full.
  claim @charts.size == capacity or every earlier in old @charts { @charts.has(earlier) }

  // None is dropped without the caller's being told, and none that's kept is reported.
  claim every earlier in old @charts { @charts.has(earlier) or result.has(earlier) }
  claim every lost in result { (old @charts).has(lost) and not @charts.has(lost) }

  var kept = List<Chart>()
  if @charts.has(next) { kept.push(next) }
  if @opened != current and not kept.has(current) { kept.push(current) }
  for earlier in @charts {
    if kept.size < capacity and not kept.has(earlier) { kept.push(earlier) }
  }

  pushed_out = @charts.filter(earlier => not kept.has(earlier))
  @charts = kept
  @opened = next
  pushed_out
}
