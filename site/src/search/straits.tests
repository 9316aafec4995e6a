// The search in straits so narrow that a route can stay inside the approach circles.
import ../rules/chart { Chart }
import ../rules/fixtures { block, laid, narrow, set_depth }
import ../rules/grid
import ../rules/offer
import ../rules/separation { clearance_km_squared }
import ./network { Network }
import ./pairs { seek }
import ./tolls

// Deep water is cheap, so a trench between the landings draws both cables into it.
fn with_trench(take sea: Chart, top: Int, bottom: Int) -> Chart {
  var dug = sea
  set_depth(edit dug, block(sea.start.square.x + 1, top, sea.finish.square.x - 1, bottom), 450)
  dug
}

test "cables that a trench draws together are still offered apart, for no more than straight ones" {
  sea = with_trench(narrow(second_row: 20), 13, 17)
  for offered in offer.judge(sea, seek(sea).proposals)[..5] {
    found = offered.pair else panic("no pair was found at {offered.km} km")
    expect found.price() <= 6_240_000
  }
}

type Width = Int where 4 <= it <= 24
type Spacing = Int where 3 <= it <= 20
type Percent = Int where 0 <= it <= 100

data Layout {
  width: Width,
  spacing: Spacing,
  // How far the trench's sides are from the first landings to the second.
  sides: [Percent; 2],
  approach_km: chart.ApproachKm,
}

fn Layout.chart(self) -> Chart {
  var sea = narrow(right: 40 + @width, second_row: 10 + @spacing)
  sea.approach_km = @approach_km
  rows = @sides.map(it => 10 + @spacing * it / 100).sorted()
  with_trench(sea, rows[0], rows[1])
}

test "a cheapest route inside the circles gets the cheapest partner that keeps away all the way" (
  layout: Layout,
) {
  set_time_limit(180s)
  sea = layout.chart()
  (offers, prices) = (offer.judge(sea, seek(sea).proposals), Network(sea))
  (west, east) = (sea.landings_at(:start), sea.landings_at(:finish))
  ways = [0, 1].map(i => prices.between(west[i].square, east[i].square))
  for i, way in ways {
    cheapest = laid(sea, way.cheapest(network.no_tolls()) else panic("there's a way"))
    if cheapest.touched.any(it => separation.is_offshore(sea, it)) { continue }
    for offered in offers[1..] {
      too_close = grid.every_square().filter(square => {
        cheapest.touched.any(it => clearance_km_squared(it, square) < Int(offered.km) * offered.km)
      })

      path = ways[1 - i].cheapest(tolls.closing(Set.of(too_close))) else continue
      partner = laid(sea, path)
      found = offered.pair else panic("no pair was found at {offered.km} km")
      expect found.price() <= cheapest.price() + partner.price()
    }
  }
}
