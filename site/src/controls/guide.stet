// Explains how routes are priced and judged.
import fields
import icons { Icon }
import extra/data_table { column }
import widgets/dialog { Dialog }
import widgets/shortcuts
import ../rules/cable { Dollars, Ground, Terrain, plow_depth, shelf_depth }
import ../rules/chart { HazardKind, steep_drop }
import ../wording
import ./commands

pub view GuideButton() {
  var is_open = false

  <button class="ghost" aria-label="Guide" on.click={@is_open = true}>
    <Icon name={icons.book_open}/><span class="wide-only">"Guide"</span>
  </button>
  if @is_open { <Guide on.close={@is_open = false}/> }
}

view Guide(on.close) {
  <Dialog class="guide" aria-label="How it works" on.close={on.close()}>
    <header>
      <h2>"How it works"</h2>
      <button class="ghost icon" aria-label="Close the guide" on.click={on.close()}>
        <Icon name={icons.x}/>
      </button>
    </header>
    <p>
      "Paint a sea, drag its landings along the shore, and the page seeks a main route and a "
      "backup. It wants as few shared hazards as it can get, and then the lowest price. It tries "
      "many pairs but not all of them, so a better one may exist."
    </p>
    <h3>"The rules"</h3>
    <ul>
      <li>"Neither route touches land or a protected area, even at a corner."</li>
      <li>
        "A pair is independent only if no single painted hazard touches both routes. A colored bead marks each touch."
      </li>
      <li>"Hazards of one kind with the same name are one hazard, even if they lie apart."</li>
      <li>
        "Where both are outside the dashed circles, the routes keep the separation that you choose. "
        "If either never leaves the circles, they have to keep it all the way."
      </li>
      <li>"Each route's sections add up to exactly its length."</li>
    </ul>
    <h3>"How far apart"</h3>
    <p>
      "Each figure under the verdict is measured between the edges of the 5 km squares that the routes "
      "touch, and rounded down. A square is offshore unless it's wholly inside a dashed circle."
    </p>
    <ul>
      <li>
        <strong>"Offshore"</strong>
        " covers the places where both cables are offshore. It's what counts for a separation."
      </li>
      <li>
        <strong>"At the edge of an approach"</strong>
        " is from any offshore square of either route to any square of the other, even inside a circle. "
        "It's shown only if it's less than the offshore figure, and doesn't count for a separation."
      </li>
      <li>
        <strong>"All the way"</strong>
        " covers every square of both routes. If either never leaves the circles, this takes the "
        "offshore figure's place, and the pair counts for every separation up to it."
      </li>
      <li>
        <strong>"Near"</strong>
        " two landings covers what's inside their circles, as the next section says."
      </li>
    </ul>
    <h3>"A second landing"</h3>
    <p>
      "One anchor can cut two cables that share a beach. Under Landings, you can add a second landing "
      "to either end or both, and remove it. It costs nothing. It starts on the nearest free shore "
      "that's at least {chart.spacing_km} km from the first, or the nearest of all if none is that far. "
      "Rename and drag it like any other."
    </p>
    <ul>
      <li>
        "At an end with two landings, one cable lands at each. With two at both ends, both ways of "
        "pairing them are tried. The main route is the cheaper, wherever it lands."
      </li>
      <li>
        "If any landing has no way to the other end, there's no route, and the page names it. The "
        "cables never fall back on a shared landing."
      </li>
      <li>
        "Every landing has a dashed circle, and inside those the cables may meet or cross. So each end "
        "gets a line under the verdict. It says that they share its landing, or else how close they "
        "come: from any square that one touches wholly inside that end's circles, to any that the "
        "other touches."
      </li>
      <li>
        "A hazard that covers an end's only landing, or both of its two, is bound to touch both cables. "
        "Its row says what to move or add. A hazard is called unavoidable only if neither cable can "
        "avoid it, however they're paired."
      </li>
      <li>
        "Each route's heading and profile name its landings, and so do the last two columns of the CSV. "
        "Its sections run from the first end to the second."
      </li>
    </ul>
    <h3>"Nautical miles"</h3>
    <p>
      "The km and NM switch, above the routes' tables, sets the unit of the lengths under the verdict, "
      "in the tables, in the profiles' tips and in the CSV. Everything else stays in kilometers, and no "
      "route or price changes. The choice is kept in this browser."
    </p>
    <p>
      "A nautical mile is 1,852 m, and a route's length is given to the nearest tenth. Its parts are "
      "rounded up or down so that they add up to it exactly, so one may be a tenth from what you'd get "
      "by hand."
    </p>
    <h3>"Prices"</h3>
    <p>
      "The shelf goes down to {shelf_depth} m, and deep water begins after {plow_depth.with_commas()} m. "
      "A slope is steep where the depth changes by {steep_drop} m from one square to the next. "
      "The prices are made up."
    </p>
    <PriceList/>
    <h3>"Keys"</h3>
    <p>
      "With the focus on the chart, the arrow keys move the brush, and it paints while Space is held."
    </p>
    <shortcuts.Sheet commands={commands.commands}/>
  </Dialog>
}

pub data Rate { ground: Text, cable: Text, price: Dollars }
pub Rate is fields.Fields

// An anchorage has a row of its own only where it needs more than other hazards do.
fn list_rates() -> List<Rate> {
  var rates = List<Rate>()
  for terrain in Terrain.all {
    rates.push(rate(terrain, none, terrain.label))
    rates.push(rate(terrain, :fault, "{terrain.label}, in a hazard"))
    if cable.cable_for(terrain, :anchorage) != cable.cable_for(terrain, :fault) {
      rates.push(rate(terrain, :anchorage, "{terrain.label}, in an anchorage"))
    }
  }

  rates
}

fn rate(terrain: Terrain, hazard: HazardKind?, name: Str) -> Rate {
  needed = Ground { terrain, hazard }.cable()
  Rate { ground: name, cable: wording.cable(needed), price: needed.dollars_per_km() }
}

view PriceList() {
  live columns = [
    column("ground", "Ground"),
    column("cable", "Cable"),
    column("price", "Per km", numeric: true),
  ]
  live table = data_table.table(list_rates(), it => it.ground, @columns)

  <data_table.Table table={@table} label="Prices" cards={false}>
    view cell(it, field) {
      if field == "price" { "{wording.dollars(it.price)}" } else { "{@table.cell_text(it, field)}" }
    }
  </data_table.Table>
}
