// A route's profile, and its tables of cable types and lengths.
import extra/data_table { column }
import widgets/tabs
import ../rules/pair { Pair }
import ../rules/route { Route }
import ../state/board
import ../state/focus { Role }
import ../state/lengths
import ../state/planning
import ../wording
import ./rows { Line, section_lines, type_lines }
import ./profile { Profile }

const rows_on_a_page = 100

table Detail | label: Str {
  types      | "By cable type"
  sections   | "Section by section"
}

// This stays on the page while there's no pair, or the page would shrink and scroll in mid-stroke.
pub view Schedule(role: Role) {
  var detail = Detail.types

  <section class="panel schedule {role.name}" aria-label="{role.label} route">
    <header>
      <h2>
        "{role.label} route"
        if planning.shown is some(pair) {
          route = role.route_in(pair)
          " "
          <small>"{route.from.name} to {route.to.name}"</small>
        }
      </h2>
      <tabs.Tabs
        id="detail-{role.name}"
        aria-label="{role.label} route's tables"
        items={Detail.all}
        selected={@detail}
        on.select={@detail = value}
      >
        view label(item) { {item.label} }
      </tabs.Tabs>
    </header>
    <tabs.Panel id="detail-{role.name}">
      if planning.shown is some(pair) {
        <Contents pair={pair} role={role} detail={@detail}/>
      } else {
        <p class="muted">"Its depths and cables will be here once there's a route."</p>
      }
    </tabs.Panel>
  </section>
}

view Contents(pair: Pair, role: Role, detail: Detail) {
  live route: Route = role.route_in(pair)
  live scale_depth = profile.scale_for(board.sea, [pair.main, pair.backup])

  <Profile sea={board.sea} route={@route} role={role} scale_depth={@scale_depth}/>
  <div class="lines {detail.name}">
    <Lines key={detail.name} route={@route} role={role} detail={detail}/>
    <p class="total">
      <span>"Total"</span>
      <span>{wording.length(lengths.unit.nearest(@route.length), lengths.unit)}</span>
      <span>{wording.dollars(@route.price())}</span>
    </p>
  </div>
}

fn columns_for(detail: Detail) -> List<data_table.Column> {
  shared: List<data_table.Column> = [
    column("cable.armor", "Cable"),
    column("cable.burial", "Burial"),
    column("length", "Length", numeric: true, cell_class: "length"),
    column("price", "Price", numeric: true, cell_class: "price"),
  ]
  if detail == :types { return shared }
  [
    column("from", "From", numeric: true, cell_class: "from"),
    column("ground", "Ground", cell_class: "ground"),
  ] + shared
}

view Lines(route: Route, role: Role, detail: Detail) {
  var query = data_table.Query { page_size: rows_on_a_page }
  live lines = if detail == :types {
    type_lines(route, lengths.unit)
  } else {
    section_lines(route, lengths.unit)
  }

  live columns = columns_for(detail)
  live table =
    data_table.table(@lines, line => "{line.number}", @columns, @query, on.query: @query = value)

  fn point_at(line: Line) {
    focus.point_at(role, if detail == :types { :cable(line.cable) } else { :section(line.number) })
  }

  <data_table.Table
    table={@table}
    label="{role.label} route, {detail.label.lower_ascii()}"
    cards={false}
    on.pointerleave={focus.clear()}
  >
    view row(index, row) {
      <data_table.TableRow
        table={@table}
        index={index}
        row={row}
        cell={Cell}
        tabindex="0"
        on.pointerenter={point_at(row.record)}
        on.focus={point_at(row.record)}
        on.blur={focus.clear()}
      />
    }
  </data_table.Table>
  if @table.page_count > 1 { <data_table.Footer table={@table}/> }
}

view Cell(line: Line, field: Text) {
  match field {
    "from" => "{wording.length(line.from, lengths.unit)}"
    "ground" => "{line.ground}"
    "cable.armor" => <span class="swatch armor-{line.cable.armor.name}">
      {line.cable.armor.label}
    </span>
    "cable.burial" => <span class="burial" class.swatch={line.cable.burial != :surface}>
      {line.cable.burial.label}
    </span>
    "length" => <span>{wording.length(line.length, lengths.unit)}</span>
    else => <span>{wording.dollars(line.price)}</span>
  }
}
