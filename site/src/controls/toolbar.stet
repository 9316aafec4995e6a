// The tools, and the settings of the one in hand.
import icons { Icon }
import ../map/zones { KindIcon }
import ../rules/chart { End, Station }
import ../state/board
import ../state/edits
import ../state/tools { Tool }
import ./name_field { NameField }

pub view Toolbar() {
  <div class="tools" role="group" aria-label="Tools">
    for tool in Tool.all {
      <button
        class="plain tool kind-{tool.name}"
        class.leads={tool is :land | :protect | :anchorage | :erase}
        aria-pressed={tools.tool == tool}
        data-tip={tool.hint}
        data-tip-keys={tool.keys.upper_ascii()}
        on.click={tools.choose(tool)}
      >
        <ToolIcon tool={tool}/>
        {tool.label}
      </button>
    }
  </div>
  <div class="settings">
    <p>{tools.tool.hint}</p>
    if tools.tool == :landings { <LandingSettings/> }
    if tools.tool == :depth { <DepthSetting/> }
    if tools.tool.is_brush() { <BrushSetting/> }
  </div>
}

view ToolIcon(tool: Tool) {
  match tool {
    :pan => <Icon name={icons.hand}/>
    :landings => <Icon name={icons.map_pin}/>
    :land => <Icon name={icons.tree_palm}/>
    :depth => <Icon name={icons.arrow_down_to_line}/>
    :smooth => <Icon name={icons.spline}/>
    :protect => <Icon name={icons.leaf}/>
    :erase => <Icon name={icons.eraser}/>
    else => if tool.hazard_kind() is some(kind) { <KindIcon kind={kind}/> }
  }
}

view BrushSetting() {
  <label>
    "Brush"
    <input
      type="range"
      aria-label="Brush width"
      min="10"
      max="100"
      step="5"
      value={tools.brush_km}
      on.input={tools.set_brush_km(value)}
    />
    <output>"{tools.brush_km} km"</output>
  </label>
}

view DepthSetting() {
  <label>
    "Depth"
    <input
      type="range"
      aria-label="Depth to paint"
      min="50"
      max={chart.deepest_sea}
      step="50"
      value={tools.brush_depth}
      on.input={tools.set_brush_depth(value)}
    />
    <output>"{tools.brush_depth.with_commas()} m"</output>
  </label>
}

// With just two landings on the chart, "first" and "second" can only mean the ends.
table field_label(station: Station, has_second_landing: Bool) -> Str {
  :start         | false => "First landing's name"
  :finish        | false => "Second landing's name"
  :start         | true  => "Name of the first end's first landing"
  :finish        | true  => "Name of the second end's first landing"
  :second_start  | _     => "Name of the first end's second landing"
  :second_finish | _     => "Name of the second end's second landing"
}

view EndSettings(end: End) {
  live second: Text? = board.sea.landing(end.second())?.name

  <div
    class="landings"
    role="group"
    aria-label={if end == :start { "First end" } else { "Second end" }}
  >
    for station in [end.first(), end.second()] {
      if board.sea.landing(station) is some(landing) {
        <NameField
          class="name"
          aria-label={field_label(station, board.sea.has_second_landing())}
          named={:landing(station)}
          name={landing.name}
        />
      }
    }
    // It's one button, so that it keeps the focus. A double-click's second click would undo its
    // first.
    <button
      class="small"
      aria-label={
        if @second is some(name) {
          "Remove {name}"
        } else {
          "Add a second landing at {board.sea.first_landing(end).name}"
        }
      }
      on.click={
        if event.click_count != 2 {
          if @second is none {
            edits.add_second_landing(end)
          } else {
            edits.remove_second_landing(end)
          }
        }
      }
    >
      if @second is none {
        <Icon name={icons.plus}/>"Add a second"
      } else {
        <Icon name={icons.trash_2}/>"Remove"
      }
    </button>
  </div>
}

view LandingSettings() {
  <label data-tip="The routes needn't keep apart this close to a landing.">
    "Approach"
    <input
      type="range"
      aria-label="Shore approach"
      min={chart.least_approach_km}
      max={chart.most_approach_km}
      step="5"
      value={board.sea.approach_km}
      on.change={edits.set_approach(value)}
    />
    <output>"{board.sea.approach_km} km"</output>
  </label>
  <div class="ends">
    for end in End.all { <EndSettings end={end}/> }
  </div>
}
