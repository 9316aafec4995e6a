// The tools, and the settings of the one in hand.
import icons { Icon }
import ../map/zones { KindIcon }
import ../rules/chart { End }
import ../state/board
import ../state/edits
import ../state/tools { Tool }
import ./name_field { NameField }

pub view Toolbar() {
  <div class="tools" role="group" aria-label="Tools">
    for tool in Tool.all {
      <button
        class="plain tool kind-{tool.name}"
        class.leads={tool is :land | :protect | :anchorage | :erase}
        aria-pressed={tools.tool == tool}
        data-tip={tool.hint}
        data-tip-keys={tool.keys.upper_ascii()}
        on.click={tools.choose(tool)}
      >
        <ToolIcon tool={tool}/>
        {tool.label}
      </button>
    }
  </div>
  <div class="settings">
    <p>{tools.tool.hint}</p>
    if tools.tool == :landings { <LandingSettings/> }
    if tools.tool == :depth { <DepthSetting/> }
    if tools.tool.is_brush() { <BrushSetting/> }
  </div>
}

view ToolIcon(tool: Tool) {
  match tool {
    :pan => <Icon name={icons.hand}/>
    :landings => <Icon name={icons.map_pin}/>
    :land => <Icon name={icons.tree_palm}/>
    :depth => <Icon name={icons.arrow_down_to_line}/>
    :smooth => <Icon name={icons.spline}/>
    :protect => <Icon name={icons.leaf}/>
    :erase => <Icon name={icons.eraser}/>
    else => if tool.hazard_kind() is some(kind) { <KindIcon kind={kind}/> }
  }
}

view BrushSetting() {
  <label>
    "Brush"
    <input
      type="range"
      aria-label="Brush width"
      min="10"
      max="100"
      step="5"
      value={tools.brush_km}
      on.input={tools.set_brush_km(value)}
    />
    <output>"{tools.brush_km} km"</output>
  </label>
}

view DepthSetting() {
  <label>
    "Depth"
    <input
      type="range"
      aria-label="Depth to paint"
      min="50"
      max={chart.deepest_sea}
      step="50"
      value={tools.brush_depth}
      on.input={tools.set_brush_depth(value)}
    />
    <output>"{tools.brush_depth.with_commas()} m"</output>
  </label>
}

view LandingSettings() {
  for end in End.all {
    <NameField
      class="name"
      aria-label={if end == :start { "First landing's name" } else { "Second landing's name" }}
      named={:landing(end.first())}
      name={board.sea.first_landing(end).name}
    />
  }
  <label data-tip="The routes needn't keep apart this close to a landing.">
    "Approach"
    <input
      type="range"
      aria-label="Shore approach"
      min="20"
      max="80"
      step="5"
      value={board.sea.approach_km}
      on.change={edits.set_approach(value)}
    />
    <output>"{board.sea.approach_km} km"</output>
  </label>
}
