// Switches both routes' lengths between kilometers and nautical miles.
import ../rules/units { Unit }
import ../state/lengths

pub view UnitSwitch() {
  <div class="unit-switch row">
    <span id="unit-label" class="muted">"Cable lengths in"</span>
    <div class="segmented" role="group" aria-labelledby="unit-label">
      for unit in Unit.all {
        <button aria-pressed={lengths.unit == unit} on.click={lengths.choose(unit)}>
          {unit.label}
        </button>
      }
    </div>
  </div>
}
