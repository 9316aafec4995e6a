// The title, and the buttons that act on the whole chart.
import icons { Icon }
import widgets/menus { Menu, MenuItem }
import ../seas/examples { Example }
import ../seas/invention
import ../state/board
import ./files { FileButtons }
import ./guide { GuideButton }

pub view Masthead() {
  <header class="masthead">
    <hgroup>
      <h1>"Two Cables Apart"</h1>
      <p>"Cross the sea twice, so that no one accident cuts both cables."</p>
    </hgroup>
    <div class="actions">
      <button
        class="ghost icon"
        aria-label="Undo"
        data-tip="Undo"
        disabled={not board.can_undo}
        on.click={board.step_back()}
      >
        <Icon name={icons.undo_2}/>
      </button>
      <button
        class="ghost icon"
        aria-label="Redo"
        data-tip="Redo"
        disabled={not board.can_redo}
        on.click={board.step_forward()}
      >
        <Icon name={icons.redo_2}/>
      </button>
      <SeaMenu/>
      <FileButtons/>
      <GuideButton/>
    </div>
  </header>
}

view SeaMenu() {
  <Menu class="ghost" aria-label="Seas: {board.sea.name}">
    view label() {
      <Icon name={icons.map}/>
      <span class="sea-name">{board.sea.name}</span>
      <Icon name={icons.chevron_down}/>
    }
    for example in Example.all {
      <MenuItem aria-label={example.label} on.click={files.open(example.chart())}>
        <span class="choice">{example.label}<small>{example.summary}</small></span>
      </MenuItem>
    }
    <MenuItem
      aria-label="Invent a sea"
      on.click={files.open(invention.invent(Random.below(1_000_000_000)))}
    >
      <span class="choice">"Invent a sea"<small>"A new one every time"</small></span>
    </MenuItem>
    for i, sea in board.others_in_drawer key i {
      <MenuItem
        class="earlier"
        aria-label="Earlier chart {i + 1}: {sea.name}"
        on.click={files.open(sea)}
      >
        <span class="choice">
          {sea.name}
          <small>"As you left it, with {sea.hazards.size.with_noun("hazard", "hazards")}"</small>
        </span>
      </MenuItem>
    }
  </Menu>
}
