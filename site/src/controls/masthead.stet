// The title, and the buttons that act on the whole chart.
import icons { Icon }
import ../state/board

pub view Masthead() {
  <header class="masthead">
    <hgroup>
      <h1>"Two Cables Apart"</h1>
      <p>"Cross the sea twice, so that no one accident cuts both cables."</p>
    </hgroup>
    <div class="actions">
      <button
        class="ghost icon"
        aria-label="Undo"
        data-tip="Undo"
        disabled={not board.can_undo}
        on.click={board.step_back()}
      >
        <Icon name={icons.undo_2}/>
      </button>
      <button
        class="ghost icon"
        aria-label="Redo"
        data-tip="Redo"
        disabled={not board.can_redo}
        on.click={board.step_forward()}
      >
        <Icon name={icons.redo_2}/>
      </button>
    </div>
  </header>
}
