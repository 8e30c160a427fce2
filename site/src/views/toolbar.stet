// The buttons that act on the whole party.
import icons { Icon }
import ../state/potluck

pub view Toolbar() {
  <div class="row">
    <button
      class="ghost icon"
      aria-label="Undo"
      data-tip="Undo"
      disabled={not potluck.can_undo}
      on.click={potluck.step_back()}
    >
      <Icon name={icons.undo_2}/>
    </button>
    <button
      class="ghost icon"
      aria-label="Redo"
      data-tip="Redo"
      disabled={not potluck.can_redo}
      on.click={potluck.step_forward()}
    >
      <Icon name={icons.redo_2}/>
    </button>
  </div>
}
