// The buttons that act on the whole party.
import icons { Icon }
import widgets/menus
import ../rules/party { Party }
import ../samples
import ../state/potluck
import ./panel

action begin(party: Party) {
  skip if running

  if await potluck.start_over(party) {
    panel.show(if party.dishes.is_empty() { :menu } else { :advice })
  }
}

pub view Toolbar() {
  <div class="row">
    <button
      class="ghost icon"
      aria-label="Undo"
      data-tip="Undo"
      disabled={not potluck.can_undo}
      on.click={potluck.step_back()}
    >
      <Icon name={icons.undo_2}/>
    </button>
    <button
      class="ghost icon"
      aria-label="Redo"
      data-tip="Redo"
      disabled={not potluck.can_redo}
      on.click={potluck.step_forward()}
    >
      <Icon name={icons.redo_2}/>
    </button>
    <menus.Menu>
      view label() {
        <Icon name={icons.utensils}/>
        "New potluck"
      }
      <menus.MenuItem on.click={begin(Party())}>"Start with an empty table"</menus.MenuItem>
      <hr/>
      <menus.MenuItem on.click={begin(samples.block_party())}>
        "Sample: the block party"
      </menus.MenuItem>
      <menus.MenuItem on.click={begin(samples.family_dinner())}>
        "Sample: a picky family"
      </menus.MenuItem>
      <menus.MenuItem on.click={begin(samples.one_of_each())}>
        "Sample: too much for circles"
      </menus.MenuItem>
    </menus.Menu>
  </div>
}
