// The buttons that act on the whole party.
import icons { Icon }
import widgets/dialog
import widgets/menus
import ../rules/party { Party }
import ../samples
import ../state/editing
import ../state/history
import ../state/pasting
import ../state/replacing
import ../state/sharing
import ./sheet_dialog { SheetDialog }

pub view Toolbar() {
  <div class="row">
    <button
      class="ghost icon"
      aria-label="Undo"
      data-tip="Undo"
      disabled={not history.can_undo}
      on.click={editing.undo()}
    >
      <Icon name={icons.undo_2}/>
    </button>
    <button
      class="ghost icon"
      aria-label="Redo"
      data-tip="Redo"
      disabled={not history.can_redo}
      on.click={editing.redo()}
    >
      <Icon name={icons.redo_2}/>
    </button>
    <button id="paste-sheet" class="ghost end" on.click={pasting.open()}>
      <Icon name={icons.clipboard_paste}/>"Paste a sheet"
    </button>
    <button class="ghost" on.click={sharing.copy_sheet()}>
      <Icon name={icons.sheet}/>"Copy sheet"
    </button>
    <button class="ghost" on.click={sharing.copy_link()}>
      <Icon name={icons.link}/>"Copy link"
    </button>
    <menus.Menu>
      view label() {
        <Icon name={icons.utensils}/>
        "New potluck"
      }
      <menus.MenuItem on.click={replacing.offer(Party())}>
        "Start with an empty table"
      </menus.MenuItem>
      if replacing.replaced is some(party) {
        <menus.MenuItem on.click={replacing.offer(party)}>
          "Bring back the replaced potluck"
        </menus.MenuItem>
      }
      <hr/>
      <menus.MenuItem on.click={replacing.offer(samples.block_party())}>
        "Sample: the block party"
      </menus.MenuItem>
      <menus.MenuItem on.click={replacing.offer(samples.family_dinner())}>
        "Sample: a picky family"
      </menus.MenuItem>
      <menus.MenuItem on.click={replacing.offer(samples.one_of_each())}>
        "Sample: too much for circles"
      </menus.MenuItem>
    </menus.Menu>
  </div>
  if pasting.is_open { <SheetDialog/> }
  if replacing.offered is not none { <ReplaceQuestion/> }
}

// This isn't `dialog.confirm`, which declines a question that's asked just as a link arrives.
view ReplaceQuestion() {
  <dialog.AlertDialog
    class="confirm"
    aria-label="Replace your potluck"
    on.close={replacing.decline_offer()}
  >
    <h2>"Replace your potluck?"</h2>
    <p>
      "This browser keeps one at a time. Until you leave or reload this page, "
      "New potluck can bring back the last one that you agreed to replace here."
    </p>
    <div class="confirm-buttons">
      <button on.click={replacing.decline_offer()}>"Cancel"</button>
      <button class="primary" on.click={replacing.accept_offer()}>"Replace"</button>
    </div>
  </dialog.AlertDialog>
}
