import widgets/shortcuts { Command }
import widgets/toasts
import widgets/tooltips
import ./state/display
import ./state/dragging
import ./state/editing
import ./state/pasting
import ./state/pointing
import ./state/potluck
import ./state/renaming
import ./state/saving
import ./views/caption { Caption }
import ./views/panel { Panel }
import ./views/stage { Stage }
import ./views/switches { Switches }
import ./views/toolbar { Toolbar }

type Shortcut = undo | redo | let_go

const commands = [
  Command { id: Shortcut.undo, label: "Undo", keys: "mod+z" },
  Command { id: Shortcut.redo, label: "Redo", keys: "mod+shift+z" },
  Command { id: Shortcut.let_go, label: "Let go of the guest", keys: "escape" },
]

var listener = shortcuts.Listener()

fn hear(key: KeyEvent) {
  match (@listener.press(key, commands) else return) {
    :undo => editing.undo()
    :redo => editing.redo()
    :let_go => {
      dragging.cancel()
      pointing.clear()
    }
  }
}

view Page() {
  <div
    class="page"
    on.keydown={hear(event)}
    on.mousedown={if event.button == 0 { renaming.follow_press() }}
  >
    <header class="masthead">
      <hgroup>
        <h1>"Plates That Overlap"</h1>
        <p>
          "A potluck, seated by taste. Try switching a dish off, or "
          if display.has_touch_screen {
            "holding a guest to drag them."
          } else {
            "dragging a guest."
          }
        </p>
      </hgroup>
      <Toolbar/>
    </header>
    if saving.has_notice {
      <div class="alert warning notice" role="alert">
        <span>"Your saved potluck couldn't be read, so this is a sample."</span>
        <button class="small" on.click={saving.dismiss_notice()}>"Dismiss"</button>
      </div>
    }
    <main>
      <section class="spread" aria-label="The picture">
        <Switches/>
        <div class="cloth">
          <Stage/>
          if potluck.is_table_empty {
            <button class="offer" on.click={pasting.open()}>"Paste a sheet"</button>
          }
        </div>
        <Caption/>
      </section>
      <Panel/>
    </main>
    <toasts.ToastList/>
    <tooltips.Tooltips/>
  </div>
}
