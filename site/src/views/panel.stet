// The tabs beside the picture.
import widgets/tabs
import ../state/potluck
import ./advice { Advice }
import ./guest_list { GuestList }
import ./menu { Menu }

type Tab = advice | guests | menu

var tab = Tab.advice

// An empty table needs dishes before anything else.
task begin_with_menu {
  run while potluck.dishes.is_empty()

  @tab = :menu
}

pub view Panel() {
  <aside class="panel">
    <tabs.Tabs
      id="panel"
      aria-label="Plan the potluck"
      items={Tab.all}
      selected={@tab}
      on.select={@tab = value}
    >
      view label(item) {
        match item {
          :advice => "Best pair"
          :guests => "Guests ({potluck.guests.size})"
          :menu => "Menu ({potluck.dishes.size})"
        }
      }
    </tabs.Tabs>
    <tabs.Panel id="panel">
      match @tab {
        :advice => <Advice/>
        :guests => <GuestList/>
        :menu => <Menu/>
      }
    </tabs.Panel>
  </aside>
}
