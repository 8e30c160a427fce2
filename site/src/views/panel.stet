// The tabs beside the picture.
import widgets/tabs
import ../state/potluck
import ./advice { Advice }
import ./guest_list { GuestList }
import ./menu { Menu }

pub type Tab = advice | guests | menu

var tab = Tab.advice

pub fn show(wanted: Tab) { @tab = wanted }

pub view Panel() {
  <aside class="panel">
    <tabs.Tabs
      id="panel"
      aria-label="Plan the potluck"
      items={Tab.all}
      selected={@tab}
      on.select={@tab = value}
    >
      view label(item) {
        match item {
          :advice => "Best pair"
          :guests => "Guests ({potluck.guests.size})"
          :menu => "Menu ({potluck.dishes.size})"
        }
      }
    </tabs.Tabs>
    <tabs.Panel id="panel">
      match @tab {
        :advice => <Advice/>
        :guests => <GuestList/>
        :menu => <Menu/>
      }
    </tabs.Panel>
  </aside>
}
