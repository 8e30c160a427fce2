// The tabs beside the picture.
import widgets/tabs
import ../state/potluck
import ./advice { Advice }
import ./guest_list { GuestList }

pub type Tab = advice | guests

var tab = Tab.advice

pub view Panel() {
  <aside class="panel">
    <tabs.Tabs id="panel" aria-label="Plan the potluck" items={Tab.all} selected={@tab} on.select={@tab = value}>
      view label(item) {
        match item {
          :advice => "Best pair"
          :guests => "Guests ({potluck.guests.size})"
        }
      }
    </tabs.Tabs>
    <tabs.Panel id="panel">
      match @tab {
        :advice => <Advice/>
        :guests => <GuestList/>
      }
    </tabs.Panel>
  </aside>
}
