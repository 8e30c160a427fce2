// Where the host records who's coming, and what each of them likes.
import fields { Fields }
import icons { Icon }
import json { Json }
import storage
import extra/data_table
import ../name_list
import ../picture/wording
import ../rules/combo { Combo, combo_of }
import ../state/editing
import ../state/pasting
import ../state/potluck
import ./controls { LikeBox, NameField }

// A short list is quicker to scan than to search.
const searchable_from = 10

data Row { id: Int, name: Text, likes: Combo }
Row is Fields

const likes_width = 168

const columns = [
  data_table.column("name", "Name"),
  data_table.column("liked", "Likes", width: likes_width, has_data: false),
  data_table.actions_column("Remove", width: 48),
]

pub view GuestList() {
  // The newest come first, so a guest who's just been added is right under the form.
  live rows = potluck.guests.reversed()
    .map(guest => Row { id: guest.id, name: guest.name, likes: guest.likes })
  live table = data_table.table(@rows, row => "{row.id}", columns, is_paged: false)

  <NewGuests/>
  if @rows.size >= searchable_from or not @table.shown_query.search.is_empty() {
    <data_table.Search table={@table} label="Find a guest" class="search"/>
  }
  <data_table.Table
    table={@table}
    label="Guests"
    empty="No guests yet. Add the first one above."
    cards={false}
    class="guests"
  >
    view header(index, column) {
      if column.field == "liked" {
        <DishHeads/>
      } else {
        <data_table.Header table={@table} index={index} column={column}/>
      }
    }
    view cell(row, field) {
      match field {
        "name" => <NameField named={:guest(row.id)} name={row.name} label="Name of {row.name}"/>
        "liked" => <Likes id={row.id} name={row.name} likes={row.likes}/>
        else => <button
          class="ghost icon small"
          aria-label="Remove {row.name}"
          on.click={editing.remove_guest(row.id)}
        >
          <Icon name={icons.x}/>
        </button>
      }
    }
  </data_table.Table>
}

// The names are too long for their columns, so they're set like stairs, each with a line down to
// its boxes.
view DishHeads() {
  <th scope="col" class="dish-heads" aria-label="Likes" style.width="{likes_width}px">
    <div>
      for at, dish in potluck.dishes {
        <span class="dish-name dish-{dish.slot}" style.--column="{at}">{dish.name}</span>
      }
    </div>
  </th>
}

view Likes(id: Int, name: Str, likes: Combo) {
  <div class="likes">
    for dish in potluck.dishes {
      <LikeBox
        dish={dish}
        label="{name} likes {dish.name}"
        is_liked={likes.has(dish.slot)}
        is_in_column={true}
        on.toggle={editing.set_like(id, dish.slot, value)}
      />
    }
  </div>
}

// What's in the form. The ticks go by their dishes' names, since a slot may pass to another dish.
data Newcomers is Json { names: Text = "", liked: List<Text> = [] }

view NewGuests() {
  // This outlasts a reload or a look at another panel.
  live draft = storage.slot("new-guests", Newcomers {}, area: :tab, shows_notice: false)
  live likes = combo_of(
    potluck.party.dishes.filter(dish => @draft.value.liked.has(dish.name)).map(dish => dish.slot)
  )
  var problem: Text? = none

  fn tick(chosen: Combo) {
    liked = wording.dishes_in(chosen, potluck.party.dishes).map(dish => "{dish.name}")
    @draft.set(Newcomers { ..@draft.value, liked })
  }

  fn submit() {
    Window.focus("new-guests")
    if name_list.is_sheet(@draft.value.names) {
      pasting.open_with(@draft.value.names)
      @draft.set(Newcomers { ..@draft.value, names: "" })
      return
    }

    is_added = editing.add_guests(@draft.value.names, @likes) catch refusal {
      @problem = refusal.explanation()
      return
    }

    if not is_added { return }
    @draft.set(Newcomers {})
    @problem = none
  }

  <form class="new-guests" on.submit={submit()}>
    // This is a textarea so that a pasted column of names keeps its lines.
    <textarea
      id="new-guests"
      rows="1"
      aria-label="New guests"
      placeholder="A name, or several with commas"
      value={@draft.value.names}
      on.input={
        @draft.set(Newcomers { ..@draft.value, names: value })
        @problem = none
      }
      on.keydown.enter.prevent={submit()}
    ></textarea>
    <div class="likes">
      if not potluck.dishes.is_empty() { <span class="muted">"Likes"</span> }
      for dish in potluck.dishes {
        <LikeBox
          dish={dish}
          label="New guests like {dish.name}"
          is_liked={@likes.has(dish.slot)}
          on.toggle={tick(@likes.setting(dish.slot, value))}
        />
      }
      <button>"Add guest"</button>
    </div>
    if @problem is some(message) { <p class="danger" role="alert">{message}</p> }
  </form>
}
