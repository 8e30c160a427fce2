// Tells the host why an edit was refused.
import widgets/toasts
import ../rules/combo { max_dishes }
import ../rules/party { Refusal, max_guests, max_name_length }

pub fn explain(refusal: Refusal) -> Text {
  match refusal {
    :blank => "A name can't be blank."
    :too_long => "A name can have up to {max_name_length} letters."
    :taken(name) => "The name “{name}” is taken. Add something to tell them apart."
    :menu_full => "The menu has room for {max_dishes} dishes."
    :party_full => "The table has room for {max_guests} guests."
  }
}

pub fn complain(refusal: Refusal) { toasts.show(explain(refusal), kind: :error) }
