// The party, and all that follows from it, for the views to read. Nothing here changes it.
import ../layout/propose
import ../picture/labels
import ../picture/tabletop
import ../rules/groups { count_combos }
import ../rules/pairs { rank_pairs }
import ../rules/seating
import ./saving

pub live party = saving.party

// These have the names to show. The names that were typed are in `party.dishes`.
pub live dishes = labels.for_dishes(@party.dishes)

pub live guests = @party.guests
pub live guest_names = @guests.map(guest => "{guest.name}")
pub live served = @party.served
pub live menu = @party.menu()
pub live is_table_empty = @guests.is_empty() and @served.is_empty()
pub live ranking = rank_pairs(@dishes, @guests)

// The layout is the slow part, and depends only on these counts, so a new name doesn't redo it.
pub live counts = count_combos(@guests, @served)
live proposal = propose.propose(@counts, @served)

pub live platters = tabletop.served_platters(@proposal.platters, @served)
pub live sittings = seating.seat_guests(@guests, @served, @proposal)
pub live apparent_counts = propose.apparent_counts(@platters, @counts)
pub live accuracy = propose.accuracy(@platters, @counts)
