// The party, and all that follows from it. Other files change it only through the functions here.
import ../layout/propose
import ../picture/tabletop
import ../rules/combo { Combo, Slot }
import ../rules/groups { group_guests }
import ../rules/pairs { rank_pairs }
import ../rules/seating
import ../samples

var party = samples.block_party()

pub live dishes = @party.dishes
pub live guests = @party.guests
pub live served = @party.served
pub live menu = @party.menu()
pub live ranking = rank_pairs(@dishes, @guests)

// The layout is the slow part, and depends only on these counts, so a new name doesn't redo it.
pub live counts = propose.counts_of(group_guests(@guests, @served))
live proposal = propose.propose(@counts, @served)

pub live platters = tabletop.served_platters(@proposal.platters, @served)
pub live sittings = seating.seat_guests(@guests, @served, @proposal)
pub live apparent_counts = propose.apparent_counts(@platters, @counts)
pub live accuracy = propose.accuracy(@platters, @counts)

pub fn serve(chosen: Combo) { @party.serve(chosen) }
pub fn set_served(slot: Slot, is_on: Bool) { serve(@served.setting(slot, is_on)) }
