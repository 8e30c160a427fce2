// Dishes with just the same fans are twins, and their platters have to coincide. Left to
// themselves, two such platters shove each other out of size, so the search only sees the first.
import ../rules/combo { Combo, Slot, combo_count, max_dishes }
import ../rules/groups { Counts }
import ./regions { Platter }

// The first slot whose dish has the same fans as this one, which may be the slot itself.
fn eldest_of(slot: Slot, counts: Counts) -> Slot {
  for earlier in 0..slot {
    if have_same_fans(earlier, slot, counts) { return earlier }
  }

  slot
}

fn have_same_fans(one: Slot, other: Slot, counts: Counts) -> Bool {
  for bits, count in counts {
    combo = Combo { bits }
    if count > 0 and combo.has(one) != combo.has(other) { return false }
  }

  true
}

// The counts as they'd be if only the eldest of each set of twins were served.
pub fn merge(counts: Counts) -> Counts {
  eldest = combo.combo_of(List.filled_by(max_dishes, slot => eldest_of(slot, counts)))
  var merged: Counts = [0; combo_count]
  for bits, count in counts { merged[bits & eldest.bits] += count }
  merged
}

// Gives every twin a copy of its eldest's platter.
pub fn restore_platters(platters: [Platter], counts: Counts) -> List<Platter> {
  var restored = List<Platter>()
  for slot in 0..max_dishes {
    eldest = platters.first_where(platter => platter.slot == eldest_of(slot, counts)) else continue
    restored.push(Platter { ..eldest, slot })
  }

  restored
}

// Whoever likes a dish likes its twins.
pub fn restore_combo(merged: Combo, counts: Counts) -> Combo {
  var restored = Combo {}
  for slot in 0..max_dishes {
    restored = restored.setting(slot, merged.has(eldest_of(slot, counts)))
  }

  restored
}
