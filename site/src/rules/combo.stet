// Sets of dishes: what a guest likes, what's on the table, or which platters cover a spot.
import json { Json }

pub const max_dishes = 5
pub const combo_count = 32

// A dish keeps its slot, and so its color, for as long as it's on the menu.
pub type Slot = Int where 0 <= it < max_dishes

pub type Bits = Int where 0 <= it < combo_count

// Each slot has a bit, so `bits` also serves as an index into a list that has an item for each
// combo.
pub data Combo { bits: Bits = 0 }
pub Combo is Json

pub fn Combo.has(self, slot: Slot) -> Bool { (@bits >> slot) & 1 == 1 }

pub fn Combo.is_empty(self) -> Bool {
  claim result == every slot: Slot { not @has(slot) }

  @bits == 0
}

// The same dishes, with one of them put in or left out.
pub fn Combo.setting(self, slot: Slot, is_in: Bool) -> Combo {
  claim every other: Slot {
    result.has(other) == if other == slot { is_in } else { @has(other) }
  }

  Combo { bits: if is_in { @bits | (1 << slot) } else { @bits & ~(1 << slot) } }
}

// The dishes that are in both.
pub fn Combo.among(self, other: Combo) -> Combo {
  claim every slot: Slot { result.has(slot) == (@has(slot) and other.has(slot)) }

  Combo { bits: @bits & other.bits }
}

// The same dishes, except that within `scope` they're those of `other`.
pub fn Combo.replacing(self, scope: Combo, other: Combo) -> Combo {
  claim every slot: Slot {
    result.has(slot) == if scope.has(slot) { other.has(slot) } else { @has(slot) }
  }

  Combo { bits: (@bits & ~scope.bits) | (other.bits & scope.bits) }
}

pub fn Combo.slots(self) -> List<Slot> {
  claim every slot: Slot { result.has(slot) == @has(slot) }
  claim every at in 1..result.size { result[at - 1] < result[at] }

  var found = List<Slot>()
  for slot in 0..max_dishes {
    if @has(slot) { found.push(slot) }
  }

  found
}

pub fn combo_of(slots: [Slot]) -> Combo {
  claim every slot: Slot { result.has(slot) == slots.has(slot) }

  var combo = Combo {}
  for slot in slots { combo = combo.setting(slot, true) }
  combo
}

expect combo_of([3, 0, 3]).slots() == [0, 3]
expect combo_of([0, 1, 4]).among(combo_of([1, 2, 4])) == combo_of([1, 4])
expect combo_of([2]).setting(2, false).is_empty()
