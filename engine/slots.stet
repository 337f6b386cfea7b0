// Places for values that are on their way from an expression to the one job that uses them. A slot
// is used again once its value has been taken, so a long loop doesn't pile up its values.

pub type Slot = index of Slots.values

pub type Slots<V: Copy + Owned> { values: List<Frozen<V>?> = [], free: List<Slot> = [] }

pub fn Slots.new() -> Slots<V> { Slots {} }

// Returns an empty slot.
pub fn Slots.reserve(edit self) -> Slot {
  if @free.pop() is some(slot) { return slot }
  @values.push(none)
  Slot(@values.size - 1)
}

pub fn Slots.fill(edit self, slot: Slot, take value: Frozen<V>) {
  require @values[slot] is none

  @values[slot] = value
}

pub fn Slots.get(self, slot: Slot) -> read Frozen<V>? {
  if Int(slot) < @values.size and @values[slot] is some(value) { value } else { none }
}

pub fn Slots.release(edit self, slot: Slot) -> Frozen<V> {
  @free.push(slot)
  @values[slot].take() else panic("a slot is released once, after it has been filled")
}
