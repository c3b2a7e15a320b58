expect Tournament.new(0).first() is none

test "the largest key isn't mistaken for an empty slot" {
  var queue = Tournament.new(2)
  queue.set(1, Int.max_value() - 1)
  expect queue.first() == Entry { key: Int.max_value() - 1, slot: 1 }
}

type SlotCount = Int where 1 <= it <= 20
type SmallKey = Int where 0 <= it <= 3  // With so few keys, ties are common.

test "it agrees with a search of a list" (slots: SlotCount, changes: List<(u8, SmallKey?)>) {
  var queue = Tournament.new(slots), keys = List<Int?>.filled(slots, none)
  for (pick, new_key) in changes {
    changed = Int(pick) % slots
    keys[changed] = new_key
    if new_key is some(key) { queue.set(changed, key) } else { queue.remove(changed) }

    var smallest: Entry? = none
    for slot, entry in keys {
      key = entry else continue
      if smallest is some(best) and best.key <= key { continue }
      smallest = Entry { key, slot }
    }

    expect queue.first() == smallest
    expect queue.first_key() == (smallest?.key else absent)
  }
}
