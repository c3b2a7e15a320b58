// A set of slots, which can tell at once whether it's empty.

pub type Roster { members: List<Bool>, count: Int }
  claim @count == @members.count(is_member => is_member)

// How many slots it has room for.
pub spec fn Roster.slots(self) -> Int { @members.size }

pub spec fn Roster.has(self, slot: Int) -> Bool {
  opaque

  claim 0 <= slot < @slots() or not result

  0 <= slot < @slots() and @members[slot]
}

pub fn Roster.new(slots: Size) -> Roster {
  claim result.slots() == slots
  claim every slot in 0..slots { not result.has(slot) }

  Roster { members: List.filled(slots, false), count: 0 }
}

pub fn Roster.is_empty(self) -> Bool {
  claim result == every slot in 0..@slots() { not @has(slot) }

  @count == 0
}

internal inline fn Roster.set(edit self, slot: Size, is_member: Bool) {
  proved require slot < @slots()
  claim @slots() == (old self).slots() and @has(slot) == is_member
  claim every other in 0..@slots() { other == slot or @has(other) == (old self).has(other) }

  if @members[slot] == is_member { return }
  @count += if is_member { 1 } else { -1 }
  @members[slot] = is_member
}
