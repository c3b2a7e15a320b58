// A priority queue over a fixed number of slots, each of which has at most one key.
//
// It's a tournament tree. Unlike a heap, it needs no table of positions to change a slot's key, and
// each change climbs the same number of levels, so there are no branches to mispredict.

part core/proofs/tournament

// The key of a slot that isn't in the queue. It loses to every real one.
pub const absent = Int.max_value()

pub type Priority = Int where 0 <= it < absent
type Key = Int where it >= 0
pub data Entry { key: Key, slot: Size }

// The root is node 1, and node n holds the winner of nodes 2n and 2n + 1. The second half of the
// list is the leaves, in the order of their slots.
pub type Tournament { nodes: List<Entry> } where nodes.size >= 2 and nodes.size % 2 == 0
  claim is_played_out(@nodes)

// How many slots it has room for.
pub spec fn Tournament.slots(self) -> Int { @nodes.size / 2 }

pub spec fn Tournament.key(self, slot: Int) -> Int {
  opaque

  claim 0 <= slot < @slots() or result == absent

  if 0 <= slot < @slots() { @nodes[@slots() + slot].key } else { absent }
}

// Says that this is the `earlier` queue, with only that slot's key changed.
pub spec fn Tournament.is_update(self, earlier: Tournament, slot: Int, key: Int) -> Bool {
  @slots() == earlier.slots()
    and @key(slot) == key
    and every other in 0..@slots() { other == slot or @key(other) == earlier.key(other) }
}

pub fn Tournament.new(slots: Size) -> Tournament {
  claim result.slots() >= slots
  claim every slot in 0..result.slots() { result.key(slot) == absent }

  leaves = 1 << max(slots - 1, 0).bit_width()
  proof shifted_one_is_a_power(max(slots - 1, 0).bit_width())
  Tournament { nodes: List.filled(2 * leaves, Entry { key: absent, slot: 0 }) }
}

// Returns the entry with the smallest key. A tie goes to the lowest slot.
pub fn Tournament.first(self) -> Entry? {
  root = @nodes[1]
  if root.key == absent { none } else { root }
}

// Returns the smallest key, or one that's larger than any if the queue is empty.
pub fn Tournament.first_key(self) -> Int { @nodes[1].key }

// What `first` and `first_key` return.
pub proof fn first_is_smallest(queue: Tournament) {
  claim queue.first_key() == (queue.first()?.key else absent)
  claim every slot in 0..queue.slots() { queue.first_key() <= queue.key(slot) }
  claim if queue.first() is some(entry) {
    entry.slot < queue.slots()
      and queue.key(entry.slot) == entry.key < absent
      and every lower in 0..entry.slot { entry.key < queue.key(lower) }
  }

  holds_winner(queue.nodes, 1, 0, queue.slots())
}

// Adds a slot to the queue, or changes its key if it's already there.
internal fn Tournament.set(edit self, slot: Size, key: Priority) {
  proved require slot < @slots()
  claim @is_update(old self, slot, key)

  @replay(Entry { key, slot })
}

internal fn Tournament.remove(edit self, slot: Size) {
  proved require slot < @slots()
  claim @is_update(old self, slot, absent)

  @replay(Entry { key: absent, slot })
}

// Stores a leaf, and replays each match between it and the root.
fn Tournament.replay(edit self, leaf: Entry) {
  proved require leaf.slot < @slots()
  claim never panics
  claim @is_update(old self, leaf.slot, leaf.key)

  var node = @nodes.size / 2 + leaf.slot, key: Key = leaf.key, slot: Size = leaf.slot
  if @nodes[node].key == key { return }
  @nodes[node] = leaf
  spec stored = @nodes
  while node > 1 {
    invariant @nodes[node] == Entry { key, slot }
    invariant every at in @nodes.size / 2..@nodes.size { @nodes[at] == stored[at] }
    invariant every at in 1..@nodes.size / 2 { at == node / 2 or is_decided(@nodes, at) }

    rival = @nodes[node ^ 1]

    // An odd node's rival is on its left, and so also wins a tie.
    slot = if rival.key - (node & 1) < key { rival.slot } else { slot }
    key = min(key, rival.key)
    node >>= 1
    @nodes[node] = Entry { key, slot }
  }
}
