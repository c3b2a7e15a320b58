// A priority queue over a fixed number of slots, each of which has at most one key.
//
// It's a tournament tree. Unlike a heap, it needs no table of positions to change a slot's key, and
// each change climbs the same number of levels, so there are no branches to mispredict.

// The key of a slot that isn't in the queue. It loses to every real one.
const absent = Int.max_value()

pub type Priority = Int where 0 <= it < absent
type Key = Int where it >= 0
pub data Entry { key: Key, slot: Size }

// The root is node 1, and node n holds the winner of nodes 2n and 2n + 1. The second half of the
// list is the leaves, in the order of their slots.
pub type Tournament { nodes: List<Entry> } where nodes.size >= 2 and nodes.size % 2 == 0

pub fn Tournament.new(slots: Size) -> Tournament {
  leaves = 1 << max(slots - 1, 0).bit_width()
  Tournament { nodes: List.filled(2 * leaves, Entry { key: absent, slot: 0 }) }
}

// Returns the entry with the smallest key. A tie goes to the lowest slot.
pub fn Tournament.first(self) -> Entry? {
  root = @nodes[1]
  if root.key == absent { none } else { root }
}

// Returns the smallest key, or one that's larger than any if the queue is empty.
pub fn Tournament.first_key(self) -> Int { @nodes[1].key }

// Adds a slot to the queue, or changes its key if it's already there.
pub fn Tournament.set(edit self, slot: Size, key: Priority) { @replay(Entry { key, slot }) }

pub fn Tournament.remove(edit self, slot: Size) { @replay(Entry { key: absent, slot }) }

// Stores a leaf, and replays each match between it and the root.
fn Tournament.replay(edit self, leaf: Entry) {
  var node = @nodes.size / 2 + leaf.slot, key: Key = leaf.key, slot: Size = leaf.slot
  if @nodes[node].key == key { return }
  @nodes[node] = leaf
  while node > 1 {
    rival = @nodes[node ^ 1]

    // An odd node's rival is on its left, and so also wins a tie.
    slot = if rival.key - (node & 1) < key { rival.slot } else { slot }
    key = min(key, rival.key)
    node >>= 1
    @nodes[node] = Entry { key, slot }
  }
}
