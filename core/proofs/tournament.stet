// What's always true of a tournament's tree, and why its root is then the smallest entry.

part of tournament

spec fn is_played_out(nodes: [Entry]) -> Bool {
  opaque

  leaves = nodes.size / 2
  is_power_of_two(leaves)
    and (every at in 1..leaves { is_decided(nodes, at) })
    and every at in leaves..nodes.size { nodes[at].key == absent or nodes[at].slot == at - leaves }
}

spec fn is_decided(nodes: [Entry], at: Int) -> Bool {
  require 1 <= at < nodes.size / 2

  (left, right) = (nodes[2 * at], nodes[2 * at + 1])
  nodes[at] == if left.key <= right.key { left } else { right }
}

spec fn is_power_of_two(n: Int) -> Bool {
  if n <= 1 { n == 1 } else { n % 2 == 0 and is_power_of_two(n / 2) }
}

proof fn shifted_one_is_a_power(bits: Int) {
  require bits >= 0
  claim is_power_of_two(1 << bits)

  if bits > 0 { shifted_one_is_a_power(bits - 1) }
}

// A node holds the winner of the `width` slots below it, which start at `from`.
proof fn holds_winner(nodes: [Entry], at: Int, from: Int, width: Int) {
  spec leaves = nodes.size / 2

  require is_played_out(nodes), is_power_of_two(width), 1 <= at < nodes.size, width >= 1
  require 0 <= from, from + width <= leaves, at * width == leaves + from
  decreases width

  spec winner = nodes[at]

  claim every slot in from..from + width { winner.key <= nodes[leaves + slot].key }
  claim if winner.key != absent {
    from <= winner.slot < from + width
      and nodes[leaves + winner.slot].key == winner.key
      and every slot in from..winner.slot { winner.key < nodes[leaves + slot].key }
  }

  if width > 1 {
    holds_winner(nodes, 2 * at, from, width / 2)
    holds_winner(nodes, 2 * at + 1, from + width / 2, width / 2)
  }
}
