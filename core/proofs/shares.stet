// Lemmas about sums of fractions.

part of shares

proof fn total_is_at_most_size(fractions: [Fraction]) {
  claim numerator(fractions) <= fractions.size * denominator(fractions)

  if fractions.last() is some(last) {
    others = fractions[..fractions.size - 1]
    total_is_at_most_size(others)
  }
}

proof fn denominator_is_bounded(fractions: [Fraction]) {
  claim denominator(fractions) <= base.power(fractions.count(fraction => fraction.bottom > 1))

  if fractions.last() is some(last) {
    others = fractions[..fractions.size - 1]
    denominator_is_bounded(others)
  }
}

// What the room that's left says about the sign of `spare`, which has been scaled up by `scale`.
proof fn room_decides(remainders: [Fraction], room: Int, spare: Int, scale: Int) {
  require scale >= 1 and remainders.size < base
  require room * denominator(remainders) - numerator(remainders) == spare * scale
  claim if room < 0 { spare < 0 }
  claim if room >= remainders.size { spare >= 0 }
  claim if room >= 0 and scale >= base * denominator(remainders) { spare >= 0 }

  total_is_at_most_size(remainders)
}

// Any one fraction can be added last.
proof fn split_off(fractions: [Fraction], slot: Int) {
  require 0 <= slot < fractions.size

  spec others = fractions.with_item_at(slot, no_share)
  spec one = fractions[slot]

  claim denominator(fractions) == denominator(others) * one.bottom
  claim numerator(fractions) == numerator(others) * one.bottom + one.top * denominator(others)

  last = fractions.size - 1
  if slot < last { split_off(fractions[..last], slot) }
}

proof fn releasing_keeps_the_limit(fractions: [Fraction], slot: Int) {
  require 0 <= slot < fractions.size and is_at_most_one(fractions)
  claim is_at_most_one(fractions.with_item_at(slot, no_share))

  split_off(fractions, slot)
}

proof fn parts_add_up(fractions: [Fraction]) {
  spec total = in_parts(fractions).sum()

  claim total * denominator(fractions) == numerator(fractions) * whole_processor()
  claim is_at_most_one(fractions) == (total <= whole_processor())

  if fractions.last() is some(last) {
    others = fractions[..fractions.size - 1]
    parts_add_up(others)
  }
}
