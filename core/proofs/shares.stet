// Lemmas about sums of fractions.

part of shares

proof fn nothing_totals_zero(fractions: [Fraction]) {
  require every fraction in fractions { fraction.top == 0 }
  claim numerator(fractions) == 0
}

proof fn total_is_at_most_size(fractions: [Fraction]) {
  claim numerator(fractions) <= fractions.size * denominator(fractions)

  if fractions.last() is some(last) {
    others = fractions[..fractions.size - 1]
    total_is_at_most_size(others)
    mul_monotonic(numerator(others), others.size * denominator(others), last.bottom)
    mul_monotonic(last.top, last.bottom, denominator(others))
  }
}

proof fn denominator_is_bounded(fractions: [Fraction]) {
  claim denominator(fractions) <= base.power(fractions.count(fraction => fraction.bottom > 1))

  if fractions.last() is some(last) {
    others = fractions[..fractions.size - 1]
    denominator_is_bounded(others)
    mul_monotonic(last.bottom, base, denominator(others))
  }
}

// What the room that's left says about the sign of `spare`, which has been scaled up by `scale`.
proof fn room_decides(remainders: [Fraction], room: Int, spare: Int, scale: Int) {
  require scale >= 1 and remainders.size < base
  require room * denominator(remainders) - numerator(remainders) == spare * scale
  claim if room < 0 { spare < 0 }
  claim if room >= remainders.size { spare >= 0 }
  claim if room >= 0 and scale >= base * denominator(remainders) { spare >= 0 }

  total_is_at_most_size(remainders)
  mul_monotonic(remainders.size + 1, base, denominator(remainders))
  if spare < 0 { mul_monotonic(spare, -1, scale) }
  if room >= remainders.size {
    mul_monotonic(remainders.size, room, denominator(remainders))
  }
}

// Any one fraction can be added last.
proof fn split_off(fractions: [Fraction], slot: Int) {
  require 0 <= slot < fractions.size

  spec others = fractions.with_item_at(slot, no_share)
  spec one = fractions[slot]

  claim denominator(fractions) == denominator(others) * one.bottom
  claim numerator(fractions) == numerator(others) * one.bottom + one.top * denominator(others)

  last = fractions.size - 1
  if slot < last {
    split_off(fractions[..last], slot)
    prove others[..last] == fractions[..last].with_item_at(slot, no_share)
  } else {
    prove others[..last] == fractions[..last]
  }
}

proof fn releasing_keeps_the_limit(fractions: [Fraction], slot: Int) {
  require 0 <= slot < fractions.size and is_at_most_one(fractions)
  claim is_at_most_one(fractions.with_item_at(slot, no_share))

  split_off(fractions, slot)
}
