// Admission control: the share of the processor that each slot holds.
//
// The shares are added exactly. Rounding them down would overcommit the processor, and rounding
// them up would turn away the last of three thirds.

part core/proofs/shares

import ./server { Reservation, Time, max_time }

// Shares are compared by their digits in this base, which is larger than any period or table.
const base = 1 << 60

data Fraction { top: Time, bottom: Time } where top <= bottom and bottom >= 1

const no_share = Fraction { top: 0, bottom: 1 }

pub type Shares { held: List<Fraction>, scratch: List<Fraction> }
  claim is_at_most_one(@held) and @scratch.size == @held.size

// Claims outside this module count shares in parts, and the processor has this many. Every period
// divides it, so each share is a whole number of them, and shares add up as integers do.
pub spec fn whole_processor() -> Int {
  opaque

  claim result >= 1

  factorial(max_time)
}

// The parts in a share of one tick in each period.
pub spec fn tick_share(period: Int) -> Int {
  opaque

  require 1 <= period <= max_time
  claim result >= 1 and result * period == whole_processor()

  product_without(max_time, period)
}

pub spec fn share_of(reservation: Reservation) -> Int {
  reservation.budget * tick_share(reservation.period)
}

// The parts that each slot holds.
pub spec fn Shares.parts(self) -> [Int] {
  opaque

  in_parts(@held)
}

pub proof fn never_overcommitted(shares: Shares) {
  claim shares.parts().sum() <= whole_processor()

  parts_add_up(shares.held)
}

pub fn Shares.new(slots: Size) -> Shares {
  claim result.parts().size == slots and every slot in 0..slots { result.parts()[slot] == 0 }

  Shares { held: List.filled(slots, no_share), scratch: List.filled(slots, no_share) }
}

// Gives a slot its share, or returns false and changes nothing if the total would exceed one.
pub fn Shares.reserve(edit self, slot: Size, reservation: Reservation) -> Bool {
  spec wanted =
    (old @held).with_item_at(slot, Fraction { top: reservation.budget, bottom: reservation.period })
  spec wanted_parts = (old self).parts().with_item_at(slot, share_of(reservation))

  require slot < @held.size
  claim result == is_at_most_one(wanted)
  claim @held == if result { wanted } else { old @held }
  claim result == (wanted_parts.sum() <= whole_processor())
  claim @parts() == if result { wanted_parts } else { (old self).parts() }

  proof parts_add_up(wanted)
  share = Fraction { top: reservation.budget, bottom: reservation.period }
  @scratch.copy_from(@held)
  @scratch[slot] = share
  if not fit_in_one(edit @scratch) { return false }
  @held[slot] = share
  true
}

// Gives a slot a share that's no larger than the one it has, which always fits.
internal fn Shares.reduce(edit self, slot: Size, reservation: Reservation) {
  proved require slot < @parts().size and share_of(reservation) <= @parts()[slot]
  claim @parts() == (old self).parts().with_item_at(slot, share_of(reservation))

  share = Fraction { top: reservation.budget, bottom: reservation.period }
  proof parts_add_up(@held)
  proof parts_add_up(@held.with_item_at(slot, share))
  @held[slot] = share
}

pub fn Shares.release(edit self, slot: Size) {
  require slot < @held.size
  claim @held == (old @held).with_item_at(slot, no_share)
  claim @parts() == (old self).parts().with_item_at(slot, 0)

  proof releasing_keeps_the_limit(@held, slot)
  @held[slot] = no_share
}

// Says whether the fractions total at most one, and uses them up as it does so.
//
// Their common denominator could be thousands of bits long, so this does long division on them all
// at once. One digit settles it, unless the total is very near one.
fn fit_in_one(edit fractions: [Fraction]) -> Bool {
  claim result == is_at_most_one(old fractions)

  spec whole = denominator(fractions)
  spec spare = whole - numerator(fractions)
  proof denominator_is_bounded(fractions)

  // Any excess is at least one over the product of the denominators, so it shows in these digits.
  digits = fractions.count(fraction => fraction.bottom > 1) + 1

  // This is one minus the digits so far, in units of the last digit.
  var room: i128 = 1
  for done in 0..digits {
    invariant denominator(fractions) == whole and 0 <= room <= max(fractions.size, 1)
    invariant room * whole - numerator(fractions) == spare * base.power(done)

    room = room * base - take_digits(edit fractions)
    proof room_decides(fractions, room, spare, base.power(done + 1))
    if room < 0 { return false }
    if room >= fractions.size { return true }  // No remainder is worth more than one unit.
  }

  prove base.power(digits) >= base * whole
  true
}

// Returns the sum of each fraction's next digit, and leaves the remainders in their place.
fn take_digits(edit fractions: [Fraction]) -> i128 {
  claim denominator(fractions) == denominator(old fractions)
  claim result * denominator(fractions) + numerator(fractions) == base * numerator(old fractions)

  var total: i128 = 0
  for at in 0..fractions.size {
    invariant 0 <= total <= at * base
    invariant every later in at..fractions.size { fractions[later] == (old fractions)[later] }
    invariant denominator(fractions[..at]) == denominator((old fractions)[..at])
    invariant total * denominator(fractions[..at]) + numerator(fractions[..at])
      == base * numerator((old fractions)[..at])

    Fraction { top, bottom } = fractions[at]
    shifted = i128(top) * base
    total += shifted / bottom
    fractions[at] = Fraction { top: Int(shifted % bottom), bottom }
  }

  total
}

// The claims add fractions as it's done on paper: a/b + c/d is (a*d + c*b) / (b*d).

spec fn denominator(fractions: [Fraction]) -> Int {
  claim result >= 1

  last = fractions.last() else return 1
  denominator(fractions[..fractions.size - 1]) * last.bottom
}

spec fn numerator(fractions: [Fraction]) -> Int {
  claim result >= 0

  last = fractions.last() else return 0
  others = fractions[..fractions.size - 1]
  numerator(others) * last.bottom + last.top * denominator(others)
}

spec fn is_at_most_one(fractions: [Fraction]) -> Bool {
  numerator(fractions) <= denominator(fractions)
}

spec fn in_parts(fractions: [Fraction]) -> [Int] {
  fractions.map(fraction => fraction.top * tick_share(fraction.bottom))
}

spec fn factorial(n: Int) -> Int {
  claim result >= 1

  if n <= 0 { 1 } else { factorial(n - 1) * n }
}

// Multiplies the numbers from 1 to `n`, except for one.
spec fn product_without(n: Int, left_out: Int) -> Int {
  claim result >= 1 and factorial(n) == if 1 <= left_out <= n { result * left_out } else { result }

  if n <= 0 {
    1
  } else {
    product_without(n - 1, left_out) * if n == left_out { 1 } else { n }
  }
}
