// Admission control: the share of the processor that each slot holds.
//
// The shares are added exactly. Rounding them down would overcommit the processor, and rounding
// them up would turn away the last of three thirds.

import ./server { Reservation, Time }

// Shares are compared by their digits in this base, which is larger than any period or table.
const base = 1 << 60

data Fraction { top: Time, bottom: Time } where top <= bottom and bottom >= 1

const no_share = Fraction { top: 0, bottom: 1 }

pub type Shares { held: List<Fraction>, scratch: List<Fraction> }

pub fn Shares.new(slots: Size) -> Shares {
  Shares { held: List.filled(slots, no_share), scratch: List.filled(slots, no_share) }
}

// Gives a slot its share, or returns false and changes nothing if the total would exceed one.
pub fn Shares.reserve(edit self, slot: Size, reservation: Reservation) -> Bool {
  share = Fraction { top: reservation.budget, bottom: reservation.period }
  @scratch.copy_from(@held)
  @scratch[slot] = share
  if not fit_in_one(edit @scratch) { return false }
  @held[slot] = share
  true
}

pub fn Shares.release(edit self, slot: Size) { @held[slot] = no_share }

// Says whether the fractions total at most one, and uses them up as it does so.
//
// Their common denominator could be thousands of bits long, so this does long division on them all
// at once. One digit settles it, unless the total is very near one.
fn fit_in_one(edit fractions: [Fraction]) -> Bool {
  // Any excess is at least one over the product of the denominators, so it shows in these digits.
  digits = fractions.count(fraction => fraction.bottom > 1) + 1

  // This is one minus the digits so far, in units of the last digit.
  var room: i128 = 1
  for _ in 0..digits {
    room = room * base - take_digits(edit fractions)
    if room < 0 { return false }
    if room >= fractions.size { return true }  // No remainder is worth more than one unit.
  }

  true
}

// Returns the sum of each fraction's next digit, and leaves the remainders in their place.
fn take_digits(edit fractions: [Fraction]) -> i128 {
  var total: i128 = 0
  for at in 0..fractions.size {
    Fraction { top, bottom } = fractions[at]
    shifted = i128(top) * base
    total += shifted / bottom
    fractions[at] = Fraction { top: Int(shifted % bottom), bottom }
  }

  total
}
