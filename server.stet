// The budget and deadline of one constant-bandwidth server (Abeni and Buttazzo, 1998).

// This is 31 years of nanoseconds, and leaves room in an Int to add a few times together.
pub const max_time = 1_000_000_000_000_000_000

// This is later than the end of any period that can start. A server whose deadline gets here has
// already had every budget that it will ever be due, so there's no need to push it further.
pub const last_deadline = 2 * max_time + 1

pub type Time = Int where 0 <= it <= max_time
pub type Deadline = Int where 0 <= it <= last_deadline

// A right to `budget` ticks of processor time in every `period` ticks.
pub data Reservation { budget: Time, period: Time } where 1 <= budget <= period

// The server may spend `left` more ticks with the priority of `deadline`.
pub type Server {
  pub readonly reservation: Reservation,
  pub readonly deadline: Deadline,
  pub readonly left: Time,
}
  claim @left <= @reservation.budget

// A new server has nothing to spend until it's renewed.
pub fn Server.new(reservation: Reservation, now: Time) -> Server {
  Server { reservation, deadline: now, left: 0 }
}

// Starts afresh, with one budget for the period that begins now.
pub fn Server.renew(edit self, now: Time) {
  claim @left == old @reservation.budget and @deadline == now + old @reservation.period

  @left = @reservation.budget
  @deadline = now + @reservation.period
}

// Refills an exhausted budget, at the price of a deadline that's one period later.
pub fn Server.postpone(edit self) {
  require @left == 0
  claim @left == old @reservation.budget
  claim @deadline == min(old @deadline + old @reservation.period, last_deadline)

  @left = @reservation.budget
  @deadline = min(@deadline + @reservation.period, last_deadline)
}

// Makes this the size of every budget from now on. What's left was drawn from a period that's still
// to come, so it can't be more than one of them.
pub fn Server.resize(edit self, budget: Time) {
  require 1 <= budget <= @reservation.period
  claim @reservation == Reservation { budget, period: old @reservation.period }
  claim @left == min(old @left, budget) and @deadline == old @deadline

  @left = min(@left, budget)
  @reservation = Reservation { budget, period: @reservation.period }
}

// Nothing can be spent twice, or after the deadline. Written out in a `require`, this would be
// checked in 128 bits.
pub fn Server.can_spend(self, now: Time, ticks: Time) -> Bool {
  ticks <= @left and now + ticks <= @deadline
}

// Pays for the ticks that start now.
internal inline fn Server.spend(edit self, now: Time, ticks: Time) {
  require @can_spend(now, ticks)
  proved require ticks <= @left and now + ticks <= @deadline
  claim @left == old @left - ticks and @deadline == old @deadline

  @left -= ticks
}

// Says that its share will have paid for all that it has spent by that time, if none of that came
// from a budget that was larger than `budget`.
pub spec fn Server.is_paid_up(self, time: Int, budget: Int) -> Bool {
  (@deadline - time) * budget <= @left * @reservation.period
}

// Returns the first such time, which is known as its zero-lag time.
pub fn Server.paid_up_at(self, budget: Time) -> Int {
  require budget >= @reservation.budget
  claim @is_paid_up(result, budget) and not @is_paid_up(result - 1, budget)

  @deadline - Int(i128(@left) * @reservation.period / budget)
}
