// Why rounding doesn't build up over a path.
part of stock

// A withdrawal's rounding is in proportion to what it takes, so all of them together come to a tiny
// share of the total. The second term is for the rounding of the sum in `total_taken`.
spec fn is_close(start: F32, held: F32, taken: F64, count: Int) -> Bool {
  require 0 <= count <= max_withdrawals

  error = (F64(held) + taken - F64(start)).abs()
  0.0 <= taken <= 2.0 and error <= taken * 2e-7 + sum_error(start, count)
}

spec fn sum_error(start: F32, count: Int) -> F64 {
  require 0 <= count <= max_withdrawals

  F64(count) * error_per_addition(start)
}

spec fn error_per_addition(start: F32) -> F64 { F64(start) * 7e-15 + 5e-39 }

proof fn error_grows(count: Size, each: F64) {
  require count < max_withdrawals, 1e-39 <= each <= 1e-14
  claim F64(count + 1) * each >= F64(count) * each + each * 0.99
}

spec fn is_on_track(start: F32, held: F32, withdrawals: [Row], k: Lane) -> Bool {
  withdrawals.size > max_withdrawals
    or is_close(start, held, total_taken(withdrawals, k), withdrawals.size)
}

proof fn stays_close(start: F32, held: F32, taken: F64, count: Int) {
  require 0.0 <= held <= start <= 1.0, 0 <= count <= max_withdrawals
  require is_close(start, held, taken, count)
  claim (F64(held) + taken - F64(start)).abs() <= F64(start) * 1e-6 + 1e-30
}

proof fn stays_on_track(start: F32, held: F32, left: F32, before: [Row], taken: Row, k: Lane) {
  require 0.0 <= left <= held <= start <= 1.0, identical(taken[k], held - left)
  require is_on_track(start, held, before, k)
  claim is_on_track(start, left, before + [taken], k)

  prove identical(total_taken(before + [taken], k), total_taken(before, k) + F64(taken[k]))

  if before.size < max_withdrawals {
    one_more(start, held, left, total_taken(before, k), before.size)
  }
}

proof fn one_more(start: F32, held: F32, left: F32, taken: F64, count: Int) {
  require 0.0 <= left <= held <= start <= 1.0, 0 <= count < max_withdrawals
  require is_close(start, held, taken, count)
  claim is_close(start, left, taken + F64(held - left), count + 1)

  (before, after) = (sum_error(start, count), sum_error(start, count + 1))
  prove 0.0 <= before <= F64(start) * 7.1e-7 + 6e-31
  prove 0.0 <= after <= 1e-6
  error_grows(count, error_per_addition(start))
  prove after >= before + F64(start) * 6e-15 + 4e-39
  prove 0.0 <= held - left <= held
  adds_up(F64(start), held, left, held - left, taken, before, after)
}

proof fn adds_up(start: F64, held: F32, left: F32, gain: F32, taken: F64, before: F64, after: F64) {
  require 0.0 <= left <= held <= 1.0, F64(held) <= start <= 1.0, 0.0 <= gain <= held
  require 0.0 <= taken <= 2.0, 0.0 <= before <= start * 1e-6 + 1e-30, 0.0 <= after <= 1e-6
  require after >= before + start * 6e-15 + 4e-39
  require (F64(gain) - (F64(held) - F64(left))).abs()
    <= F64(gain) * 1e-7 + F64(held) * 1e-15 + 1e-44
  require (F64(held) + taken - start).abs() <= taken * 2e-7 + before
  claim (F64(left) + (taken + F64(gain)) - start).abs() <= (taken + F64(gain)) * 2e-7 + after
  claim 0.0 <= taken + F64(gain) <= 2.0

  prove taken <= 1.01 * start + 1e-29
}
