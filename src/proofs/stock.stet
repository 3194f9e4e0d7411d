// Why rounding doesn't build up over a path.
part of stock

// One lane's books. `count` is of its entries.
spec data Books { held: F32, pending: F32, taken: F64, supplied: F64, count: Int }

spec fn books_of(
  start: Row,
  held: F32,
  pending: F32,
  withdrawals: [Row],
  deposits: [Deposit],
  k: Lane,
) -> Books {
  Books {
    held,
    pending,
    taken: total_taken(withdrawals, k),
    supplied: total_supplied(start, deposits, k),
    count: withdrawals.size + deposits.size * entries_per_deposit,
  }
}

// An entry's rounding is in proportion to what it moves, so all of them together come to a tiny
// share of the total. The last term is for the rounding of the sums, and of what's pending.
spec fn is_close(held: F32, pending: F32, taken: F64, supplied: F64, count: Int) -> Bool {
  require 0 <= count <= max_entries

  0.0 <= supplied <= F64(count + 1)
    and is_balanced(held, pending, taken, supplied, sum_error(supplied, count))
}

spec fn is_balanced(held: F32, pending: F32, taken: F64, supplied: F64, slack: F64) -> Bool {
  0.0 <= taken <= 1e9
    and F64(pending) <= supplied * 2.6e-7 + 1e-36
    and are_near(F64(held) + F64(pending) + taken, supplied, taken * 7e-8 + supplied * 2e-7 + slack)
}

// This has no subtraction, since the prover needs to know the sign of whatever is rounded.
spec fn are_near(a: F64, b: F64, error: F64) -> Bool { a <= b + error and b <= a + error }

spec fn sum_error(supplied: F64, count: Int) -> F64 {
  require 0 <= count <= max_entries

  F64(count) * error_per_entry(supplied)
}

spec fn error_per_entry(supplied: F64) -> F64 { supplied * 4e-15 + 5e-39 }

proof fn error_is_small(supplied: F64, count: Size) {
  require count <= max_entries, 0.0 <= supplied <= 2e8
  claim 0.0 <= sum_error(supplied, count) <= supplied * 4.1e-7 + 6e-31
}

proof fn error_grows(count: Size, more: Size, each: F64, next: F64) {
  require count + more <= max_entries, 1 <= more, 1e-39 <= each <= next <= 1e-6
  claim F64(count + more) * next >= F64(count) * each + F64(more) * next * 0.99
}

spec fn Books.is_on_track(self) -> Bool {
  @count > max_entries or (@count >= 0 and is_close(@held, @pending, @taken, @supplied, @count))
}

proof fn stays_close(held: F32, pending: F32, taken: F64, supplied: F64, count: Int) {
  require 0.0 <= held <= max_mass, 0.0 <= pending, 0 <= count <= max_entries
  require is_close(held, pending, taken, supplied, count)
  claim (F64(held) + taken - supplied).abs() <= supplied * 1e-6 + 1e-30
}

proof fn parts_are_bounded(held: F32, pending: F32, taken: F64, supplied: F64, slack: F64) {
  require 0.0 <= held <= max_mass, 0.0 <= pending <= 100.0, 0.0 <= supplied <= 2e8
  require 0.0 <= slack <= supplied * 4.1e-7 + 6e-31
  require is_balanced(held, pending, taken, supplied, slack)
  claim taken <= 1.01 * supplied + 1e-30 and F64(held) <= 1.01 * supplied + 1e-30
}

proof fn withdrawal_stays_close(
  held: F32,
  left: F32,
  pending: F32,
  taken: F64,
  supplied: F64,
  count: Int,
) {
  require 0.0 <= left <= held <= max_mass, 0.0 <= pending, 0 <= count < max_entries
  require is_close(held, pending, taken, supplied, count)
  claim is_close(left, pending, taken + F64(held - left), supplied, count + 1)

  (before, after) = (sum_error(supplied, count), sum_error(supplied, count + 1))
  error_is_small(supplied, count)
  error_is_small(supplied, count + 1)
  error_grows(count, 1, error_per_entry(supplied), error_per_entry(supplied))
  prove after >= before + supplied * 3.5e-15 + 4e-39
  parts_are_bounded(held, pending, taken, supplied, before)
  prove 0.0 <= held - left <= held
  withdrawal_adds_up(held, left, held - left, pending, taken, supplied, before, after)
}

proof fn withdrawal_adds_up(
  held: F32,
  left: F32,
  gain: F32,
  pending: F32,
  taken: F64,
  supplied: F64,
  before: F64,
  after: F64,
) {
  require 0.0 <= left <= held <= max_mass, 0.0 <= gain <= held, 0.0 <= pending <= 100.0
  require 0.0 <= supplied <= 2e8,
    taken <= 1.01 * supplied + 1e-30,
    F64(held) <= 1.01 * supplied + 1e-30
  require 0.0 <= before <= supplied * 1e-6 + 1e-30, 0.0 <= after <= 100.0
  require after >= before + supplied * 3.5e-15 + 4e-39
  require are_near(F64(left) + F64(gain), F64(held), F64(gain) * 6.5e-8 + F64(held) * 5e-16 + 1e-44)
  require is_balanced(held, pending, taken, supplied, before)
  claim is_balanced(left, pending, taken + F64(gain), supplied, after)
}

// What `added` does to one lane's `held` and `pending`, when it's given this amount.
spec fn is_added(held: F32, pending: F32, amount: F64, now_held: F32, now_pending: F32) -> Bool {
  (before, after) = (F64(held) + F64(pending) + amount, F64(now_held) + F64(now_pending))
  error = amount * 1.9e-7 + (F64(pending) + F64(now_pending)) * 1.3e-7 + F64(now_held) * 4e-15
  are_near(before, after, error + 2e-43)
    and F64(now_pending) <= max(F64(pending), F64(now_held) * 2.5e-7 + 1e-43)
}

proof fn rest_makes_up(held: F32, pending: F32, melted: F32, fraction: F32, owed: F32, next: F32) {
  spec (amount, rest) = (F64(melted) * F64(fraction), owed - (next - held))

  require 0.0 <= held <= max_mass, 0.0 <= pending <= 1.0, 0.0 <= next <= 5.0
  require 0.0 <= melted <= 1.0, 0.0 <= fraction <= 1.0, identical(owed, pending + melted * fraction)
  require are_near(F64(next), F64(held) + F64(owed), F64(next) * 1.85e-7 + 2e-44)

  claim rest <= 1.0
  claim if rest >= 0.0 { is_added(held, pending, amount, next, rest) }

  if rest >= 0.0 {
    rest_is_close(held, owed, next, next - held, rest)
    parts_add_up(held, pending, amount, owed, next, rest)
  }
}

spec fn is_rest(held: F32, owed: F32, next: F32, rest: F32) -> Bool {
  error = F64(owed) * 6e-8 + F64(rest) * 1.25e-7 + F64(next) * 2e-15 + 5e-44
  are_near(F64(next) + F64(rest), F64(held) + F64(owed), error)
    and F64(rest) <= F64(next) * 2.5e-7 + 1e-43
}

proof fn rest_is_close(held: F32, owed: F32, next: F32, gain: F32, rest: F32) {
  require 0.0 <= held <= max_mass, 0.0 <= owed <= 2.0, 0.0 <= next <= 5.0, 0.0 <= rest
  require identical(gain, next - held), identical(rest, owed - gain)
  require are_near(F64(next), F64(held) + F64(owed), F64(next) * 1.85e-7 + 2e-44)
  claim is_rest(held, owed, next, rest)

  prove is_rest(held, owed, next, rest) by { cases gain >= 0.0 }
}

proof fn parts_add_up(held: F32, pending: F32, amount: F64, owed: F32, next: F32, rest: F32) {
  require 0.0 <= held <= max_mass, 0.0 <= pending <= 1.0, 0.0 <= next <= 5.0, 0.0 <= rest <= 1.0
  require 0.0 <= amount <= 1.0, 0.0 <= owed <= 2.0, is_rest(held, owed, next, rest)
  require are_near(F64(owed), F64(pending) + amount, amount * 1.25e-7 + F64(pending) * 6e-8 + 1e-44)
  claim is_added(held, pending, amount, next, rest)
}

proof fn deposit_stays_close(
  held: F32,
  pending: F32,
  amount: F64,
  now_held: F32,
  now_pending: F32,
  taken: F64,
  supplied: F64,
  count: Int,
) {
  require 0.0 <= held <= max_mass, 0.0 <= pending <= 1.0, 0.0 <= amount <= 2.1
  require 0.0 <= now_held <= max_mass, 0.0 <= now_pending <= 1.0
  require 0 <= count <= max_entries - entries_per_deposit
  require is_close(held, pending, taken, supplied, count)
  require is_added(held, pending, amount, now_held, now_pending)
  claim is_close(now_held, now_pending, taken, supplied + amount, count + entries_per_deposit)

  total = supplied + amount
  prove supplied <= total <= F64(count + entries_per_deposit + 1)
  (before, after) = (sum_error(supplied, count), sum_error(total, count + entries_per_deposit))
  error_is_small(supplied, count)
  error_is_small(total, count + entries_per_deposit)
  error_grows(count, entries_per_deposit, error_per_entry(supplied), error_per_entry(total))
  deposit_has_room(total, before, after)
  parts_are_bounded(held, pending, taken, supplied, before)
  deposit_adds_up(held, pending, amount, now_held, now_pending, taken, supplied, before, after)
}

// Without this lemma, the proof of `deposit_stays_close` takes a long search.
proof fn deposit_has_room(supplied: F64, before: F64, after: F64) {
  require 0.0 <= supplied <= 2e8, 0.0 <= before <= 100.0, before <= supplied * 1e-6 + 1e-30
  require after >= before + F64(entries_per_deposit) * error_per_entry(supplied) * 0.99
  claim after >= before + supplied * 9e-14 + 4e-39
}

proof fn deposit_adds_up(
  held: F32,
  pending: F32,
  amount: F64,
  now_held: F32,
  now_pending: F32,
  taken: F64,
  supplied: F64,
  before: F64,
  after: F64,
) {
  require 0.0 <= held <= max_mass, 0.0 <= pending <= 1.0, 0.0 <= amount <= 2.1
  require 0.0 <= now_held <= max_mass, 0.0 <= now_pending <= 1.0
  require 0.0 <= supplied <= 2e8,
    taken <= 1.01 * supplied + 1e-30,
    F64(held) <= 1.01 * supplied + 1e-30
  require 0.0 <= before <= supplied * 1e-6 + 1e-30, 0.0 <= after <= 100.0
  require after >= before + (supplied + amount) * 9e-14 + 4e-39
  require is_balanced(held, pending, taken, supplied, before)
  require is_added(held, pending, amount, now_held, now_pending)
  claim is_balanced(now_held, now_pending, taken, supplied + amount, after)

  prove F64(now_held) <= 1.02 * (supplied + amount) + 2e-30
  prove supplied <= supplied + amount
  prove supplied * 2.6e-7 + 1e-36 <= (supplied + amount) * 2.6e-7 + 1e-36
  prove F64(now_pending) <= (supplied + amount) * 2.6e-7 + 1e-36
}

proof fn withdrawal_stays_on_track(
  start: Row,
  held: F32,
  left: F32,
  pending: F32,
  before: [Row],
  deposits: [Deposit],
  taken: Row,
  k: Lane,
) {
  require 0.0 <= left <= held <= max_mass, 0.0 <= pending, identical(taken[k], held - left)
  require books_of(start, held, pending, before, deposits, k).is_on_track()
  claim books_of(start, left, pending, before + [taken], deposits, k).is_on_track()

  prove identical(total_taken(before + [taken], k), total_taken(before, k) + F64(taken[k]))

  books = books_of(start, held, pending, before, deposits, k)
  if books.count < max_entries {
    withdrawal_stays_close(held, left, pending, books.taken, books.supplied, books.count)
  }
}

proof fn deposit_stays_on_track(
  start: Row,
  held: F32,
  pending: F32,
  now_held: F32,
  now_pending: F32,
  withdrawals: [Row],
  before: [Deposit],
  last: Deposit,
  k: Lane,
) {
  spec amount = F64(last.melted[k]) * F64(last.fraction)

  require 0.0 <= held <= max_mass, 0.0 <= pending <= 1.0
  require 0.0 <= now_held <= max_mass, 0.0 <= now_pending <= 1.0
  require 0.0 <= last.melted[k] <= 1.0, 0.0 <= last.fraction <= 1.0
  require is_added(held, pending, amount, now_held, now_pending)
  require books_of(start, held, pending, withdrawals, before, k).is_on_track()

  claim books_of(start, now_held, now_pending, withdrawals, before + [last], k).is_on_track()

  prove identical(
    total_supplied(start, before + [last], k),
    total_supplied(start, before, k) + amount,
  )
  books = books_of(start, held, pending, withdrawals, before, k)
  if books.count <= max_entries - entries_per_deposit {
    deposit_stays_close(
      held, pending, amount, now_held, now_pending, books.taken, books.supplied, books.count,
    )
  }
}
