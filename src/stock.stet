// The mass of one component in each lane's liquid. Crystals can only get at it through `withdraw`.
part proofs/stock

// A row fills several registers, so that the processor has other work while one waits on a result.
// `lanes_where` has a bit of a u32 for each lane.
pub const lanes = 32

// One number for each of the candidates that are cooled side by side.
pub type Row = [F32; lanes]
pub type Lane = Int where 0 <= it < lanes

pub const zeros: Row = [0.0; lanes]

// A mass is a fraction of the starting mixture.
pub type Stock {
  pub readonly held: Row,
  pub readonly start: ProofOnly<Row>,
  pub readonly withdrawals: ProofOnly<List<Row>> = proof_only([]),
}
  claim every k in 0..lanes { 0.0 <= @held[k] <= @start[k] <= 1.0 }
  claim every k in 0..lanes { is_on_track(@start[k], @held[k], @withdrawals, k) }

// The claims add up withdrawals in double precision, which is only close enough for this many.
pub const max_withdrawals = 100_000_000

pub spec fn total_taken(withdrawals: [Row], k: Lane) -> F64 {
  last = withdrawals.last() else return 0.0
  total_taken(withdrawals[..withdrawals.size - 1], k) + F64(last[k])
}

// What's left and all that was ever taken add up to the starting mass, to one part in a million.
pub spec fn Stock.is_conserved(self, k: Lane) -> Bool {
  start = F64(@start[k])
  (F64(@held[k]) + total_taken(@withdrawals, k) - start).abs() <= start * 1e-6 + 1e-30
}

pub proof fn mass_is_conserved(stock: Stock, k: Lane) {
  require stock.withdrawals.size <= max_withdrawals
  claim stock.is_conserved(k)

  stays_close(
    stock.start[k],
    stock.held[k],
    total_taken(stock.withdrawals, k),
    stock.withdrawals.size,
  )
}

pub fn Stock.new(held: Row) -> Stock {
  require every k in 0..lanes { 0.0 <= held[k] <= 1.0 }

  claim identical(result.held, held) and identical(result.start, held)
  claim result.withdrawals.is_empty()

  Stock { held, start: proof_only(held) }
}

// Takes what's wanted from each lane, or all that the lane has, and returns what was taken.
pub inline fn Stock.withdraw(edit self, wanted: Row) -> Row {
  // No crystal takes more than the liquid holds, whatever it asks for.
  claim every k in 0..lanes { 0.0 <= result[k] <= (old @held)[k] }

  // What the crystal gains, the liquid loses.
  claim every k in 0..lanes { is_split((old @held)[k], @held[k], result[k]) }

  // The books record exactly what's handed over.
  claim identical(@withdrawals, old @withdrawals + [result]) and identical(@start, old @start)

  var taken = zeros, left = zeros
  for k in 0..lanes { (left[k], taken[k]) = split(@held[k], wanted[k]) }
  prove every k in 0..lanes { is_on_track(@start[k], left[k], @withdrawals + [taken], k) } by {
    stays_on_track(@start[k], @held[k], left[k], @withdrawals, taken, k)
  }

  @held = left
  @withdrawals = proof_only(@withdrawals + [taken])
  taken
}

pub spec fn is_split(held: F32, left: F32, taken: F32) -> Bool {
  (left + taken - held).abs() <= held * 1e-6 + 1e-30
}

// Returns what's left and what's taken. The second is worked out from the first, so that it
// includes the first's rounding, and errors don't build up over a path.
inline fn split(held: F32, wanted: F32) -> (F32, F32) {
  proved require 0.0 <= held <= 1.0

  claim 0.0 <= result.0 <= held and 0.0 <= result.1 <= held
  claim is_split(held, result.0, result.1) and identical(result.1, held - result.0)
  claim if 0.0 <= wanted <= held { is_split(held, result.0, wanted) }

  left = lesser(greater(held - wanted, 0.0), held)
  (left, held - left)
}

// Unlike `min` and `max`, which have rules for NaN and -0, each of these is one instruction.
pub inline fn lesser(a: F32, b: F32) -> F32 {
  if a < b { a } else { b }
}

pub inline fn greater(a: F32, b: F32) -> F32 {
  if a > b { a } else { b }
}

pub spec fn has_lane(mask: u32, k: Lane) -> Bool { has_bit(mask, k) }

// Returns a bit for each lane that passes the test.
pub inline fn lanes_where(passes: fn(Lane) -> Bool) -> u32 {
  claim every k in 0..lanes { has_lane(result, k) == passes(k) }

  var found: u32 = 0
  for k in 0..lanes {
    invariant every j in 0..lanes { has_lane(found, j) == (j < k and passes(j)) }

    found |= if passes(k) { u32(1) << k } else { 0 }
  }

  found
}

pub inline fn is_any_positive(row: Row) -> Bool { lanes_where(k => row[k] > 0.0) != 0 }

test "a withdrawal gets what it asks for, as far as there is any" {
  var stock = Stock([0.5; lanes]), wanted = zeros
  wanted[..4].copy_from([0.125, 2.0, -1.0, F32.nan()])
  expect stock.withdraw(wanted)[..3] == [0.125, 0.5, 0.0]
  expect stock.held[..5] == [0.375, 0.0, 0.5, 0.0, 0.5]
}
