// The mass of one component in each lane's liquid. Crystals can only get at it through `withdraw`,
// and wall rock through `deposit`.
part proofs/stock

// A row fills several registers, so that the processor has other work while one waits on a result.
// `lanes_where` has a bit of a u32 for each lane.
pub const lanes = 32

// One number for each of the candidates that are cooled side by side.
pub type Row = [F32; lanes]
pub type Lane = Int where 0 <= it < lanes

pub const zeros: Row = [0.0; lanes]

// A mass is a fraction of the starting mixture. Less wall rock melts than crystallizes, so a mass
// can only pass 1 by rounding, and never comes near this.
const max_mass: F32 = 2.0

// The mass of wall rock that melted in each lane, and the fraction of it that's this component.
pub data Deposit { melted: Row, fraction: F32 }

pub type Stock {
  pub readonly held: Row,
  // What was deposited, but is still too little for the last digit of `held`.
  pending: Row = zeros,
  pub readonly start: ProofOnly<Row>,
  pub readonly withdrawals: ProofOnly<List<Row>> = proof_only([]),
  pub readonly deposits: ProofOnly<List<Deposit>> = proof_only([]),
}
  claim every k in 0..lanes { 0.0 <= @held[k] <= max_mass and 0.0 <= @pending[k] <= 1.0 }
  claim every k in 0..lanes {
    books_of(@start, @held[k], @pending[k], @withdrawals, @deposits, k).is_on_track()
  }

// The claims add up the books in double precision, which is only close enough for this many
// entries. A withdrawal is one, and a deposit counts as several, since it rounds more.
pub const max_entries = 100_000_000
pub const entries_per_deposit = 25

pub spec fn Stock.entries(self) -> Int { @withdrawals.size + @deposits.size * entries_per_deposit }

pub spec fn total_taken(withdrawals: [Row], k: Lane) -> F64 {
  last = withdrawals.last() else return 0.0
  total_taken(withdrawals[..withdrawals.size - 1], k) + F64(last[k])
}

pub spec fn total_supplied(start: Row, deposits: [Deposit], k: Lane) -> F64 {
  last = deposits.last() else return F64(start[k])
  total_supplied(start, deposits[..deposits.size - 1], k) + F64(last.melted[k]) * F64(last.fraction)
}

// What's left and all that was ever taken add up to the starting mass and its share of all the wall
// rock that melted, to one part in a million.
pub spec fn Stock.is_conserved(self, k: Lane) -> Bool {
  supplied = total_supplied(@start, @deposits, k)
  (F64(@held[k]) + total_taken(@withdrawals, k) - supplied).abs() <= supplied * 1e-6 + 1e-30
}

pub proof fn mass_is_conserved(stock: Stock, k: Lane) {
  require stock.entries() <= max_entries
  claim stock.is_conserved(k)

  stays_close(
    stock.held[k],
    stock.pending[k],
    total_taken(stock.withdrawals, k),
    total_supplied(stock.start, stock.deposits, k),
    stock.entries(),
  )
}

pub fn Stock.new(held: Row) -> Stock {
  require every k in 0..lanes { 0.0 <= held[k] <= 1.0 }

  claim identical(result.held, held) and identical(result.start, held)
  claim result.withdrawals.is_empty() and result.deposits.is_empty()

  Stock { held, start: proof_only(held) }
}

// Takes what's wanted from each lane, or all that the lane has, and returns what was taken.
pub inline fn Stock.withdraw(edit self, wanted: Row) -> Row {
  // No crystal takes more than the liquid holds, whatever it asks for.
  claim every k in 0..lanes { 0.0 <= result[k] <= (old @held)[k] }

  // What the crystal gains, the liquid loses.
  claim every k in 0..lanes { is_split((old @held)[k], @held[k], result[k]) }

  // The books record exactly what's handed over.
  claim identical(@withdrawals, old @withdrawals + [result]) and identical(@start, old @start)
  claim identical(@deposits, old @deposits)

  var taken = zeros, left = zeros
  for k in 0..lanes { (left[k], taken[k]) = split(@held[k], wanted[k]) }
  prove every k in 0..lanes {
    books_of(@start, left[k], @pending[k], @withdrawals + [taken], @deposits, k).is_on_track()
  } by {
    withdrawal_stays_on_track(
      @start,
      @held[k],
      left[k],
      @pending[k],
      @withdrawals,
      @deposits,
      taken,
      k,
    )
  }

  @held = left
  @withdrawals = proof_only(@withdrawals + [taken])
  taken
}

pub spec fn is_split(held: F32, left: F32, taken: F32) -> Bool {
  (left + taken - held).abs() <= held * 1e-6 + 1e-30
}

// Returns what's left and what's taken. The second is worked out from the first, so that it
// includes the first's rounding, and errors don't build up over a path.
inline fn split(held: F32, wanted: F32) -> (F32, F32) {
  proved require 0.0 <= held <= max_mass

  claim 0.0 <= result.0 <= held and 0.0 <= result.1 <= held
  claim is_split(held, result.0, result.1) and identical(result.1, held - result.0)
  claim if 0.0 <= wanted <= held { is_split(held, result.0, wanted) }

  left = lesser(greater(held - wanted, 0.0), held)
  (left, held - left)
}

// Adds this component's fraction of the wall rock that has melted. A lane where none has melted is
// left exactly as it was.
pub inline fn Stock.deposit(edit self, melted: Row, fraction: F32) {
  proved require every k in 0..lanes { 0.0 <= melted[k] <= 1.0 }
  require 0.0 <= fraction <= 1.0

  claim identical(@deposits, old @deposits + [Deposit { melted, fraction }])
  claim identical(@withdrawals, old @withdrawals) and identical(@start, old @start)

  var held = zeros, pending = zeros
  for k in 0..lanes {
    (held[k], pending[k]) = added(@held[k], @pending[k], melted[k], fraction)
  }

  if lanes_where(k => (held[k] <= max_mass) & (pending[k] >= 0.0)) != u32.max_value() {
    panic("a deposit added more than it was given")
  }

  prove every k in 0..lanes {
    books_of(
      @start,
      held[k],
      pending[k],
      @withdrawals,
      @deposits + [Deposit { melted, fraction }],
      k,
    ).is_on_track()
  } by {
    deposit_stays_on_track(
      @start,
      @held[k],
      @pending[k],
      held[k],
      pending[k],
      @withdrawals,
      @deposits,
      Deposit { melted, fraction },
      k,
    )
  }

  (@held, @pending) = (held, pending)
  @deposits = proof_only(@deposits + [Deposit { melted, fraction }])
}

// Multiplying by this gives the next number down.
const just_under_one: F32 = 1.0 - F32.epsilon() / 2.0

// Returns what's held and what's pending. What a deposit loses to rounding is kept for the next
// one, or it would build up over a path. The sum is rounded down, so that what's kept is never a
// debt, which could outlast the mass that it came from.
inline fn added(held: F32, pending: F32, melted: F32, fraction: F32) -> (F32, F32) {
  proved require 0.0 <= held <= max_mass, 0.0 <= pending <= 1.0
  proved require 0.0 <= melted <= 1.0, 0.0 <= fraction <= 1.0

  claim 0.0 <= result.0 and result.1 <= 1.0
  claim if result.1 >= 0.0 {
    is_added(held, pending, F64(melted) * F64(fraction), result.0, result.1)
  }

  owed = pending + melted * fraction
  sum = held + owed
  next = if sum - held > owed { sum * just_under_one } else { sum }
  rest = owed - (next - held)
  proof rest_makes_up(held, pending, melted, fraction, owed, next)
  if melted > 0.0 { (next, rest) } else { (held, pending) }
}

// Unlike `min` and `max`, which have rules for NaN and -0, each of these is one instruction.
pub inline fn lesser(a: F32, b: F32) -> F32 {
  if a < b { a } else { b }
}

pub inline fn greater(a: F32, b: F32) -> F32 {
  if a > b { a } else { b }
}

pub spec fn has_lane(mask: u32, k: Lane) -> Bool { has_bit(mask, k) }

// Returns a bit for each lane that passes the test.
pub inline fn lanes_where(passes: fn(Lane) -> Bool) -> u32 {
  claim every k in 0..lanes { has_lane(result, k) == passes(k) }

  var found: u32 = 0
  for k in 0..lanes {
    invariant every j in 0..lanes { has_lane(found, j) == (j < k and passes(j)) }

    found |= if passes(k) { u32(1) << k } else { 0 }
  }

  found
}

pub inline fn is_any_positive(row: Row) -> Bool { lanes_where(k => row[k] > 0.0) != 0 }

test "a withdrawal gets what it asks for, as far as there is any" {
  var stock = Stock([0.5; lanes]), wanted = zeros
  wanted[..4].copy_from([0.125, 2.0, -1.0, F32.nan()])
  expect stock.withdraw(wanted)[..3] == [0.125, 0.5, 0.0]
  expect stock.held[..5] == [0.375, 0.0, 0.5, 0.0, 0.5]
}

test "deposits add up, even if each is too small to change the last digit" {
  var stock = Stock([0.5; lanes]), melted = zeros
  melted[..2].copy_from([0.25, 2e-8])
  stock.deposit(melted, 0.5)
  expect stock.held[..3] == [0.625, 0.5, 0.5]
  melted[0] = 0.0
  for _ in 1..1000 { stock.deposit(melted, 0.5) }
  expect stock.held[0] == 0.625 and stock.held[2] == 0.5
  expect 0.0 <= 0.50001 - F64(stock.held[1]) < 6e-8
}

test "what's pending is never a debt, and is at most a few roundings" (held: u32, melted: u32) {
  scale: F32 = each(1.0, 1e-3, 1e-8)
  var stock = Stock([F32(F64(held) / 5e9) * each(1.0, 1e-4); lanes])
  for _ in 0..3 {
    stock.deposit([F32(F64(melted) / 2e10) * scale; lanes], 0.7)
    expect 0.0 <= stock.pending[0] <= stock.held[0] * 1.5 * F32.epsilon()
  }
}
