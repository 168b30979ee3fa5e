// How a bill is divided over shipments' lines, and what a line costs with its shares. Nothing here
// reads or saves anything.
import decimal
import json { Json }
import sql { Row }
import ./average { Amount, Cost }

pub type Basis = weight | volume | value
pub Basis is Json
pub Basis is Row

pub data Measures { weight_grams: Amount, volume_cm3: Amount, value_cents: Amount }
pub Measures is Row

fn Measures.by(self, basis: Basis) -> Amount {
  claim if basis == :weight { result == @weight_grams }
  claim if basis == :volume { result == @volume_cm3 }
  claim if basis == :value { result == @value_cents }

  match basis {
    :weight => @weight_grams
    :volume => @volume_cm3
    :value => @value_cents
  }
}

// Returns each line's share, or none if there's nothing to divide by. Each share is rounded down,
// and the cents left over go to the lines that lost the most by that, the earliest first.
pub fn divide(cents: Amount, basis: Basis, lines: [Measures]) -> List<Int>? {
  spec whole = lines.sum(line => line.by(basis))
  claim (result is none) == (whole == 0)
  claim if result is some(shares) { shares.size == lines.size and shares.sum() == cents }

  // No line is a cent or more from its exact part, so none pays for another.
  claim if result is some(shares) {
    every i in 0..lines.size {
      (shares[i] - 1) * whole < cents * lines[i].by(basis) < (shares[i] + 1) * whole
    }
  }

  decimal.split_by_weights(cents, lines.map(line => Int(line.by(basis))))
}

pub type Kind = freight | insurance | handling
pub Kind is Json
pub Kind is Row

// A line's share of one bill or estimate, or a whole shipment's. Only a real bill can be partial.
pub data Charge { kind: Kind, is_estimate: Bool, is_partial: Bool = false, cents: Amount }
pub Charge is Row

spec fn estimated(charges: [Charge], kind: Kind) -> Int {
  charges.sum(charge => if charge.kind == kind and charge.is_estimate { charge.cents } else { 0 })
}

spec fn billed(charges: [Charge], kind: Kind) -> Int {
  charges.sum(charge => if charge.kind == kind and not charge.is_estimate {
    charge.cents
  } else {
    0
  })
}

spec fn has_real_bill(charges: [Charge], kind: Kind) -> Bool {
  any charge in charges { charge.kind == kind and not charge.is_estimate }
}

// An ordinary bill is a real one that isn't partial.
spec fn has_ordinary_bill(charges: [Charge], kind: Kind) -> Bool {
  any charge in charges {
    charge.kind == kind and not charge.is_estimate and not charge.is_partial
  }
}

spec fn has_estimate(charges: [Charge], kind: Kind) -> Bool {
  any charge in charges { charge.kind == kind and charge.is_estimate }
}

// How many of a kind's real bills are in.
type Progress = unbilled | partly_billed | fully_billed

data Totals { estimate: Amount, real: Amount, progress: Progress }

// Adds up the estimates of one kind, and its real bills.
fn totals(charges: [Charge], kind: Kind) -> Totals {
  claim result.estimate == estimated(charges, kind)
  claim result.real == billed(charges, kind)
  claim (result.progress != :unbilled) == has_real_bill(charges, kind)
  claim (result.progress == :fully_billed) == has_ordinary_bill(charges, kind)

  var estimate: Amount = 0, real: Amount = 0, has_real = false, has_ordinary = false
  for charge in charges {
    if charge.kind != kind { continue }
    if charge.is_estimate {
      estimate += charge.cents
    } else {
      real += charge.cents
      has_real = true
      if not charge.is_partial { has_ordinary = true }
    }
  }

  progress: Progress = if has_ordinary {
    :fully_billed
  } else if has_real {
    :partly_billed
  } else {
    :unbilled
  }

  Totals { estimate, real, progress }
}

// A shipment's real bills replace its estimate once one of them is ordinary, or they reach it.
spec fn is_replaced(on_shipment: [Charge], kind: Kind) -> Bool {
  has_ordinary_bill(on_shipment, kind)
    or (has_real_bill(on_shipment, kind)
      and billed(on_shipment, kind) >= estimated(on_shipment, kind))
}

pub fn counts_real_bills(on_shipment: [Charge], kind: Kind) -> Bool {
  claim result == is_replaced(on_shipment, kind)

  total = totals(on_shipment, kind)
  match total.progress {
    :unbilled => false
    :partly_billed => total.real >= total.estimate
    :fully_billed => true
  }
}

// A line has a share of each of its shipment's bills, even if that's 0 cents.
spec fn have_same_bills(a: [Charge], b: [Charge], kind: Kind) -> Bool {
  has_estimate(a, kind) == has_estimate(b, kind)
    and has_real_bill(a, kind) == has_real_bill(b, kind)
    and has_ordinary_bill(a, kind) == has_ordinary_bill(b, kind)
}

// Does this line's shipment have partial bills to be weighed against an estimate?
pub fn needs_weighing(charges: [Charge]) -> Bool {
  // If not, no amount matters, so the line's own charges can stand in for the shipment's.
  claim every on_shipment: List<Charge> {
    every kind: Kind {
      if not result and have_same_bills(charges, on_shipment, kind) {
        is_replaced(charges, kind) == is_replaced(on_shipment, kind)
      }
    }
  }

  charges.any(
    charge => charge.is_estimate and totals(charges, charge.kind).progress == :partly_billed
  )
}

// Of each kind, a line counts either the real bills or the estimate, as its whole shipment does.
spec fn counted(charges: [Charge], on_shipment: [Charge], kind: Kind) -> Int {
  if is_replaced(on_shipment, kind) { billed(charges, kind) } else { estimated(charges, kind) }
}

// What a line has cost by the time that it's in the warehouse.
pub fn landed_cost(
  value_cents: Amount,
  charges: [Charge],
  on_shipment: [Charge],
  is_closed: Bool,
) -> Cost {
  claim result.estimated
    == value_cents
      + estimated(charges, :freight)
      + estimated(charges, :insurance)
      + estimated(charges, :handling)
  claim result.current
    == value_cents
      + counted(charges, on_shipment, :freight)
      + counted(charges, on_shipment, :insurance)
      + counted(charges, on_shipment, :handling)
  claim result.is_final == is_closed

  var cost = Cost { estimated: value_cents, current: value_cents, is_final: is_closed }
  for kind in Kind.all {
    total = totals(charges, kind)
    cost.estimated += total.estimate
    cost.current += if counts_real_bills(on_shipment, kind) { total.real } else { total.estimate }
  }

  cost
}

// Once an ordinary bill is in, no estimate of its kind can change the cost, whatever its amount.
pub proof fn estimate_is_not_counted_too(
  value_cents: Amount,
  charges: [Charge],
  on_shipment: [Charge],
  estimate: Charge,
  share_cents: Amount,
) {
  spec share = Charge { ..estimate, cents: share_cents }

  require estimate.is_estimate and has_ordinary_bill(on_shipment, estimate.kind)
  require charges.size < 1 << 48 and on_shipment.size < 1 << 48

  claim landed_cost(value_cents, charges + [share], on_shipment + [estimate], false).current
    == landed_cost(value_cents, charges, on_shipment, false).current
}

// ## A whole shipment

// What's still to be billed of one kind: an estimate that counts, less the partial bills.
pub fn accrued(on_shipment: [Charge], kind: Kind) -> Int {
  // It's just the part of the shipment's cost that no real bill covers, so nothing is owed twice.
  claim billed(on_shipment, kind) + result == counted(on_shipment, on_shipment, kind)
  claim 0 <= result <= estimated(on_shipment, kind)

  total = totals(on_shipment, kind)
  if counts_real_bills(on_shipment, kind) { 0 } else { total.estimate - total.real }
}

// Do the lines' shares of one kind add up to the shipment's?
spec fn add_up(lines: [List<Charge>], on_shipment: [Charge], kind: Kind) -> Bool {
  lines.sum(charges => estimated(charges, kind)) == estimated(on_shipment, kind)
    and lines.sum(charges => billed(charges, kind)) == billed(on_shipment, kind)
}

spec fn total_counted(lines: [List<Charge>], on_shipment: [Charge], kind: Kind) -> Int {
  lines.sum(charges => counted(charges, on_shipment, kind))
}

// A shipment counts all of its real bills or all of its estimate, however each is divided.
pub proof fn lines_count_alike(lines: [List<Charge>], on_shipment: [Charge], kind: Kind) {
  require add_up(lines, on_shipment, kind)
  claim total_counted(lines, on_shipment, kind) == counted(on_shipment, on_shipment, kind)
}

// This is the harm that a partial bill is there to avoid.
pub proof fn partial_bill_never_lowers_cost(
  lines: [List<Charge>],
  later_lines: [List<Charge>],
  on_shipment: [Charge],
  bill: Charge,
  kind: Kind,
) {
  spec later = on_shipment + [bill]

  require bill.is_partial and not bill.is_estimate
  require add_up(lines, on_shipment, kind) and add_up(later_lines, later, kind)

  claim total_counted(later_lines, later, kind) >= total_counted(lines, on_shipment, kind)

  lines_count_alike(lines, on_shipment, kind)

  // So both totals are the shipment's own, and a partial bill can only raise that.
  lines_count_alike(later_lines, later, kind)
}
