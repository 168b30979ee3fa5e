// How a bill is divided over shipments' lines, and what a line costs with its shares. Nothing here
// reads or saves anything.
import decimal
import json { Json }
import sql { Row }
import ./average { Amount, Cost }

pub type Basis = weight | volume | value
pub Basis is Json
pub Basis is Row

pub data Measures { weight_grams: Amount, volume_cm3: Amount, value_cents: Amount }
pub Measures is Row

fn Measures.by(self, basis: Basis) -> Amount {
  claim if basis == :weight { result == @weight_grams }
  claim if basis == :volume { result == @volume_cm3 }
  claim if basis == :value { result == @value_cents }

  match basis {
    :weight => @weight_grams
    :volume => @volume_cm3
    :value => @value_cents
  }
}

// Returns each line's share, or none if there's nothing to divide by. Each share is rounded down,
// and the cents left over go to the lines that lost the most by that, the earliest first.
pub fn divide(cents: Amount, basis: Basis, lines: [Measures]) -> List<Int>? {
  spec whole = lines.sum(line => line.by(basis))
  claim (result is none) == (whole == 0)
  claim if result is some(shares) { shares.size == lines.size and shares.sum() == cents }

  // No line is a cent or more from its exact part, so none pays for another.
  claim if result is some(shares) {
    every i in 0..lines.size {
      (shares[i] - 1) * whole < cents * lines[i].by(basis) < (shares[i] + 1) * whole
    }
  }

  decimal.split_by_weights(cents, lines.map(line => Int(line.by(basis))))
}

pub type Kind = freight | insurance | handling
pub Kind is Json
pub Kind is Row

// A line's share of one bill or estimate.
pub data Charge { kind: Kind, is_estimate: Bool, cents: Amount }
pub Charge is Row

spec fn estimated(charges: [Charge], kind: Kind) -> Int {
  charges.sum(charge => if charge.kind == kind and charge.is_estimate { charge.cents } else { 0 })
}

spec fn billed(charges: [Charge], kind: Kind) -> Int {
  charges.sum(charge => if charge.kind == kind and not charge.is_estimate {
    charge.cents
  } else {
    0
  })
}

spec fn has_real_bill(charges: [Charge], kind: Kind) -> Bool {
  any charge in charges { charge.kind == kind and not charge.is_estimate }
}

// Of each kind, either the real bills count or the estimate does.
spec fn counted(charges: [Charge], kind: Kind) -> Int {
  if has_real_bill(charges, kind) { billed(charges, kind) } else { estimated(charges, kind) }
}

// What a line has cost by the time that it's in the warehouse.
pub fn landed_cost(value_cents: Amount, charges: [Charge], is_closed: Bool) -> Cost {
  claim result.estimated
    == value_cents
      + estimated(charges, :freight)
      + estimated(charges, :insurance)
      + estimated(charges, :handling)
  claim result.current
    == value_cents
      + counted(charges, :freight)
      + counted(charges, :insurance)
      + counted(charges, :handling)
  claim result.is_final == is_closed

  var cost = Cost { estimated: value_cents, current: value_cents, is_final: is_closed }
  for kind in Kind.all {
    (estimate, real) = totals(charges, kind)
    cost.estimated += estimate
    cost.current += real else estimate
  }

  cost
}

// Adds up the estimates of one kind, and its real bills if there are any.
fn totals(charges: [Charge], kind: Kind) -> (Amount, Amount?) {
  claim result.0 == estimated(charges, kind)
  claim (result.1 is not none) == has_real_bill(charges, kind)
  claim (result.1 else 0) == billed(charges, kind)

  var estimate: Amount = 0, real: Amount? = none
  for charge in charges {
    if charge.kind != kind { continue }
    if charge.is_estimate { estimate += charge.cents } else { real = (real else 0) + charge.cents }
  }

  (estimate, real)
}

// Once a real bill is in, no estimate of its kind can change the cost, whatever its amount.
pub proof fn estimate_is_not_counted_too(value_cents: Amount, charges: [Charge], estimate: Charge) {
  require estimate.is_estimate and has_real_bill(charges, estimate.kind)
  require charges.size < 1 << 48
  claim landed_cost(value_cents, charges + [estimate], false).current
    == landed_cost(value_cents, charges, false).current
}
