const anvils = Measures { weight_grams: 900, volume_cm3: 100, value_cents: 500 }
const pillows = Measures { weight_grams: 100, volume_cm3: 300, value_cents: 500 }
const samples = Measures { ..pillows, value_cents: 0 }

expect divide(1000, :weight, [anvils, pillows]) == [900, 100]
expect divide(1000, :volume, [anvils, pillows]) == [250, 750]
expect divide(1000, :value, [anvils, samples, pillows]) == [500, 0, 500]
expect divide(100, :weight, [anvils, anvils, anvils]) == [34, 33, 33]
expect divide(1, :volume, [anvils, pillows]) == [0, 1]
expect divide(100, :value, [samples]) is none

fn guess(kind: Kind, cents: Amount) -> Charge { Charge { kind, is_estimate: true, cents } }
fn real(kind: Kind, cents: Amount) -> Charge { Charge { kind, is_estimate: false, cents } }

test "real bills replace the estimate of their own kind, and no other" {
  charges = [real(:freight, 30), guess(:freight, 20), guess(:handling, 5), real(:freight, 1)]
  expect landed_cost(100, charges, charges, false)
    == Cost { estimated: 125, current: 136, is_final: false }
}

test "a share of nothing still replaces the estimate" {
  charges = [guess(:freight, 20), real(:freight, 0)]
  expect landed_cost(100, charges, charges, false).current == 100
}

test "an estimate is accrued, less its partial bills, until it's replaced" {
  estimate = Charge { kind: :freight, is_estimate: true, cents: 500 }
  partial = Charge { kind: :freight, is_estimate: false, is_partial: true, cents: 300 }
  expect accrued([estimate], :freight) == 500 and accrued([estimate], :handling) == 0
  expect accrued([estimate, partial], :freight) == 200
  expect accrued([estimate, Charge { ..partial, kind: :handling }], :freight) == 500
  expect accrued([estimate, partial, partial], :freight) == 0
  expect accrued([estimate, Charge { ..partial, is_partial: false }], :freight) == 0
  expect accrued([partial], :freight) == 0
}
