// The voltages that the signal generator can give. They're exact decimals, since a float would put
// three steps of 0.1 V above a limit of 0.3 V.

pub type Volts = Decimal(9)
pub type PositiveVolts = Volts where it > 0, "has to be above 0"

pub data Generator { step: PositiveVolts, limit: PositiveVolts }

// The two rules for any voltage that's recommended.
pub spec fn Generator.allows(self, volts: Volts) -> Bool {
  0 <= volts <= @limit and volts.units % @step.units == 0
}

// The most steps that stay within the limit.
pub fn Generator.last_step(self) -> Int {
  claim result * @step.units <= @limit.units < (result + 1) * @step.units

  @limit.units / @step.units
}

pub fn Generator.volts_at(self, steps: Int) -> Volts {
  proved require 0 <= steps <= @last_step()
  claim @allows(result)

  @step * steps
}

// The same generator, with its limit lowered to `volts` if it's above that.
pub fn Generator.up_to(self, volts: F64) -> Generator {
  claim result.step == @step and result.limit <= @limit

  Generator { step: @step, limit: Volts.units((volts * 1e9).to_int_clamped(1, @limit.units)) }
}

test "the limit itself can be reached, and nothing above it" {
  generator = Generator { step: 0.1, limit: each(0.3, 0.399999999) }
  expect generator.volts_at(generator.last_step()) == 0.3
}

expect Generator { step: 2, limit: 1 }.last_step() == 0

test "a limit is only ever lowered" {
  (volts, limit) = each((2.5, Volts(2.5)), (1e30, Volts(5)))
  expect Generator { step: 0.1, limit: 5 }.up_to(volts) == Generator { step: 0.1, limit }
}
