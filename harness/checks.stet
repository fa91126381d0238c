// What the programs in test/ have in common.

import polar { Code }
import ./traffic { Call, Signal, Tally, Traffic }

pub data Unmet { expectation: Text }

pub fn ensure(holds: Bool, expectation: Str) {
  if not holds { fail Unmet { expectation } }
}

// The tests hear other readings and other noise than README.md's measurements do.
pub const test_seed = 5

// Sends readings to a list of n paths, and prints the counts. Each block is cut short by `unheard`
// bits.
pub fn send<n>(
  code: Code,
  signal: Signal,
  readings: Size,
  call: Call = :decode,
  unheard: Size = 0,
) -> Tally {
  traffic = Traffic {
    code,
    signal,
    readings,
    call,
    mishap: :ends(code.block_bits - unheard),
    seed: test_seed,
  }

  tally = traffic.send<n>()
  Console.print(
    "{code.reading_bytes} bytes in {code.block_bits} bits, {n} paths, {signal}, {unheard} unheard: "
      + "{tally.lost} lost and {tally.wrong} wrong of {readings}"
  )
  tally
}
