// Blocks that give a wrong reading, because the same values could have come from that reading's
// block. README.md warns of each kind. The decoder mustn't start to guess which reading was meant.

import ./design { Design }
import ./receiver { Receiver }
import ./samples { dense, from_hex, noiseless, partly_heard }

fn differences(a: [i8], b: [i8]) -> List<Int> {
  List.filled_by(a.size, at => at).filter(at => a[at] != b[at])
}

test "five misheard bits give another reading, if its block is only eight away" {
  code = Design { block_bits: 80, reading_bytes: 4, snr: 0.0 }.code()
  (sent, other) = (from_hex("00421337"), from_hex("02625137"))
  var receiver = Receiver<8>(code)
  var soft = noiseless(code, sent)
  expect differences(soft, noiseless(code, other)) == [40, 42, 44, 46, 48, 50, 52, 54]

  for at in [40, 42, 44, 46, 48] { soft[at] = -soft[at] }
  expect receiver.decode_by_both_calls(soft) == other
}

test "a block that turns over partway can be nearly another reading's" {
  set_time_limit(120s)
  code = Design { block_bits: 152, reading_bytes: 12, snr: 2.0 }.code()
  (sent, other) = (from_hex("0102030405060708090a0b0c"), from_hex("0122030405062f08090a830c"))
  var receiver = Receiver<8>(code)
  var turned = noiseless(code, sent)
  for edit value in turned[89..] { value = -value }
  expect differences(turned, noiseless(code, other)).size == 3
  expect receiver.decode_by_both_calls(turned) == other
  expect receiver.decode_by_both_calls(partly_heard(code, sent, at => at >= 89)) is none
}

const text = "METER-0042 0001336"
const twin = "218554451261f0303432a0a9b03031333337"

test "faint values in place of 0s choose between two readings that begin the same" {
  set_time_limit(120s)
  code = dense.code()
  var receiver = Receiver<8>(code)
  var soft = partly_heard(code, text, at => at >= 197)
  expect receiver.decode_by_both_calls(soft) is none

  for edit value in soft[197..] { value = 1 }
  expect receiver.decode_by_both_calls(soft) == from_hex(twin)
}

test "one misheard bit gives another reading, if a block only just tells them apart" {
  set_time_limit(120s)
  code = dense.code()
  var receiver = Receiver<8>(code)
  var soft = partly_heard(code, text, at => at >= 199)
  expect receiver.decode_by_both_calls(soft) == text.bytes

  soft[5] = -soft[5]
  expect receiver.decode_by_both_calls(soft) == from_hex(twin)
}
