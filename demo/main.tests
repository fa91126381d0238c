test "a reading crosses from the meter's side to the receiver's" {
  code = Design { block_bits: 256, reading_bytes: 8, snr: -3.0, trials: 200 }.code()
  sent = Reading { meter: 4711, liters: 250_000 }
  var block = [u8(0); 32], soft = [i8(0); 256]
  var channel = Channel(0.0, seed: 1), decoder = Decoder<8>(code)
  transmit(code, sent, edit block)
  channel.send(block, edit soft)
  expect receive(edit decoder, soft) == sent
  expect receive(edit decoder, [0; 256]) is none
}
