# polar

Polar codes for very short messages that arrive barely above the noise, such as the readings of a
water meter under an iron cover. This Stet package adds a checksum to a reading, polar-encodes it,
and decodes soft values by successive cancellation with a short list of paths. It also has the
simulated channel that chooses the frozen bits.

## Using it

Add it to your project with `stet add PATH/TO/THIS/FOLDER meters/polar`, and then:

```stet
import meters/polar { Channel, Decoder, Design, Lost }

fn main() {
  // Once, beforehand: choose the frozen bits, and make the decoder and the buffers.
  code = Design { block_bits: 256, reading_bytes: 8, snr: -3.0 }.code()
  var decoder = Decoder<8>(code)
  var block = [u8(0); 32], soft = [i8(0); 256], reading = [u8(0); 8]

  // The meter sends a reading, and one bit in six is misheard.
  code.encode("00421337", edit block)
  var channel = Channel(snr: -3.0, seed: 7)
  channel.send(block, edit soft)

  decoder.decode(soft, edit reading) catch Lost(_) {
    Console.print("lost")
    return
  }

  Console.print(reading.utf8_lossy())  // This prints 00421337.
}
```

| Call | What it does |
|-|-|
| `Design { block_bits, reading_bytes, snr }.code()` | Simulates 20,000 blocks, and freezes the positions that fail most. `trials` and `seed` are optional. |
| `code.frozen`, `Code(frozen)` | A Bool for each position, and the code that has them. Design a code once and keep this list, since a meter and its receiver need exactly the same one. |
| `code.encode(reading, edit block)` | Fills `code.block_bytes()` bytes with the bits to send, top bit first. |
| `Decoder<n>(code)` | Makes a decoder that keeps n paths, from 1 to 32. Powers of two are fastest. |
| `decoder.decode(soft, edit reading)` | Fills `reading` from the likeliest path that passes the checksum, or fails with `Lost`. |
| `Channel(snr, seed)`, `channel.send(block, edit soft)` | Simulates BPSK in white Gaussian noise. |

- **A block** has 32, 64, 128, 256, 512 or 1024 bits. A reading has at least one byte, and has to
  fit in it with a 2-byte checksum (CRC-16/IBM-3740). A buffer of another size fails with `WrongSize`.
- **A soft value** is an i8 for each bit: above 0 for a likely 0, below 0 for a likely 1, and 0 for
  no idea. Scale your demodulator's output so that it's typically about 32 in size, and clip it at
  127. The decoder uses min-sum in integers, so it needs no estimate of the noise.
- **`snr`** is Es/N0 in decibels: the energy of each sent bit over the noise's density.
- **A wrong reading can pass by chance.** With 8 paths, expect about one for every 8,000 blocks that
  can't be decoded, and with more paths proportionally more.

demo/main.stet has both ends of a link under several covers, and bench/main.stet times the decoder:

    stet build demo/main.stet -o tmp/demo && tmp/demo
    stet build bench/main.stet -o tmp/bench && tmp/bench

These are for 10,000 readings of 8 bytes in 256-bit blocks, on one core of a recent Xeon:

| Paths | Es/N0 | Lost | Time to decode |
|-:|-:|-:|-:|
| 8 | -2 dB | 0 | 50 ms |
| 8 | -3 dB | 10 | 50 ms |
| 8 | -4 dB | 306 | 50 ms |
| 1 | -3 dB | 544 | 40 ms |
| 32 | -3 dB | 1 | 170 ms |

The paths run side by side in vector lanes. A fork copies no buffer: a path reads its ancestor's
until it next writes. src/paths.stet explains how.

## What's proved

- Encoding, decoding and the simulated channel allocate nothing for a block.
- `decode` only gives a reading from a message that ends with that reading's checksum, and leaves
  your buffer as it was when it fails. Finding the right message is only tested.
- `encode` accepts exactly the buffers of the right size, and never panics.
- A design gives a code of the sizes that you asked for, exactly when the reading fits. A code
  has a separate position, which isn't frozen, for each bit of a message.

The decoder's claims are proved for lists of 1, 4, 8, 16 and 32 paths, and not for every n.

## What's only tested

- Without noise, every reading comes back as it was sent.
- The decoder ends with exactly the paths and metrics of a plain one that copies everything at each
  fork (src/plain.tests), even with ties, extreme values and earlier blocks in its buffers.
- The likeliest path that passes is the one that's chosen, and `Lost` means that none passed.
- The checksum and the encoder agree with their definitions, the channel mishears as often as theory
  says, and the positions that fail most are the ones that are frozen.
- Silence is never taken for a reading, and noise or a bare carrier about as seldom as chance allows.
- The decoder's sums stay far inside 32 bits. Its indexes are checked as it runs.
- Speed and losses at full size (test/ten_thousand.stet).
