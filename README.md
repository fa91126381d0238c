# polar

This Stet package is for people who write receivers for very short messages that arrive barely above
the noise, such as the readings of a water meter under an iron cover. It adds a checksum to a reading,
encodes it with a polar code, and decodes what was heard while keeping a short list of the likeliest
paths. It also has a simulated channel, which it uses to design a code.

**A reading that comes back can still be wrong.** Before you trust one:

- [Measure your own code](#measuring-your-own-code), since some give far more wrong readings than others.
- Hold your receiver's phase for a whole block, or else drop that block.
- Give exactly 0 for each soft value once the signal has gone.
- Even then, a block that only just tells two readings apart can be misread.

[Three limits](#three-limits) says how often those last three give a wrong reading.

## Sending and decoding a reading

Add the package to your project with `stet add PATH/TO/THIS/FOLDER meters/polar`, which
[takes a few minutes](#what-to-expect-from-stet-add) the first time. Save this program as
first/main.stet, and run it with `stet run first/main.stet`:

```stet
import meters/polar { Channel, Decoder, Design, Lost }

fn main() {
  // Once, beforehand: choose the frozen bits, and make the decoder and the buffers.
  code = Design { block_bits: 256, reading_bytes: 8, snr: -3.0 }.code()
  var decoder = Decoder<8>(code)
  var block = [u8(0); 32], soft = [i8(0); 256], reading = [u8(0); 8]

  // The meter sends a reading, and one bit in six is misheard.
  code.encode("00421337", edit block)
  var channel = Channel(snr: -3.0, seed: 7)
  channel.send(block, edit soft)

  decoder.decode(soft, edit reading) catch Lost(_) {
    Console.print("lost")
    return
  }

  Console.print(reading.utf8_lossy())  // This prints 00421337.
}
```

1. **Design a code once.** A design simulates the channel, and *freezes* the positions of a block that
   fail most, so that they carry no data. Its `snr` is the weakest signal that has to get through,
   as Es/N0 in decibels. Store the list `code.frozen`, since a meter and its receiver need exactly
   the same one.
2. **Encode each reading.** A *reading* is any bytes, of the size that the code was designed for, and
   its *block* is the bits to send.
3. **Decode what was heard.** Your demodulator gives a *soft value* for each bit, which is above 0 for
   a likely 0, below 0 for a likely 1, and 0 if the bit wasn't heard. Scale the values so that they're
   typically about 32 in size, and clip them at 127. The decoder needs no estimate of the noise. It
   gives you a reading that passed its checksum, or else fails with `Lost`.

If your receiver may have every sign wrong, [read the block either way up](#reading-a-block-either-way-up).
demo/main.stet is a longer example, with both ends of a link under several covers.

## What's proved

The decoder is proved against a *textbook decoder*, which copies every path at each fork and counts
in unlimited integers. Its *survivors* are the paths on its list at the end of a block. These rules
hold for every code and every block, with lists of 1, 3, 4, 8, 16 and 32 paths:

- **Without noise, every reading comes back as it was sent.** It's enough that each soft value has
  the sign of the bit that `encode` wrote, however weak it is.
- **`decode` never guesses between two readings that sound the same.** It fails with `Lost` if any two
  readings have blocks that differ only where the soft value is 0, whichever reading was sent.
- **Otherwise it gives the textbook decoder's answer.** That's the reading of the likeliest survivor
  that passes its checksum, and in a tie the smaller one. The block is lost exactly when no survivor
  both passes and is likelier than a bare carrier, which is all 0s or all 1s. So neither sharing
  buffers nor the blocks that came before ever change an answer.
- **Silence and a clean carrier are never taken for a reading.** A block is lost unless it has soft
  values of both signs.
- **`encode` writes the polar transform** of the reading and its checksum, as in
  [Writing a meter's encoder](#writing-a-meters-encoder). The frozen list and the reading alone decide
  the block.
- Encoding and decoding always finish and never panic. They fail with `WrongSize` exactly when a
  buffer has the wrong size, and leave your buffer as it was when they fail.
- Encoding, decoding and the simulated channel allocate nothing for a block, in a native build.
- A design or a frozen list makes a code exactly when its [sizes](#the-calls) are allowed. A design's
  code has the sizes that you asked for, and freezes the positions that failed most in its simulation.

`decode_either_way_up` is proved to keep the same rules on silence, carriers, finishing, panics,
buffers and allocation, and these as well:

- **Without noise, every reading comes back either way up,** and you're told truly which way that was.
- **Changing the sign of every soft value changes only which way up you're told it was.** That's for
  values from -127 to 127, since -128 has no opposite and counts as -127.
- **It never guesses between two readings that sound the same,** whichever way up each of them is.
- **Otherwise it gives the likelier of the textbook decoder's answers** for the two ways up, and in a
  tie the smaller reading. The block is lost exactly when that decoder loses it both ways.

The proofs rest on [four files of definitions](#working-on-the-package), which you have to take as right.

## What's only tested

- **With noise, nothing proves that you get the reading that was sent.** How often readings are lost
  or wrong is measured on a few codes, with noise, carriers, weak blocks and dropouts. Scripts hold
  this page's three tables of wrong readings to their benchmarks, and run its two whole programs.
- [Speed](#how-fast-it-is) and [the gain from a longer block](#choosing-a-length) are measured on
  some codes. The one-second limit is tried on drawn dropouts, for one code of each length.
- The definitions are the usual ones. The checksum is compared with a long division, the encoder with
  the polar matrix at every length, and the decoder with a second plain decoder on drawn codes and
  signals. Either way up, that comparison goes up to 256 bits.
- The simulated channel mishears as often as theory says, a design counts the same failures as a plain
  simulation, and a seed decides the code.
- Running a design and making a code or a decoder aren't proved to finish or not to panic. Their
  indexes and sums are checked as they run.
- Meters in service keep their designs, blocks and answers, for one code of each power of two.
- The decoder's shortcuts are taken when they should be, and none of its sums wraps, even where that
  couldn't change the answer.

## Reference

### The calls

| Call | What it does |
|-|-|
| `Design { block_bits, reading_bytes, snr }.code()` | Designs a code. `trials` is the number of blocks to simulate, and is 20,000 by default. `seed` is optional too. |
| `code.frozen`, `Code(frozen)` | The first has a Bool for each position, and the second rebuilds the code from it. |
| `code.encode(reading, edit block)` | Fills `code.block_bytes()` bytes with the bits to send, top bit first. |
| `Decoder<n>(code)` | Makes a decoder that keeps n paths, from 1 to 32. |
| `decoder.decode(soft, edit reading)` | Takes an i8 for each bit that's sent, and fills `reading`. |
| `decoder.decode_either_way_up(soft, edit reading)` | Does the same, and returns a `WayUp`, which is `:upright` or `:upside_down`. |
| `Channel(snr, seed)`, `channel.send(block, edit soft)` | Simulates BPSK in white Gaussian noise. Es/N0 is the energy of each sent bit over the noise's density. |

A block has any multiple of 8 bits from 32 to 1024. Its free positions hold a reading of one or more
whole bytes, and a 2-byte checksum. A design or a frozen list with other sizes fails with `CodeError`.
The list and the buffers cover only the bits that are sent, so a 200-bit code has a list of 200
entries, a block of 25 bytes and 200 soft values.

A reading and its checksum may fill the block, as 2 bytes do in 32 bits. Such a code protects a reading
poorly, and one misheard bit can turn a bare carrier into a reading.

Finding where a block begins is your job. A repeating pattern, such as a preamble, can pass for a
reading far more often than noise does.

### Three limits

In each of these cases, the same soft values could have come from another reading. The decoder can't
know that they didn't, so it may give that reading, with a good checksum. Reading either way up doesn't
help.

1. **A block that turns over partway can be misread.** With the rest of its signs changed, it may be
   only a few bits from another reading's block. It's your job to hold the phase or drop the block.
2. **So can a block that fades to faint noise.** The decoder takes even a 1 or a -1 as heard, so noise
   chooses between readings that the rest of the block doesn't tell apart. It's your job to give
   exactly 0 instead. If too little is left, the block is then lost.
3. **So can a block that only just tells two readings apart,** if noise hits the few bits that matter.
   One misheard bit can be enough, and this remains even if you do your job.

Each row below is 100,000 random readings, given to `decode` with 8 paths. The first two rows show the
first limit, and the next two the second. Then comes that fade with 0s in its place, and last the third
limit. The positions are among the worst that were found for these codes, and another code has its own.
Throughout this page, positions count from 0, and designs have the default trials and seed.

| Code | Designed for | Heard at | Soft values | Lost | Wrong |
|-|-:|-:|-|-:|-:|
| 12 bytes in 152 bits | +2 dB | +5 dB | Signs changed from 89 on | 56.3% | 43.7% |
| 8 bytes in 256 bits | -3 dB | +3 dB | Signs changed from 110 on | 97.6% | 2.4% |
| 18 bytes in 256 bits | 0 dB | +6 dB | -4 to 4 from 197 on | 64.0% | 18.1% |
| 8 bytes in 256 bits | -3 dB | +3 dB | -4 to 4 from 129 on | 99.7% | 0.2% |
| 18 bytes in 256 bits | 0 dB | +6 dB | 0 from 197 on | 100.0% | 0.0% |
| 18 bytes in 256 bits | 0 dB | +3 dB | 0 from 199 on | 44.3% | 3.8% |

### Wrong readings

No rate of wrong readings holds for every code. Each row here is a million random readings, given to
`decode` with 8 paths, and holds only for its own code and signal. More paths give more wrong readings.

| Code | Designed for | Heard at | Lost | Wrong | Lost for each wrong one |
|-|-:|-:|-:|-:|-:|
| 8 bytes in 256 bits | -3 dB | -3 dB | 675 | 0 | - |
| 8 bytes in 256 bits | -3 dB | -4 dB | 24,790 | 9 | 2,754 |
| 8 bytes in 256 bits | -3 dB | -6 dB | 621,770 | 112 | 5,552 |
| 8 bytes in 256 bits | -3 dB | only noise | 999,873 | 127 | 7,873 |
| 5 bytes in 144 bits | -3 dB | -3 dB | 52,469 | 112 | 468 |
| 4 bytes in 80 bits | 0 dB | +1 dB | 785 | 21 | 37 |
| 4 bytes in 80 bits | 0 dB | 0 dB | 15,723 | 143 | 110 |
| 4 bytes in 80 bits | 0 dB | -1 dB | 112,935 | 471 | 240 |

**Another code can be far worse, so you can't tell the wrong readings from the number that are lost.**
The 80-bit code is the worst of over a thousand designs that were tried, but that's no limit, least of
all for a frozen list that you make by hand.

The reason is that a design looks only at which positions fail, and not at how far apart the readings'
blocks are. The checksum can't choose between two real readings. In the 80-bit code, every reading has
a neighbor whose block differs in only 8 bits, as `00 42 13 37` has `02 62 51 37`, so mishearing 5 of
them gives that neighbor. A stronger signal cuts the losses faster than it cuts those mistakes.

### Measuring your own code

Do this before you put a code in meters, since it can't be changed afterward. In a project that has
the package, save this as measure/main.stet:

```stet
import meters/polar { Channel, Decoder, Design, Lost }
import random

fn main() {
  // Put your own design here, and then the signal that it's heard at, and your number of paths.
  code = Design { block_bits: 80, reading_bytes: 4, snr: 0.0 }.code()
  var channel = Channel(snr: 0.0, seed: 3), decoder = Decoder<8>(code)

  var block = List.filled(code.block_bytes(), u8(0)), soft = List.filled(code.block_bits, i8(0))
  var reading = List.filled(code.reading_bytes, u8(0)), rng = random.new(2), lost = 0, wrong = 0
  for _ in 0..1_000_000 {
    sent = rng.bytes(code.reading_bytes)
    code.encode(sent, edit block)
    channel.send(block, edit soft)
    decoder.decode(soft, edit reading) catch Lost(_) {
      lost += 1
      continue
    }

    if reading != sent { wrong += 1 }
  }

  Console.print("{lost} lost, {wrong} wrong")  // This prints 15723 lost, 143 wrong.
}
```

Build it, since `stet run` doesn't optimize. It then takes a few seconds:

    stet build measure/main.stet -o tmp/measure && tmp/measure

With the code and signal of any row of the last table, it prints that row's counts. For only noise, the
signal is `-F64.infinity()`. For a frozen list that you've stored, import `Code` and use `Code(frozen)`.
Try signals either side of the one that you expect, and send more readings if only a few are wrong,
since a small count is mostly chance. If too many are wrong, try another length or design.

### Reading a block either way up

A BPSK receiver can lock on half a turn out of phase, and then every soft value has the wrong sign.
`decode` loses such a block. If you don't know your phase, ask the same decoder for either way up,
which works with every code and list:

```stet
way_up = decoder.decode_either_way_up(soft, edit reading) catch Lost(_) {
  Console.print("lost")
  return
}

if way_up is :upside_down { Console.print("the phase is half a turn out") }
```

This table shows what it costs, over a million 8-byte readings for each row. In each pair, the first
number is for `decode` with every block upright. The second is for `decode_either_way_up` on the same
blocks with every second one upside down, where the wrong way up counts as a wrong answer. The 256-bit
code is designed for -3 dB, and the 200-bit one for -2 dB. Another code may differ.

| Bits | Paths | Es/N0 | Time for a block | Lost | Wrong |
|-:|-:|-:|-:|-:|-:|
| 256 | 8 | +3 dB | 0.3 → 2.7 µs | 0 → 0 | 0 → 0 |
| 256 | 8 | -2 dB | 0.5 → 2.9 µs | 8 → 8 | 0 → 0 |
| 256 | 8 | -3 dB | 0.9 → 3.2 µs | 675 → 675 | 0 → 0 |
| 256 | 8 | -4 dB | 1.2 → 3.2 µs | 24,790 → 24,787 | 9 → 12 |
| 256 | 8 | -6 dB | 1.3 → 2.8 µs | 621,770 → 621,739 | 112 → 143 |
| 256 | 8 | only noise | 1.2 → 2.5 µs | 999,873 → 999,757 | 127 → 243 |
| 256 | 1 | -3 dB | 0.7 → 2.5 µs | 54,390 → 54,390 | 0 → 0 |
| 256 | 32 | -3 dB | 1.9 → 6.8 µs | 80 → 80 | 0 → 0 |
| 200 | 8 | -2 dB | 1.1 → 3.3 µs | 3,850 → 3,850 | 0 → 0 |

The wrong way up always needs the whole list, so go back to `decode` once you've corrected your phase.
These times are for a quiet machine and no dropouts. With a dropout the gap can be far wider, up to
[the worst times](#how-fast-it-is). A long dropout is also lost a little sooner, since one reading
upside down may then sound just as another does upright.

### Choosing a length

Use all the room that your frame has, unless a shorter block already loses few enough. Designed for
the same reading and signal, a block loses no more readings, beyond chance, than one of the power of
two below it. Sending a quarter more bits gains a little over 1 dB. Design for the length that you
send, since a code that's cut by hand can lose most of its readings.

This is the percentage of 8-byte readings that don't come back, out of 100,000, with 8 paths. Each code
was designed for the signal that it's heard at, and 0 means less than 0.005%.

| Bits | Bytes | 0 dB | -1 dB | -2 dB | -3 dB | -4 dB | -5 dB | -6 dB | -7 dB |
|-:|-:|-:|-:|-:|-:|-:|-:|-:|-:|
| 128 | 16 | 3.0 | 23 | 63 | 91 | 99 | 100 | 100 | 100 |
| 136 | 17 | 1.5 | 15 | 49 | 84 | 97 | 100 | 100 | 100 |
| 160 | 20 | 0.02 | 1.2 | 13 | 48 | 83 | 97 | 100 | 100 |
| 200 | 25 | 0 | 0.01 | 0.4 | 7.5 | 37 | 76 | 95 | 99 |
| 224 | 28 | 0 | 0 | 0.02 | 1.4 | 15 | 53 | 85 | 97 |
| 256 | 32 | 0 | 0 | 0 | 0.06 | 2.7 | 22 | 63 | 91 |
| 288 | 36 | 0 | 0 | 0 | 0 | 0.5 | 8.5 | 39 | 77 |
| 320 | 40 | 0 | 0 | 0 | 0 | 0.07 | 2.1 | 20 | 59 |
| 384 | 48 | 0 | 0 | 0 | 0 | 0 | 0.07 | 2.9 | 23 |
| 448 | 56 | 0 | 0 | 0 | 0 | 0 | 0 | 0.2 | 6.3 |
| 512 | 64 | 0 | 0 | 0 | 0 | 0 | 0 | 0.01 | 0.9 |

### How fast it is

These times are for one core of a recent Xeon that was busy with other work. They're about half as
long when it's quiet. The first table is for 10,000 readings of 8 bytes in 256-bit blocks:

| Paths | Es/N0 | Lost | Time to decode |
|-:|-:|-:|-:|
| 8 | -2 dB | 0 | 8 ms |
| 8 | -3 dB | 10 | 15 ms |
| 8 | -4 dB | 306 | 21 ms |
| 1 | -3 dB | 544 | 14 ms |
| 32 | -3 dB | 1 | 30 ms |

The next gives the time for each block on a busy receiver, where seven blocks in ten are heard at -3
to +3 dB, two at -6 to -3 dB, and one is only noise:

| Bits | Bytes | Paths | To encode | To decode | To decode without AVX-512 |
|-:|-:|-:|-:|-:|-:|
| 128 | 4 | 4 | 40 ns | 0.8 µs | 0.8 µs |
| 256 | 8 | 8 | 55 ns | 1.2 µs | 1.3 µs |
| 512 | 16 | 16 | 90 ns | 2.5 µs | 4.6 µs |

- A list of any size takes about as long as the next of 4, 8, 16 and 32 paths.
- A block takes about as long as one of the power of two above it, and at most about twice as long,
  with the same reading and list on signals where both lose as many.
- A clear block skips the list, so a weak one takes about four times as long. So does a long, loud
  block whose soft values add up to 32,767 or more in size.
- Unheard bits take time to check, which goes with the square of their number, or of the reading's
  bits if those are fewer. That check also uses 72 KB of the 83 KB that a decoder holds for 8 bytes in
  256 bits with 8 paths.

With 8 paths and a reading of up to 16 bytes, ten thousand blocks of any length take under a second,
upright or either way up, whatever is unheard. A larger reading can take longer. **The worst that was
measured is 7.3 s, or 9.3 s without AVX-512.** These are the longest times for ten thousand blocks of
1,024 bits, with 8 paths and either call, as a dropout grows at either end or scattered:

| Bytes in a reading | 2 | 8 | 16 | 24 | 32 | 48 | 64 | 88 | 112 |
|-|-:|-:|-:|-:|-:|-:|-:|-:|-:|
| Seconds | 0.15 | 0.3 | 0.5 | 0.7 | 1.1 | 3.0 | 5.2 | 7.3 | 4.5 |
| Seconds without AVX-512 | 0.2 | 0.5 | 0.7 | 1.2 | 2.1 | 3.9 | 6.7 | 9.3 | 5.1 |

### Writing a meter's encoder

A meter needs only the frozen list. Say that it has M entries. Let N be the smallest power of two
that's at least M, and let P be N - M. The meter encodes a full block of N bits, and doesn't send the
first P, which is known as puncturing. A byte's top bit comes first.

1. Work out the reading's CRC-16/IBM-3740: polynomial 1021, starting from ffff, top bit first, with
   no reflection and no final xor. For the text `123456789` it's 29b1.
2. The message is the reading, then the CRC's high byte, and then its low byte.
3. Start with N bits `x`, all 0. For each entry i of the list that isn't frozen, from the first to
   the last, put the message's next bit in `x[P + i]`.
4. For h = 1, 2, 4 and so on up to N / 2, and for each j below N where `j & h` is 0, set `x[j]` to
   `x[j] xor x[j + h]`. There's no bit reversal.
5. Send `x[P]` to `x[N - 1]`, in that order.

For example, take a list of 40 entries, of which 0 to 4, 8 to 14, 16 to 18 and 24 are frozen. That's
the design for 1 byte at 0 dB. N is 64 and P is 24. These are in hex:

    The reading          42
    The message          42 89 76
    x after step 3       00 00 00 02 00 05 09 76
    x after step 4       18 6f 2b 5c b2 c5 81 f6
    What's sent                   5c b2 c5 81 f6

If M is a power of two, P is 0 and the whole block is sent.

### What to expect from `stet add`

The first `stet add` on a machine takes about four minutes on four cores, while Stet checks the package.
It then reports about 115 "unproved guards that could panic and 1 loop that may not terminate". A guard
is a check made at run time, such as that an index is in range. These aren't faults, and you don't have
to change or grant anything.

They're reported because `stet add` doesn't run the package's proofs, which rule out those in encoding
and decoding. The others are in setting up, which is [only tested](#whats-only-tested). To check the
proofs yourself, run `stet prove deps`. That takes a few minutes, and so does your project's first
`stet prove`, since some of the decoder's guards rest on them.

### Working on the package

The claims are stated in terms of four short files, which are never compiled:

- src/definition.stet has the checksum and the encoding, and says when two readings sound the same.
- src/textbook.stet has the textbook decoder, which is given 0 for each bit that isn't sent.
- src/costs.stet has the min-sum rules, and says which of two blocks is likelier.
- src/two_ways.stet has the textbook decoder take a block both ways up.

These and the plain versions in src/plain.tests look like copies of the code on purpose. Keep them apart
from it and from each other, so that one slip can't change both sides of a check. To read the code
itself, start at src/decoder.stet. Its lemmas are in src/proofs/.

A first `stet prove` takes about ten minutes on four cores. To prove another size of list, have
demo/main.stet make a decoder of that size and call each method that you use. `stet test --scripts`
runs the tests and the programs in test/, and `sh slow/way_up.sh` checks the table for either way up.

The programs in test/ and bench/ share the code in harness/. Build a benchmark to run it, as in
`stet build bench/wrong.stet -o tmp/wrong && tmp/wrong`.

| Benchmark | What it measures |
|-|-|
| bench/wrong.stet | The three limits, and wrong readings |
| bench/way_up.stet | The cost of reading either way up |
| bench/lengths.stet | The losses at each length |
| bench/main.stet | The time for ten thousand readings |
| bench/traffic.stet | The times on a busy receiver |
| bench/dropouts.stet | The worst times |
