# polar

Polar codes for very short messages that arrive barely above the noise, such as the readings of a
water meter under an iron cover. This Stet package adds a checksum to a reading, polar-encodes it,
and decodes soft values by successive cancellation with a short list of paths. It also has the
simulated channel that chooses the frozen bits.

**A reading that comes back can still be wrong.** Before you trust one:

- [Measure your own code](#measuring-your-own-code), since some give far more wrong readings than others.
- Hold your receiver's phase for a whole block, or else drop that block.
- Give exactly 0 for each soft value once the signal has gone.
- Even then, a block that only just tells two readings apart can be misread.

[Three limits](#three-limits) says how often those last three give a wrong reading.

## Using it

Add it to your project with `stet add PATH/TO/THIS/FOLDER meters/polar`, and then:

```stet
import meters/polar { Channel, Decoder, Design, Lost }

fn main() {
  // Once, beforehand: choose the frozen bits, and make the decoder and the buffers.
  code = Design { block_bits: 256, reading_bytes: 8, snr: -3.0 }.code()
  var decoder = Decoder<8>(code)
  var block = [u8(0); 32], soft = [i8(0); 256], reading = [u8(0); 8]

  // The meter sends a reading, and one bit in six is misheard.
  code.encode("00421337", edit block)
  var channel = Channel(snr: -3.0, seed: 7)
  channel.send(block, edit soft)

  decoder.decode(soft, edit reading) catch Lost(_) {
    Console.print("lost")
    return
  }

  Console.print(reading.utf8_lossy())  // This prints 00421337.
}
```

| Call | What it does |
|-|-|
| `Design { block_bits, reading_bytes, snr }.code()` | Simulates 20,000 blocks, and freezes the positions that fail most. `trials` and `seed` are optional. |
| `code.frozen`, `Code(frozen)` | A Bool for each position, and the code that has them. Design a code once and keep this list, since a meter and its receiver need exactly the same one. Any list of an allowed length is a code, if its free positions make 3 or more whole bytes. |
| `code.encode(reading, edit block)` | Fills `code.block_bytes()` bytes with the bits to send, top bit first. |
| `Decoder<n>(code)` | Makes a decoder that keeps n paths, from 1 to 32. It takes about as long as the next of 4, 8, 16 and 32. |
| `decoder.decode(soft, edit reading)` | Fills `reading` from the likeliest path that passes the checksum. Fails with `Lost` if none does, if a bare carrier (all 0s or all 1s) is as likely, or if too little was heard to tell two readings apart. |
| `decoder.decode_either_way_up(soft, edit reading)` | Does the same for a block whose soft values may all have the wrong sign, and returns a `WayUp`, which is `:upright` or `:upside_down`. |
| `Channel(snr, seed)`, `channel.send(block, edit soft)` | Simulates BPSK in white Gaussian noise. |

- **A block** has any multiple of 8 bits from 32 to 1024. A design or a frozen list of another length
  fails with `CodeError`. A reading has at least one byte, and has to fit in the block with a 2-byte
  checksum (CRC-16/IBM-3740), which may fill it exactly.
- **You only see the bits that are sent.** For 200 bits, the frozen list has 200 entries, `encode`
  fills 25 bytes and `decode` takes 200 soft values. A buffer of another size fails with `WrongSize`.
- **A soft value** is an i8 for each bit: above 0 for a likely 0, below 0 for a likely 1, and 0 for
  no idea. Scale your demodulator's output so that it's typically about 32 in size, and clip it at
  127. The decoder uses min-sum in integers, so it needs no estimate of the noise.
- **`snr`** is Es/N0 in decibels: the energy of each sent bit over the noise's density.
- **A wrong reading can pass its checksum,** and some codes give far more than others. See
  [Wrong readings](#wrong-readings).
- **Give 0 for each bit that wasn't heard,** as in a dropout or a block that was cut short. If any two
  readings have blocks that differ only at those positions, the block is lost, whichever reading was
  sent. Only exactly 0 counts as unheard, so 1 and -1 are heard.
- **A code with no frozen positions protects a reading poorly.** That's one whose reading and
  checksum fill the block, such as 2 bytes in 32 bits. It's allowed, but one misheard bit can turn a
  bare carrier into a reading.
- **Finding where a block begins is your job.** A repeating pattern, such as a preamble, can pass
  for a reading far more often than noise does.

demo/main.stet has both ends of a link under several covers. bench/main.stet times the decoder at
one strength at a time, and bench/traffic.stet on a busy receiver's mix:

    stet build demo/main.stet -o tmp/demo && tmp/demo
    stet build bench/main.stet -o tmp/bench && tmp/bench
    stet build bench/traffic.stet -o tmp/traffic && tmp/traffic

### Three limits

In each of these, the same soft values could have come from another reading. The decoder can't know
that they didn't, so it may give that reading, with a good checksum. Reading either way up doesn't help.

1. **A block that turns over partway can be misread.** With the rest of its signs changed, it may be
   only a few bits from another reading's block. **It's your job to hold the phase for a whole block,
   or else to drop that block.**
2. **So can a block that fades to faint noise.** The decoder takes even a 1 or a -1 as heard, so noise
   chooses between readings that the rest of the block doesn't tell apart. **It's your job to give
   exactly 0 once the signal has gone.** If too little is left, the block is then lost.
3. **So can a block that only just tells two readings apart,** if noise hits the few bits that matter.
   One misheard bit can be enough. **This remains even if you do your job.**

Each row is 100,000 random readings, given to `decode` with 8 paths. Positions count from 0, and the
designs have the default trials and seed. These positions are among the worst that were found for
these codes, and another code has its own. The first two rows are the first limit, and the next two
the second. Then comes that fade with 0s in its place, and last the third limit.

| Code | Designed for | Heard at | Soft values | Lost | Wrong |
|-|-:|-:|-|-:|-:|
| 12 bytes in 152 bits | +2 dB | +5 dB | Signs changed from 89 on | 56.3% | 43.7% |
| 8 bytes in 256 bits | -3 dB | +3 dB | Signs changed from 110 on | 97.6% | 2.4% |
| 18 bytes in 256 bits | 0 dB | +6 dB | -4 to 4 from 197 on | 64.0% | 18.1% |
| 8 bytes in 256 bits | -3 dB | +3 dB | -4 to 4 from 129 on | 99.7% | 0.2% |
| 18 bytes in 256 bits | 0 dB | +6 dB | 0 from 197 on | 100.0% | 0.0% |
| 18 bytes in 256 bits | 0 dB | +3 dB | 0 from 199 on | 44.3% | 3.8% |

### Wrong readings

No rate of wrong readings holds for every code. Each row here is a million random readings, given to
`decode` with 8 paths, and holds only for its own code and signal. The designs have the default
trials and seed. More paths give more wrong readings.

| Code | Designed for | Heard at | Lost | Wrong | Lost for each wrong one |
|-|-:|-:|-:|-:|-:|
| 8 bytes in 256 bits | -3 dB | -3 dB | 675 | 0 | - |
| 8 bytes in 256 bits | -3 dB | -4 dB | 24,790 | 9 | 2,754 |
| 8 bytes in 256 bits | -3 dB | -6 dB | 621,770 | 112 | 5,552 |
| 8 bytes in 256 bits | -3 dB | only noise | 999,873 | 127 | 7,873 |
| 5 bytes in 144 bits | -3 dB | -3 dB | 52,469 | 112 | 468 |
| 4 bytes in 80 bits | 0 dB | +1 dB | 785 | 21 | 37 |
| 4 bytes in 80 bits | 0 dB | 0 dB | 15,723 | 143 | 110 |
| 4 bytes in 80 bits | 0 dB | -1 dB | 112,935 | 471 | 240 |

**Another code can be far worse, so you can't tell the wrong readings from the number that are lost.**
For each reading that it loses, the 80-bit code at +1 dB gives 150 times as many wrong ones as the
256-bit code at -6 dB. It's the worst of over a thousand designs that were tried, but that's no limit,
least of all for a frozen list that you make by hand.

The reason is that a design looks only at which positions fail, and not at how far apart the readings'
blocks are. The checksum turns away nearly every wrong path, but it can't choose between two real
readings, and in some codes their blocks are very close. In the 80-bit code, those of `00 42 13 37` and
`02 62 51 37` differ in only 8 bits, so mishearing 5 of them gives the other reading. Every reading has
such a neighbor, and most of that code's wrong readings are one. A stronger signal cuts the losses
faster than it cuts those, so the last column gets worse as the signal gets better.

bench/wrong.stet prints this table, and the one for the three limits:

    stet build bench/wrong.stet -o tmp/wrong && tmp/wrong

### Measuring your own code

Do this before you put a code in meters, since it can't be changed afterward. Add the package to a
project as above, and save this as measure/main.stet:

```stet
import meters/polar { Channel, Decoder, Design, Lost }
import random

fn main() {
  // Put your own design here, and then the signal that it's heard at, and your number of paths.
  code = Design { block_bits: 80, reading_bytes: 4, snr: 0.0 }.code()
  var channel = Channel(snr: 0.0, seed: 3), decoder = Decoder<8>(code)

  var block = List.filled(code.block_bytes(), u8(0)), soft = List.filled(code.block_bits, i8(0))
  var reading = List.filled(code.reading_bytes, u8(0)), rng = random.new(2), lost = 0, wrong = 0
  for _ in 0..1_000_000 {
    sent = rng.bytes(code.reading_bytes)
    code.encode(sent, edit block)
    channel.send(block, edit soft)
    decoder.decode(soft, edit reading) catch Lost(_) {
      lost += 1
      continue
    }

    if reading != sent { wrong += 1 }
  }

  Console.print("{lost} lost, {wrong} wrong")  // This prints 15723 lost, 143 wrong.
}
```

Build it, since `stet run` doesn't optimize. It then takes a few seconds:

    stet build measure/main.stet -o tmp/measure && tmp/measure

With the code and signal of any row of the last table, it prints that row's counts. For only noise, the
signal is `-F64.infinity()`. For a frozen list that you've stored, import `Code` and use `Code(frozen)`.
Try signals either side of the one that you expect, and send more readings if only a few are wrong,
since a small count is mostly chance. If too many are wrong, try another length or design.

### Reading a block either way up

A BPSK receiver can lock on half a turn out of phase, and then every soft value has the wrong sign.
`decode` loses such a block. If you don't know your phase, ask the same decoder for either way up:

```stet
way_up = decoder.decode_either_way_up(soft, edit reading) catch Lost(_) {
  Console.print("lost")
  return
}

if way_up is :upside_down { Console.print("the phase is half a turn out") }
```

It works with every code and list, and meters send the same as ever. The block is decoded both ways,
and you get the likelier reading, or in a tie the smaller one. It fails just as `decode` does.

- **A block has to be upside down as a whole.** One that turns over partway through can give a wrong
  reading, so [drop it](#three-limits).
- **-128 counts as -127,** since it has no opposite.
- **A long dropout is lost a little sooner.** The block is also lost if one reading, upside down,
  would sound just as another does upright at every position that was heard.

This is what it costs, over a million 8-byte readings for each row. In each pair, the first number is
for `decode` with every block upright. The second is for `decode_either_way_up` on the same blocks,
with every second one upside down. The 256-bit code is designed for -3 dB, and the 200-bit one for -2 dB.

| Bits | Paths | Es/N0 | Time for a block | Lost | Wrong |
|-:|-:|-:|-:|-:|-:|
| 256 | 8 | +3 dB | 0.3 → 2.7 µs | 0 → 0 | 0 → 0 |
| 256 | 8 | -2 dB | 0.5 → 2.9 µs | 8 → 8 | 0 → 0 |
| 256 | 8 | -3 dB | 0.9 → 3.2 µs | 675 → 675 | 0 → 0 |
| 256 | 8 | -4 dB | 1.2 → 3.2 µs | 24,790 → 24,787 | 9 → 12 |
| 256 | 8 | -6 dB | 1.3 → 2.8 µs | 621,770 → 621,739 | 112 → 143 |
| 256 | 8 | only noise | 1.2 → 2.5 µs | 999,873 → 999,757 | 127 → 243 |
| 256 | 1 | -3 dB | 0.7 → 2.5 µs | 54,390 → 54,390 | 0 → 0 |
| 256 | 32 | -3 dB | 1.9 → 6.8 µs | 80 → 80 | 0 → 0 |
| 200 | 8 | -2 dB | 1.1 → 3.3 µs | 3,850 → 3,850 | 0 → 0 |

- **Time:** twice as long for noise, and three or four times at the signal that a code is designed
  for. A clear block takes about nine times as long with 8 paths, since the wrong way up always needs
  the list. So go back to `decode` once you've corrected your phase. These times are for a quiet machine,
  and blocks with no dropout. `decode` can often give a reading without checking the unheard bits, and
  this call can't. So with a dropout the gap can be far wider, up to
  [the worst times](#how-fast-it-is).
- **Readings lost:** no more than if you knew the phase, apart from those dropouts.
- **Wrong readings:** with the 256-bit code and 8 paths, about twice as many from only noise, and
  about a third more at -4 and -6 dB. Another code may differ. An answer with the wrong way up counts
  as wrong.

To measure another code, change bench/way_up.stet:

    stet build bench/way_up.stet -o tmp/way_up && tmp/way_up

### Choosing a length

Use all the room that your frame has, unless a shorter block already loses few enough. This is the
percentage of 8-byte readings that don't come back, out of 100,000, with 8 paths. Each code was
designed for the signal (Es/N0) that it's heard at, and 0 means less than 0.005%.

| Bits | Bytes | 0 dB | -1 dB | -2 dB | -3 dB | -4 dB | -5 dB | -6 dB | -7 dB |
|-:|-:|-:|-:|-:|-:|-:|-:|-:|-:|
| 128 | 16 | 3.0 | 23 | 63 | 91 | 99 | 100 | 100 | 100 |
| 136 | 17 | 1.5 | 15 | 49 | 84 | 97 | 100 | 100 | 100 |
| 160 | 20 | 0.02 | 1.2 | 13 | 48 | 83 | 97 | 100 | 100 |
| 200 | 25 | 0 | 0.01 | 0.4 | 7.5 | 37 | 76 | 95 | 99 |
| 224 | 28 | 0 | 0 | 0.02 | 1.4 | 15 | 53 | 85 | 97 |
| 256 | 32 | 0 | 0 | 0 | 0.06 | 2.7 | 22 | 63 | 91 |
| 288 | 36 | 0 | 0 | 0 | 0 | 0.5 | 8.5 | 39 | 77 |
| 320 | 40 | 0 | 0 | 0 | 0 | 0.07 | 2.1 | 20 | 59 |
| 384 | 48 | 0 | 0 | 0 | 0 | 0 | 0.07 | 2.9 | 23 |
| 448 | 56 | 0 | 0 | 0 | 0 | 0 | 0 | 0.2 | 6.3 |
| 512 | 64 | 0 | 0 | 0 | 0 | 0 | 0 | 0.01 | 0.9 |

Sending a quarter more bits gains a little over 1 dB. Design a code for the length that you send,
since one that's designed for a longer block and cut by hand can lose most of its readings. To measure
another size of reading, change bench/lengths.stet:

    stet build bench/lengths.stet -o tmp/lengths && tmp/lengths

### Writing a meter's encoder

A meter needs only the frozen list. Say that it has M entries. Let N be the smallest power of two
that's at least M, and let P be N - M. The meter encodes a full block of N bits, and doesn't send the
first P, which is known as puncturing. Positions count from 0, and a byte's top bit comes first.

1. Work out the reading's CRC-16/IBM-3740: polynomial 1021, starting from ffff, top bit first, with
   no reflection and no final xor. For the text `123456789` it's 29b1.
2. The message is the reading, then the CRC's high byte, and then its low byte.
3. Start with N bits `x`, all 0. For each entry i of the list that isn't frozen, from the first to
   the last, put the message's next bit in `x[P + i]`.
4. For h = 1, 2, 4 and so on up to N / 2, and for each j below N where `j & h` is 0, set `x[j]` to
   `x[j] xor x[j + h]`. There's no bit reversal.
5. Send `x[P]` to `x[N - 1]`, in that order.

For example, take a list of 40 entries, of which 0 to 4, 8 to 14, 16 to 18 and 24 are frozen. That's
the design for 1 byte at 0 dB. N is 64 and P is 24. These are in hex:

    The reading          42
    The message          42 89 76
    x after step 3       00 00 00 02 00 05 09 76
    x after step 4       18 6f 2b 5c b2 c5 81 f6
    What's sent                   5c b2 c5 81 f6

If M is a power of two, P is 0 and the whole block is sent, as it always was. The receiver decodes the
full block, with its first P positions frozen and a soft value of 0 for each bit that wasn't sent.

### What to expect from `stet add`

The first `stet add` takes about four minutes on four cores, while Stet checks the package. It hasn't
hung. The work is cached, so it's quick the next time on that machine.

It then reports about 115 "unproved guards that could panic and 1 loop that may not terminate". A
guard is a check made at run time, such as that an index is in range. The report counts those that Stet
couldn't rule out by itself, since `stet add` doesn't run the package's proofs. They aren't faults that
it found, and you don't have to change or grant anything.

- `encode`, `decode` and `decode_either_way_up` are proved to finish and never to panic, so nothing
  that you receive can trip a guard or keep a loop going. [What's proved](#whats-proved) says for
  which sizes of list.
- The other guards are in setting up: running a design, and making a code or a decoder. That's tested,
  but isn't proved to finish or not to panic. If one of those guards failed, it would panic there,
  and not carry on with a wrong value.

To check the package's proofs yourself, run `stet prove deps`, which takes a few minutes more.

## How fast it is

These times are for one core of a recent Xeon that was busy with other work. They're about half as
long when it's quiet. First, 10,000 readings of 8 bytes in 256-bit blocks:

| Paths | Es/N0 | Lost | Time to decode |
|-:|-:|-:|-:|
| 8 | -2 dB | 0 | 8 ms |
| 8 | -3 dB | 10 | 15 ms |
| 8 | -4 dB | 306 | 21 ms |
| 1 | -3 dB | 544 | 14 ms |
| 32 | -3 dB | 1 | 30 ms |

In the receiver's mix, seven blocks in ten are heard at -3 to +3 dB, two at -6 to -3 dB, and one is
only noise. These are for each block:

| Bits | Bytes | Paths | To encode | To decode | To decode without AVX-512 |
|-:|-:|-:|-:|-:|-:|
| 128 | 4 | 4 | 40 ns | 0.8 µs | 0.8 µs |
| 256 | 8 | 8 | 55 ns | 1.2 µs | 1.3 µs |
| 512 | 16 | 16 | 90 ns | 2.5 µs | 4.6 µs |

A decoder for 256 bits and 8 paths holds about 83 KB with 8-byte readings, of which 72 KB is only
used for unheard bits.

- **Any length takes about as long as the power of two above it,** on signals where both lose as
  many. So 264 bits take nearly as long as 512.
- **A clear block skips the list.** The decoder first follows the likeliest path alone, and stops if
  it can tell that the list would have put that path first (src/greedy.stet). So a weak block takes
  about four times as long as a clear one. So does a block whose soft values add up to 32,767 or
  more in size, which only long, loud blocks do. The answer is the same either way.
- **The paths run side by side in vector lanes.** A fork copies no buffer: a path reads its
  ancestor's until it next writes (src/paths.stet). A sorting network picks the survivors
  (src/ranking.stet).
- **Unheard bits take time to check.** When the list finds a reading, Gaussian elimination tells
  whether they hide a difference between two readings (src/twins.stet). Its time goes with the square
  of their number, or of the reading's bits if those are fewer. Bits that aren't sent don't count.

With 8 paths and a reading of up to 16 bytes, ten thousand blocks of any length take under a second,
upright or either way up, whatever is unheard. A larger reading can take longer. **The worst that was
measured is 7.3 s,** for 88 bytes, or 9.3 s without AVX-512. These are the longest times for ten
thousand blocks of 1,024 bits, with 8 paths and either call. The dropouts grow by 8 values at a time,
at either end or scattered:

| Bytes in a reading | 2 | 8 | 16 | 24 | 32 | 48 | 64 | 88 | 112 |
|-|-:|-:|-:|-:|-:|-:|-:|-:|-:|
| Seconds | 0.15 | 0.3 | 0.5 | 0.7 | 1.1 | 3.0 | 5.2 | 7.3 | 4.5 |
| Seconds without AVX-512 | 0.2 | 0.5 | 0.7 | 1.2 | 2.1 | 3.9 | 6.7 | 9.3 | 5.1 |

    stet build bench/dropouts.stet -o tmp/dropouts && tmp/dropouts

## What's proved

The decoder is proved against a *textbook decoder*: a plain list decoder that copies every path at
each fork and counts in unlimited integers. Its *survivors* are the paths on its list at the end of a
block. These rules hold at every length, for every code and every block, with lists of 1, 3, 4, 8, 16
and 32 paths:

- **`decode` never guesses between two readings that sound the same.** It fails with `Lost` if any two
  readings have blocks that differ only where the soft value is 0.
- **Otherwise it gives the textbook decoder's answer.** That's the reading of the likeliest survivor
  that passes its checksum, and in a tie the smaller one. Such a block is lost exactly when no survivor
  both passes and is likelier than a bare carrier. So nothing that makes `decode` fast, such as
  sharing buffers, ever changes an answer, and nor do the blocks that came before.
- **Silence and a clean carrier are never taken for a reading.** A block is lost unless it has soft
  values of both signs.
- **Without noise, every reading comes back as it was sent.** It's enough that each soft value has
  the sign of the bit that `encode` wrote, however weak it is.
- **`encode` writes the polar transform** of the reading and its CRC, with each bit at its own free
  position inside the block, and 0 at the frozen ones. If the length isn't a power of two, it leaves
  off the first bits, as in [Writing a meter's encoder](#writing-a-meters-encoder).
- A frozen list makes a code exactly when its length is allowed and its free positions make 3 or more
  whole bytes. That list and the reading alone decide the block.
- `encode` and `decode` always finish and never panic, whatever is heard. They fail with `WrongSize`
  exactly when a buffer has the wrong size, and leave your buffer as it was when they fail.
- Encoding, decoding and the simulated channel allocate nothing for a block, in a native build.
- A design gives a code of the sizes that you asked for, exactly when the length is allowed and the
  reading fits. It freezes the positions that failed most in its simulation. The simulation itself is
  only tested.

And for `decode_either_way_up`:

- **Without noise, every reading comes back as it was sent, either way up,** and you're told truly
  which way that was.
- **Changing the sign of every soft value changes only which way up you're told it was,** and never
  the reading or whether it's lost. That's for values from -127 to 127.
- **It never guesses between two readings that sound the same,** whichever way up each of them is.
- **Otherwise it gives the likelier of the textbook decoder's answers** for the two ways up, and in a
  tie the smaller reading. Such a block is lost exactly when that decoder loses it both ways. Here
  -128 counts as -127.
- What's said above of `decode` about silence, a clean carrier, finishing, panics, wrong sizes and
  your buffer holds for it too, and it allocates nothing.

Where the proofs stop:

- With noise, the reading that you get isn't proved to be the one that was sent. A wrong one can pass
  its checksum, and how often that happens is [only measured](#wrong-readings).
- To prove another size of list, have demo/main.stet make a decoder of that size and call each method
  that you use, and run `stet prove`. The demo only calls `decode`, so changing its size alone proves
  nothing more about `decode_either_way_up`.
- Only encoding and decoding are proved to finish. Running a design and making a decoder aren't
  proved not to panic: their indexes and sums are checked as they run.
- The rules are stated in terms of four short files, which are never compiled, and which you have to
  take as right:
  - src/definition.stet has the checksum and the encoding, and says when two readings sound the same.
  - src/textbook.stet has the textbook decoder. It's given 0 for each bit that isn't sent.
  - src/costs.stet has the min-sum rules, and says which of two blocks is likelier.
  - src/two_ways.stet has the textbook decoder take a block both ways up.

The lemmas are in src/proofs/. A first `stet prove` takes about eight minutes on four cores. In a
project that uses the package, it takes a few minutes, since some of the decoder's guards rest on them.

## What's only tested

- The definitions are the usual ones: the checksum agrees with a long division, the encoder with the
  polar matrix, and `decode` with a second plain decoder (src/plain.tests). That comparison covers
  powers of two and drawn lengths between them, each route to an answer, ties, dropouts and extreme
  values. The encoder is compared at all 125 lengths, and `decode_either_way_up` at up to 256 bits.
- The shortcuts are taken when they should be. One that always gave up would meet its claims.
- No sum in the decoder wraps at all, even where that couldn't change the answer. They aren't
  checked as it runs, but test/no_wrap.sh runs all of the package's tests with checks on them.
- The channel mishears as often as theory says, a design counts the same failures as a plain simulation
  of the bits that are sent, and a seed decides the code.
- Noise, a noisy carrier and a block that's too weak seldom give a wrong reading. That's tested on
  just a few codes, and doesn't hold equally for all.
- The blocks of the three limits give the readings that they always have (src/misread.tests).
- The three tables here that count wrong readings have the counts that their benchmarks measure, and
  the two whole programs print what they say (test/readme.sh and slow/way_up.sh).
- Speed and losses at full size (test/ten_thousand.stet).
- Speed, losses and wrong readings either way up, on a few codes (test/programs/way_up.stet).
- That ten thousand blocks take under a second whatever is unheard, on drawn dropouts for one code of
  each length, with readings of up to 16 bytes (test/programs/dropouts.stet).
- The six powers of two keep their designs, blocks and answers, for one code of each (test/in_service.stet).
- The losses at other lengths, that extra bits don't lose more readings than the power of two below,
  and that a block takes at most twice as long as the one above. Those are measured on some codes
  (test/programs/lengths.stet), and none is proved.
