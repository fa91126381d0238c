# Reviews

## 2027-01-06: independent review

Tried, through a project that imports the package:
- `decode` against a separate copy-everything decoder in C, for every list from 1 to 32 paths and
  every length of block. None of 36,864 blocks differed.
- 390 designed codes on carriers, a repeating pattern, weak and inverted blocks, and blocks with
  either end missing.
- Designs at the extremes of `snr`, `seed` and `reading_bytes`. None panicked.
- README.md's way to prove another size of list. It works for 2, 5 and 31 paths.

Found:
- **A bare carrier passed for a reading** with some codes, in up to 86% of noisy blocks. It's fixed.
- **README.md understated how often a wrong reading passes.** Its one in 8,000 holds for pure noise,
  and a weak block is up to four times worse. It now says so.

For the owner to decide:
1. **A block that's cut short and padded with zeros can give a wrong reading.** With 18 bytes in 256
   bits (designed at 0 dB), and only the first 197 heard, that's 16% of the blocks. With 6 bytes
   (-5 dB) and the first 127, it's 2.6%. The wrong reading sends exactly the bits that were heard,
   and passes its checksum. The 8-byte code in README.md had no such peak. The decoder could report
   `Lost` when a long run of values is 0, but would then lose some blocks that it reads today.
2. **In a code with no frozen positions, a noisy carrier still passes** in up to 2% of the blocks
   tried. The reading ff ff 00 … is one bit away from a carrier. Curing that means refusing such
   codes, or changing what meters send.
3. **A repeating 0101 pattern passes often with some codes,** such as 1.6% of the blocks with 29 bytes
   in 256 bits and 8 paths, and 9% with 32. If a preamble can reach the decoder, it could be ruled
   out as a carrier is.

The owner has since decided all three. A block is lost if two readings differ only where nothing was
heard, codes with no frozen positions stay allowed, and finding where a block begins is the caller's job.

## 2027-01-07: review of either way up, and of punctured blocks

**No bug found.** Tried, with lists of 8 paths unless it says otherwise:
- `encode`, `decode` and `decode_either_way_up` against a separate encoder and copy-everything decoder
  in C, at all 125 lengths, with designed and arbitrary frozen lists and nine sizes of list. The
  blocks had ties, dropouts, -128, and two readings at once, and each was also given with every sign
  changed. None of 121,920 differed, and a lost block never touched the buffer.
- Clean and noisy upside-down blocks, given to `decode`, for 6,509 designs with 8 and 32 paths. No
  design made a habit of reading them.
- Losses and wrong readings either way up, for 21 designs with 1, 8 and 32 paths. No more were lost
  than with `decode`, and noise gave about twice as many wrong ones.
- Noisy carriers, and a turn at every bit of the block, for 397 designs.
- Blocks 8 to 64 bits longer than a power of two, for 34 sizes at four signals. None lost more than
  the shorter block, beyond chance. Nor did any of 23 punctured codes take twice as long as the power
  of two above.
- Designs at the extremes, and README.md's examples, through `stet add`.

For the owner to decide. README.md names each of these gaps, but not its size:
1. **A block that turns over partway can give a wrong reading, far more often than noise does.** The
   ticket says that it needn't be read, and README.md that it's "usually lost". Take 8 bytes in 256
   bits, designed at -3 dB and heard at +3 dB, and change the signs from value 110 on, counting from
   0. Then 2.4% of the readings come back wrong. With 12 bytes in 152 bits, designed at 2 dB, heard at
   5 dB and turned from value 89 on, it's 43%. `decode` does the same. Those are among the worst
   places: with the 256-bit code at 0 dB, a turn at a random place gives one wrong reading in 700.
   Does your receiver slip its phase within a block?
2. **A block that only just tells two readings apart is still misread.** With 18 bytes in 256 bits,
   designed at 0 dB and heard at 3 dB, and 0 for all but the first 199 values, about 4% come back
   wrong, from either call. The 8-byte code in README.md had no such peak.
3. **Unheard bits can cost far more time either way up.** With 2 bytes in 1,024 bits, designed at
   -9 dB and heard at 10 dB, 600 scattered zeros take `decode` 0.6 µs, and `decode_either_way_up`
   420 µs. With the last 800 values unheard they take 0.8 and 1.6 ms, which is 16 s for ten thousand.

In a code with no frozen positions, a noisy carrier of 1s now passes either way up as often as one of
0s does, in up to 2% of the blocks. The owner has already allowed those codes.

## 2027-01-07: review of wrong readings across codes, and of other builds

**One bug found,** in a rate that README.md gives. Tried, with lists of 8 paths unless it says otherwise:
- Wrong readings for 1,137 designs of 32 to 1,024 bits, and for 1,437 of up to 256 bits with more
  blocks each. For four codes, also 60 seeds, and designs for far too weak or too strong a signal.
- Every length against the power of two below it, in 3,472 comparisons. The last review stopped at 64
  extra bits. None lost more.
- Four codes on what a real receiver hears: hard decisions, a wrong gain, an offset, impulses, fading,
  a tone, two meters at once, a slipped bit, and meters with other codes. Apart from the fade below,
  none gave more than about one wrong reading in 700 blocks, and most gave far fewer.
- Builds with and without AVX-512, `--dev`, `--min` and Wasm, at all 125 lengths, with 2, 8, 13 and 32
  paths and both calls. Their designs, blocks and answers were the same. So were JavaScript's, which
  is much slower, for the first ten lengths.
- A release of a project that adds the package, copies of one decoder in four tasks, and README.md's
  way to prove another size of list, for 13 paths and both calls. All worked.

Found:
1. **One code gives wrong readings 18 times as often as README.md allows, at the signal that it's
   designed for, and some others are several times over.**
   - The input: `Design { block_bits: 80, reading_bytes: 4, snr: 0.0 }` and a `Decoder<8>`. Encode a
     million readings from `random.new(2).bytes(4)`, using one generator, send them through one
     `Channel(0.0, 3)`, and `decode` them.
   - The right answer: 3 to 8 wrong readings. README.md says to expect "one for every 2,000 to 6,000
     blocks that are too weak to decode", and makes no exception for a code like this one. A user
     would judge from the lost readings how many wrong ones reach a bill.
   - What it did: 15,723 were lost and **143 came back wrong,** which is one for every 110.
   - Heard at +1 dB it's one for every 37 (785 lost, 21 wrong), which is over 50 times the rate, and at
     -1 dB one for every 240. With 5 bytes in 144 bits, designed for and heard at -3 dB, it's one for
     every 470 (52,469 lost, 112 wrong).
   - The 80-bit code was the worst that I found. Among the 1,437 designs the median was one in 5,000,
     and README.md's 256-bit code is within its range.

For the owner to decide. README.md says that 1 and -1 count as heard, but not what that can cost:
1. **A block that fades to faint noise, and not to exactly 0, is still misread.** Take 18 bytes in 256
   bits, designed at 0 dB and heard at 6 dB. Keep the first 197 values, and draw the rest from -4 to 4.
   Then 18% come back wrong, from either call, where with 0s every block is lost. With README.md's
   8-byte code, heard at 3 dB for its first 129 values, it's 0.2%. Does your receiver notice that a
   signal has gone, and give 0s from there on?

The owner has since decided what these last two reviews left open. Codes and answers stay as they are.
Holding the phase and giving 0s are the caller's job, and README.md gives each limit and rate with its
code and signal. Long dropouts are now quick for readings of up to 16 bytes.
