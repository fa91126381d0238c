# Reviews

## 2027-01-06: independent review

Tried, through a project that imports the package:
- `decode` against a separate copy-everything decoder in C, for every list from 1 to 32 paths and
  every length of block. None of 36,864 blocks differed.
- 390 designed codes on carriers, a repeating pattern, weak and inverted blocks, and blocks with
  either end missing.
- Designs at the extremes of `snr`, `seed` and `reading_bytes`. None panicked.
- README.md's way to prove another size of list. It works for 2, 5 and 31 paths.

Found:
- **A bare carrier passed for a reading** with some codes, in up to 86% of noisy blocks. It's fixed.
- **README.md understated how often a wrong reading passes.** Its one in 8,000 holds for pure noise,
  and a weak block is up to four times worse. It now says so.

For the owner to decide:
1. **A block that's cut short and padded with zeros can give a wrong reading.** With 18 bytes in 256
   bits (designed at 0 dB), and only the first 197 heard, that's 16% of the blocks. With 6 bytes
   (-5 dB) and the first 127, it's 2.6%. The wrong reading sends exactly the bits that were heard,
   and passes its checksum. The 8-byte code in README.md had no such peak. The decoder could report
   `Lost` when a long run of values is 0, but would then lose some blocks that it reads today.
2. **In a code with no frozen positions, a noisy carrier still passes** in up to 2% of the blocks
   tried. The reading ff ff 00 … is one bit away from a carrier. Curing that means refusing such
   codes, or changing what meters send.
3. **A repeating 0101 pattern passes often with some codes,** such as 1.6% of the blocks with 29 bytes
   in 256 bits and 8 paths, and 9% with 32. If a preamble can reach the decoder, it could be ruled
   out as a carrier is.

The owner has since decided all three. A block is lost if two readings differ only where nothing was
heard, codes with no frozen positions stay allowed, and finding where a block begins is the caller's job.
