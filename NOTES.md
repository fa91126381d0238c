# Notes

## Open questions
- SPEC.md doesn't say what's in a reading. It's taken to be any bytes, of a size that's fixed for
  each code.
- "A couple of hundred bits" is taken to mean 256. A length such as 200 would need puncturing or
  shortening, which SPEC.md doesn't ask for.

## Rules that must always hold
1. Without noise, every reading comes back as it was sent.
2. Sharing buffers never changes an answer. The decoder says exactly what one that copies
   everything at each fork would say, even when paths tie.
3. I'm only given a reading that passed its checksum. If no surviving path passes, I'm told that the
   reading was lost.
4. What I get for a block doesn't depend on the blocks before it.
5. Encoding and decoding a block allocate nothing, and ten thousand readings take seconds at most.
6. The positions that fail most in the simulation are the ones that are frozen, and the same seed
   always gives the same code.
7. Silence is never taken for a reading, and a bare carrier no more often than any other noise,
   unless noise has made it more like that reading than like a carrier.
8. I'm never given a reading when another reading would have sent the very same bits at every
   position that was heard. A position is unheard only if its soft value is exactly 0, and unheard
   positions that hide no such pair never change the list's answer.

## Other rules
- When paths are equally likely, the one whose message is smaller, read from its first bit, stays on
  the list and is tried first.
- When positions fail equally often in a design, the one that the decoder was less sure of is frozen
  first, and then the earlier one.
- A message is the reading and then its checksum, high byte and top bit first. It fills the free
  positions in order, frozen bits are 0, and the transform has no bit reversal.
