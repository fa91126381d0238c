# Notes

## Open questions
- SPEC.md doesn't say what's in a reading. It's taken to be any bytes, of a size that's fixed for
  each code.
- "A couple of hundred bits" is taken to mean 256. A length such as 200 would need puncturing or
  shortening, which SPEC.md doesn't ask for.
- Should a code with no frozen positions be refused? In one, the reading ff ff 00 … is a single bit
  away from a bare carrier, so one misheard bit gives that reading. Such codes are allowed.
- Should a block that was cut short be lost? It's decoded from what was heard, though another reading
  may have sent those same bits. REVIEWS.md has the rates, and the alternatives.
- Can a preamble, or another repeating pattern, reach the decoder? It's assumed not to, so only
  silence and a bare carrier are ruled out.

## Rules that must always hold
1. Without noise, every reading comes back as it was sent.
2. Sharing buffers never changes an answer. The decoder says exactly what one that copies
   everything at each fork would say, even when paths tie.
3. I'm only given a reading that passed its checksum. If no surviving path passes, I'm told that the
   reading was lost.
4. What I get for a block doesn't depend on the blocks before it.
5. Encoding and decoding a block allocate nothing, and ten thousand readings take seconds at most.
6. The positions that fail most in the simulation are the ones that are frozen, and the same seed
   always gives the same code.
7. Silence is never taken for a reading, and a bare carrier no more often than any other noise,
   unless noise has made it more like that reading than like a carrier.

## Other rules
- When paths are equally likely, the one whose message is smaller, read from its first bit, stays on
  the list and is tried first.
- When positions fail equally often in a design, the one that the decoder was less sure of is frozen
  first, and then the earlier one.
- A message is the reading and then its checksum, high byte and top bit first. It fills the free
  positions in order, frozen bits are 0, and the transform has no bit reversal.
