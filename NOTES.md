# Notes

## Open questions
None.

## Rules that must always hold
These hold at every length, and are judged on the bits that are sent.

1. Without noise, every reading of every code comes back as it was sent. If I ask for either way up,
   it comes back either way up, and I'm told truly which way that was.
2. Unless rule 3 or 4 loses the block, the decoder says exactly what one that copies everything at
   each fork would say, even when paths tie. Neither sharing buffers nor the blocks that came before
   ever change an answer.
3. I'm only given a reading that passed its checksum, and if no surviving path passes, I'm told that
   the reading was lost. Silence is never taken for a reading, and a bare carrier no more often than
   any other noise, unless noise has made it more like that reading than like a carrier.
4. I'm never given a reading when another reading would have sent the very same bits at every
   position that was heard. A position is unheard only if its soft value is exactly 0. If I ask for
   either way up, a pair also counts when one reading, upside down, would sound just like the other
   does upright.
5. If I ask for either way up, changing the sign of every soft value only changes which way up I'm
   told it was, and never the reading or whether it's lost. That's for values from -127 to 127.
6. Encoding and decoding a block allocate nothing, and ten thousand readings take seconds at most.
   With 8 paths and a reading of up to 16 bytes they take under a second, upright or either way up,
   whatever is unheard.
7. The positions that fail most in a simulation of the block as it's really sent are the ones that
   are frozen, and the same seed always gives the same code.
8. A frozen list that I stored always rebuilds the very same code, and the way that meters already in
   the ground are read never changes.
9. README.md warns me of wrong readings before I trust one. Each rate that it gives names the code
   and signal that it holds for, and I can reproduce it. It says that it's my job to hold the phase
   for a whole block or else drop that block, and to give exactly 0 once the signal has gone, since
   the decoder doesn't guess whether I did. It also says that a block which only just tells two
   readings apart can still be misread.

## Other rules
- When paths are equally likely at a fork, the one whose message is smaller, read from its first bit,
  stays on the list.
- When positions fail equally often in a design, the one that the decoder was less sure of is frozen
  first, and then the earlier one.
