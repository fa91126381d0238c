# Notes

## Open questions
None.

## Rules that must always hold
1. Without noise, every reading comes back as it was sent, from only the bits that were sent. That
   holds at every length, and for every code. If I ask for either way up, it comes back either way
   up, and I'm told truly which way that was.
2. Sharing buffers never changes an answer. The decoder says exactly what one that copies
   everything at each fork would say, even when paths tie.
3. I'm only given a reading that passed its checksum. If no surviving path passes, I'm told that the
   reading was lost.
4. What I get for a block doesn't depend on the blocks before it.
5. Encoding and decoding a block allocate nothing, and ten thousand readings take seconds at most.
   With 8 paths and a reading of up to 16 bytes they take under a second, at any length, upright or
   either way up, whatever is unheard.
6. The positions that fail most in a simulation of the block as it's really sent are the ones that
   are frozen, and the same seed always gives the same code.
7. Silence is never taken for a reading, and a bare carrier no more often than any other noise,
   unless noise has made it more like that reading than like a carrier.
8. I'm never given a reading when another reading would have sent the very same bits at every
   position that was heard. A position is unheard only if its soft value is exactly 0, and unheard
   positions that hide no such pair never change the list's answer. If I ask for either way up, a
   pair also counts when one reading, upside down, would sound just like the other does upright.
9. A frozen list that I stored rebuilds the very same code, and meters already in the ground are read
   exactly as before.
10. If I ask for either way up, changing the sign of every soft value never changes the reading that
    I get, or whether it's lost. It only changes which way up I'm told it was. That's for values from
    -127 to 127.
11. Each rate that README.md gives for wrong readings names the code and signal that it holds for,
    and I can reproduce it.
12. It's my job to hold the phase for a whole block or else drop that block, and to give exactly 0
    once the signal has gone. The decoder doesn't guess whether I did. README.md tells me so before I
    trust a reading, and that a block which only just tells two readings apart can still be misread.

## Other rules
- A reading is any bytes, of a size that's fixed for each code.
- Rules 7 and 8 are judged on the bits that are sent.
- Designed for the same reading and signal, a block loses no more readings, beyond chance, than one
  of the power of two below it.
- A block takes at most about twice as long to decode as one of the power of two above it, with the
  same reading and list, on signals where both lose as many.
- When paths are equally likely, the one whose message is smaller, read from its first bit, stays on
  the list and is tried first.
- Read either way up, a block gives the likeliest reading that the list finds with either sign. In a
  tie that's the smaller reading, whichever way up it is.
- Read either way up, a soft value of -128 counts as -127, so that neither way up is favored.
- When positions fail equally often in a design, the one that the decoder was less sure of is frozen
  first, and then the earlier one.
