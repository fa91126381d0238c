// A successive-cancellation list decoder, which lets the checksum pick among the surviving paths.

import cpu/simd512
import ./checksum { checksum, checksum_bits }
import ./code { BlockBits, Code, WrongSize, check_size, reads_free_positions }
import ./costs { as_beliefs }
import ./definition { bits_of, free_positions, message_for, message_in, passes, passes_as_bytes }
import ./greedy { Greedy }
import ./parity { Parities }
import ./paths { Paths, PathsFor }
import ./ranking { max_paths }
import ./words {
  Wiring, Words, bits_in, bits_in_part, is_padded, max_words, transform, word_bits, write_bytes,
}

// No surviving path passed its checksum.
pub data Lost {}

pub Lost is Shown {
  fn text(self) -> Text { "the reading was lost in the noise" }
}

// Decodes blocks of one code, keeping the likeliest n paths. All of its memory is allocated when
// it's made.
pub type Decoder<n> {
  block_bits: BlockBits,
  greedy: Greedy,
  paths: PathsFor<n>,
  parities: Parities,
  // The encoding of the path that's being tried, and its message.
  block: Words,
  message: List<u8>,
  to_message: Wiring,
  frozen: ProofOnly<List<Bool>>,
}
  claim @frozen.size == @block_bits and free_positions(@frozen).size == 8 * @message.size
  claim reads_free_positions(@to_message, @frozen)
  claim word_bits * @paths.words.size == @block_bits
  claim @greedy.words() == @paths.words.size and @parities.frozen == @frozen
  claim is_padded(@block, @paths.words.size)
  claim 3 <= @message.size <= @block_bits / 8
  claim every method {
    @frozen == old @frozen and @block_bits == old @block_bits and @message.size == old @message.size
  }

pub fn Decoder.new<n>(code: Code) -> Decoder<n> {
  require 1 <= n <= max_paths
  claim result.frozen == code.frozen
  claim result.block_bits == code.block_bits and result.message.size == code.reading_bytes + 2

  Decoder {
    block_bits: code.block_bits,
    greedy: Greedy(code.frozen),
    paths: Paths(code.frozen),
    parities: Parities(code),
    block: [0; max_words],
    to_message: code.to_message(),
    message: List.filled(code.reading_bytes + checksum_bits / 8, u8(0)),
    frozen: proof_only(code.frozen),
  }
}

// Takes a soft value for each bit of a block: above 0 for a likely 0, below 0 for a likely 1, and
// 0 for no idea. Fills `reading` from the likeliest surviving path that passes its checksum.
pub fn Decoder.decode<n>(edit self, soft: [i8], edit reading: [u8]) fails Lost | WrongSize {
  require 1 <= n <= max_paths
  claim never allocates
  claim never panics
  claim terminates
  claim (fails WrongSize) == (soft.size != old @block_bits or reading.size != old @message.size - 2)
  claim if fails { reading == old reading }

  // The reading comes from a message that ends with that reading's checksum.
  claim if succeeds {
    @message[..reading.size] == reading and @message.be16(reading.size) == checksum(reading)
  }

  check_size(@block_bits, soft.size)
  check_size(@message.size - checksum_bits / 8, reading.size)
  if @greedy.decode(soft, edit @block) and @read_block(edit reading) { return }
  var step: Size = 0
  while @paths.search(soft, step) is some(paused) {
    decreases Int.max_value() - step
    invariant step == 0 or @paths.is_pause(step)
    invariant @greedy.has_heard(as_beliefs(soft))

    (start, standing) = @paths.read_leader(paused, edit @block)
    if @greedy.resume(start, standing, edit @block) and @read_block(edit reading) { return }
    step = paused
  }

  if not @read_survivors(edit reading) { fail Lost {} }
}

// Tries the paths that are left at the end of a search, with the likeliest first.
simd fn Decoder.read_survivors<n>(edit self, edit reading: [u8]) -> Bool {
  require reading.size == @message.size - 2
  claim never panics
  claim if result { @holds(reading) } else { reading == old reading }

  simd512.enable()
  var untried = @paths.ranking.in_use() & @parities.passing(@paths.words)
  for _ in 0..untried.count_ones() {
    path = @paths.ranking.likeliest(untried)
    untried ^= u32(1) << path
    @paths.read_block(path, edit @block)
    if @read_block(edit reading) { return true }
  }

  false
}

// Fills `reading` from the message that `block` encodes, if that passes its checksum.
simd fn Decoder.read_block<n>(edit self, edit reading: [u8]) -> Bool {
  spec sent = message_in(old @frozen, bits_in((old @block)[..old @block_bits / word_bits]))

  require reading.size == @message.size - 2
  claim never panics
  claim identical(@greedy, old @greedy) and identical(@paths, old @paths)
  claim result == passes(sent)
  claim if result { sent == message_for(reading) } else { reading == old reading }
  claim if result { @holds(reading) }

  simd512.enable()

  // The transform is its own inverse.
  transform(edit @block, @block_bits / word_bits)
  proof bits_in_part(@block, 0, @block_bits / word_bits)
  write_bytes(@to_message.apply(@block), edit @message)
  prove bits_of(@message) == sent
  proof passes_as_bytes(@message)
  if @message.be16(reading.size) != checksum(@message[..reading.size]) { return false }
  reading.copy_from(@message[..reading.size])
  true
}

spec fn Decoder.holds<n>(self, reading: [u8]) -> Bool {
  reading.size <= @message.size
    and @message[..reading.size] == reading
    and @message.be16(reading.size) == checksum(reading)
}
