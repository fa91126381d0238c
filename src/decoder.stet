// A successive-cancellation list decoder, which lets the checksum pick among the surviving paths.

part proofs/decoder

import cpu/simd512
import ./carrier { stands_out }
import ./checksum { checksum, checksum_bits }
import ./code { Code, WrongSize, check_size, reads_free_positions }
import ./costs { as_beliefs }
import ./definition {
  bits_of, has_opposites, has_twins, in_full, message_for, message_in, passes, passes_as_bytes,
  polar,
}
import ./greedy { Greedy, a_sure_block_is_chosen, no_rival, path_before }
import ./parity { Parities }
import ./paths { Paths, PathsFor }
import ./ranking { a_ranking_has_keys, lanes_are_the_survivors, max_paths }
import ./textbook { Textbook, a_clear_block_gives_what_was_sent, arrives_clearly }
import ./twins { Twins }
import ./two_ways { TwoWays, righted }
import ./way_up { Candidate, WayUp, cost_of_block }
import ./words {
  Wiring, Words, bits_in, bits_in_part, block_in_lane, is_padded, max_block_bits, max_words,
  transform, word_bits, write_bytes,
}

// No surviving path passed its checksum and was likelier than a bare carrier, or too little was
// heard to tell every reading from every other.
pub data Lost {}

pub Lost is Shown {
  fn text(self) -> Text { "the reading was lost in the noise" }
}

// Decodes blocks of one code, keeping the likeliest n paths. All of its memory is allocated when
// it's made.
pub type Decoder<n> {
  code: Code,
  greedy: Greedy,
  paths: PathsFor<n>,
  parities: Parities,
  twins: Twins,
  // The encoding of the path that's being tried, and its message.
  block: Words,
  message: List<u8>,
  to_message: Wiring,
}
  claim @greedy.frozen == @code.full_frozen and @paths.frozen == @code.full_frozen
  claim @parities.frozen == @code.full_frozen and @twins.frozen == @code.frozen
  claim is_padded(@block, @paths.words.size)
  claim @message.size == @code.reading_bytes + checksum_bits / 8
  claim reads_free_positions(@to_message, @code.full_frozen)
  claim every method { identical(@code, old @code) }

pub fn Decoder.new<n>(code: Code) -> Decoder<n> {
  require 1 <= n <= max_paths
  claim identical(result.code, code)

  Decoder {
    code,
    greedy: Greedy(code.full_frozen),
    paths: Paths(code.full_frozen),
    parities: Parities(code),
    twins: Twins(code),
    block: [0; max_words],
    message: List.filled(code.reading_bytes + checksum_bits / 8, u8(0)),
    to_message: code.to_message(),
  }
}

// Takes a soft value for each bit of a block: above 0 for a likely 0, below 0 for a likely 1, and
// 0 for no idea. Fills `reading` from the likeliest surviving path that passes its checksum,
// unless a bare carrier is as likely, or any two readings differ only where the soft value is 0.
pub fn Decoder.decode<n>(edit self, soft: [i8], edit reading: [u8]) fails Lost | WrongSize {
  require 1 <= n <= max_paths
  claim never allocates
  claim never panics
  claim terminates
  claim (fails WrongSize)
    == (soft.size != old @code.block_bits or reading.size != old @code.reading_bytes)
  claim if fails { reading == old reading }

  // The reading is that of the path which the textbook's decoder chooses.
  claim if succeeds { (old self).textbook(soft).answers(reading) }

  // It never guesses between two readings that send the same bits wherever anything was heard.
  claim if succeeds { not has_twins(old @code.frozen, soft) }

  // Otherwise it's lost only if no survivor of that decoder passes its checksum and beats a
  // carrier.
  claim if fails Lost(_) {
    has_twins(old @code.frozen, soft) or (old self).textbook(soft).is_lost()
  }

  // Silence is never taken for a reading, and nor is a bare carrier, however it fades.
  claim if succeeds {
    soft.any(value => value > 0) and soft.any(value => value < 0)
  }

  // Without noise, every reading comes back as it was sent.
  claim every sent: List<u8> {
    if sent.size == old reading.size and arrives_clearly(old @code.frozen, sent, as_beliefs(soft)) {
      succeeds and reading == sent
    }
  }

  proof definition.free_in_full(@code.frozen)

  check_size(@code.block_bits, soft.size)
  check_size(@code.reading_bytes, reading.size)
  spec book = @textbook(soft)
  proof a_clear_block_gives_what_was_sent(book, @code.frozen, soft)
  proof textbook.a_carrier_is_lost(book, soft)
  proof twins.twins_need_an_unheard_bit(@code.frozen, soft)
  found = @find_reading(soft)
  if found is :nothing or (found is :reading and @twins.exist(soft)) { fail Lost {} }
  reading.copy_from(@reading())
}

// Does the same for a block whose soft values may all have the wrong sign, and returns which way up
// it was. It decodes the block both ways, and gives the likelier reading. It's also lost if one
// reading, upside down, would sound just as another does upright.
pub fn Decoder.decode_either_way_up<n>(edit self, soft: [i8], edit reading: [u8]) -> WayUp
    fails Lost | WrongSize {
  require 1 <= n <= max_paths
  claim never allocates
  claim never panics
  claim terminates
  claim (fails WrongSize)
    == (soft.size != old @code.block_bits or reading.size != old @code.reading_bytes)
  claim if fails { reading == old reading }

  // The reading is the likelier of those that the textbook's decoder finds each way up. By
  // `two_ways.signs_change_only_the_way_up`, it's the same if every sign is changed.
  claim if succeeds { (old self).two_ways(soft).answers(reading, result) }
  claim if fails Lost(_) { (old self).two_ways(soft).is_lost() }

  // It never guesses between two readings that would sound the same, whichever way up each is.
  claim if succeeds {
    not has_twins(old @code.frozen, soft) and not has_opposites(old @code.frozen, soft)
  }

  // Silence is never taken for a reading, and nor is a bare carrier, however it fades.
  claim if succeeds {
    soft.any(value => value > 0) and soft.any(value => value < 0)
  }

  // Without noise, every reading comes back as it was sent, and so does which way up it was.
  claim every sent: List<u8> {
    every way_up: WayUp {
      if sent.size == old reading.size
          and arrives_clearly(old @code.frozen, sent, as_beliefs(righted(way_up, soft))) {
        succeeds and reading == sent and result == way_up
      }
    }
  }

  proof definition.free_in_full(@code.frozen)

  check_size(@code.block_bits, soft.size)
  check_size(@code.reading_bytes, reading.size)
  spec both = @two_ways(soft)
  proof two_ways.a_clear_block_gives_what_was_sent(both)
  proof two_ways.a_carrier_is_lost(both)
  best = @likelier_candidate(soft) else fail Lost {}
  reading.copy_from(best.reading())
  best.way_up
}

// Returns none if the block is lost. Only a wrong size could fail, and those have been checked.
fn Decoder.likelier_candidate<n>(edit self, soft: [i8]) -> Candidate? {
  spec both = (old self).two_ways(soft)

  require 1 <= n <= max_paths, soft.size == @code.block_bits
  claim never panics
  claim succeeds
    and if result is some(best) {
      best.size == @code.reading_bytes and both.answers(best.reading(), best.way_up)
    } else {
      both.is_lost()
    }

  // A reading can pass the wrong way up by chance, so the first one that's found won't do.
  upright = @candidate(:upright, soft)
  upside_down = @candidate(:upside_down, soft)
  proof if upright is some(a) { two_ways.no_reading_is_found_both_ways_up(both, a.reading()) }
  best = match (upright, upside_down) {
    (some(a), some(b)) => if a.beats(b) { a } else { b }
    (some(only), none) | (none, some(only)) => only
    (none, none) => return none
  }

  if @twins.exist_either_way_up(soft) { none } else { best }
}

// What the list makes of a block, if it's taken to be this way up. Twins are the same both ways up,
// so the caller looks for them once.
fn Decoder.candidate<n>(edit self, way_up: WayUp, soft: [i8]) -> Candidate? {
  spec both = (old self).two_ways(soft)

  require 1 <= n <= max_paths, soft.size == @code.block_bits
  claim never panics
  claim succeeds
    and if result is some(found) {
      found.way_up == way_up
        and found.size == @code.reading_bytes
        and found.cost == both.cost_of(found.reading(), way_up)
        and both.book(way_up).answers(found.reading())
        and every other: List<u8> {
          other == found.reading() or not both.book(way_up).answers(other)
        }
    } else {
      both.book(way_up).is_lost()
    }

  size = @code.reading_bytes
  var values = [i8(0); max_block_bits]
  var bytes = [u8(0); max_block_bits / 8], block = [u8(0); max_block_bits / 8]
  way_up.turn_upright(soft, edit values[..soft.size])
  if @find_reading(values[..soft.size]) is :nothing { return none }
  bytes[..size].copy_from(@reading())
  prove every other: List<u8> {
    other == bytes[..size] or not both.book(way_up).answers(other)
  } by {
    textbook.a_block_has_one_answer(both.book(way_up), bytes[..size], other)
  }

  @code.encode(bytes[..size], edit block[..soft.size / 8])
  Candidate {
    way_up,
    cost: cost_of_block(values[..soft.size], block[..soft.size / 8]),
    bytes,
    size,
  }
}

// If there were twins, every path would tie with another, and the shortcut couldn't be sure. So a
// sure reading needs no search for them.
type Found = nothing | reading | sure_reading

// Leaves the list's reading in `message`, if it has one.
inline fn Decoder.find_reading<n>(edit self, soft: [i8]) -> Found {
  spec book = (old self).textbook(soft)

  require 1 <= n <= max_paths
  proved require soft.size == @code.block_bits
  claim never panics
  claim (result is :nothing) == book.is_lost()
  claim if result is not :nothing { book.answers(@reading()) }
  claim if result is :sure_reading { not has_twins(@code.frozen, soft) }

  if @code.block_bits == @code.full_bits { return @try_shortcut_then_list(soft) }
  var full = [i8(0); max_block_bits]
  full[@code.full_bits - @code.block_bits..@code.full_bits].copy_from(soft)
  @try_shortcut_then_list(full[..@code.full_bits])
}

// Follows the likeliest path alone, and uses the list unless that settles the block. This and the
// steps below take a full block, with 0 for the bits that aren't sent.
fn Decoder.try_shortcut_then_list<n>(edit self, full: [i8]) -> Found {
  spec sent = full[old @code.full_bits - old @code.block_bits..]
  spec book = (old self).textbook(sent)

  require 1 <= n <= max_paths
  proved require full.size == @code.full_bits, full == in_full(i8(0), sent)
  claim never panics
  claim (result is :nothing) == book.is_lost()
  claim if result is not :nothing { book.answers(@reading()) }
  claim if result is :sure_reading { not has_twins(@code.frozen, sent) }

  proof textbook.the_empty_path_leads(book, no_rival)
  is_sure = @greedy.decode(full, edit @block)
  proof if is_sure {
    a_sure_block_is_chosen(book, [], no_rival, @block_as_bits())
    twins.a_sure_block_has_no_twins(@code.frozen, sent, @block_as_bits())
  }

  is_found =
    (is_sure and @unpack_and_check(full, proof_only(book))) or @try_list(full, proof_only(book))
  if not is_found { :nothing } else if is_sure { :sure_reading } else { :reading }
}

// Searches with the whole list, and returns whether that leaves a reading in `message`. At each
// pause, the shortcut tries to finish the list's leader.
fn Decoder.try_list<n>(edit self, full: [i8], book: ProofOnly<Textbook>) -> Bool {
  require 1 <= n <= max_paths, full.size == @code.full_bits
  proved require book == @paths.textbook(full), @greedy.has_heard(book.heard)
  claim never panics
  claim if result { book.answers(@reading()) } else { book.is_lost() }

  var step: Size = 0
  while @paths.search(full, step) is some(paused) {
    decreases Int.max_value() - step

    // Each search takes up where the last one paused.
    invariant step == 0 or @paths.is_paused(book, step)
    invariant @greedy.has_heard(book.heard)

    (start, standing) = @paths.read_leader(paused, edit @block)
    spec leader = path_before(@block, @paths.words.size, @paths.words.size - start)
    if @greedy.resume(start, standing, edit @block) {
      proof a_sure_block_is_chosen(book, leader, standing.rival, @block_as_bits())
      if @unpack_and_check(full, proof_only(book)) { return true }
    }

    step = paused
  }

  @try_survivors(full, proof_only(book))
}

// Tries the paths that are left at the end of a search, with the likeliest first.
simd fn Decoder.try_survivors<n>(edit self, full: [i8], book: ProofOnly<Textbook>) -> Bool {
  spec list = old @paths.ranking
  spec lineup = (old @paths).lineup(book)
  spec count = lineup.paths.size

  require full.size == @code.full_bits
  proved require book.frozen == @code.full_frozen,
    book.heard == as_beliefs(full),
    list.ranks(lineup)
  claim never panics
  claim if result { book.answers(@reading()) } else { book.is_lost() }

  simd512.enable()
  proof a_ranking_has_keys(list, lineup)
  proof lanes_are_the_survivors(list, lineup)
  prove every k in 0..count {
    lineup.paths[k] == polar(block_in_lane(@paths.words, k))
      and book.message_of(lineup.paths[k])
        == message_in(@code.full_frozen, block_in_lane(@paths.words, k))
  }

  (in_use, passing) = (@paths.ranking.in_use(), @parities.passing(@paths.words))
  var untried = in_use & passing
  proof bits_of_both(in_use, passing)
  tries = untried.count_ones()
  for tried in 0..tries {
    invariant identical(@paths, old @paths) and identical(@code, old @code)
    invariant untried.count_ones() == tries - tried
    invariant every k in 0..32 { not has_bit32(untried, k) or list.is_in_use(k) }
    invariant every k in 0..count {
      has_bit32(untried, k) or not list.is_in_use(k) or not book.accepts(lineup.paths[k])
    }

    proof a_mask_has_a_bit(untried)
    path = @paths.ranking.likeliest(untried)
    proof one_bit_fewer(untried, path)
    prove if book.accepts(lineup.paths[path]) { book.chooses(lineup.paths[path]) }
    untried ^= u32(1) << path
    @paths.copy_encoding(path, edit @block)
    if @unpack_and_check(full, book) { return true }
  }

  proof a_mask_has_a_bit(untried)
  false
}

// Unpacks `block` into `message`. Returns whether it passes its checksum, and the block is likelier
// than a bare carrier.
simd fn Decoder.unpack_and_check<n>(edit self, full: [i8], book: ProofOnly<Textbook>) -> Bool {
  spec path = polar((old self).block_as_bits())
  spec sent = book.message_of(path)

  require full.size == @code.full_bits
  proved require book.frozen == @code.full_frozen, book.heard == as_beliefs(full)
  claim never panics
  claim identical(@greedy, old @greedy) and identical(@paths, old @paths)
  claim result == book.accepts(path)
  claim if result { sent == message_for(@reading()) }

  simd512.enable()
  proof definition.polar_undoes_itself(@block_as_bits())
  if not stands_out(full, @block[..@paths.words.size]) { return false }

  // The transform is its own inverse.
  transform(edit @block, @code.full_bits / word_bits)
  proof bits_in_part(@block, 0, @code.full_bits / word_bits)
  write_bytes(@to_message.apply(@block), edit @message)
  prove bits_of(@message) == sent
  proof passes_as_bytes(@message)
  @message.load_be16(@code.reading_bytes) == checksum(@reading())
}

// The reading of the path that was tried last.
fn Decoder.reading<n>(self) -> [u8] { @message[..@code.reading_bytes] }

// The textbook's decoder of the same code and block, with a list of the same size. It takes the
// full block, with no idea about the bits that aren't sent.
spec fn Decoder.textbook<n>(self, soft: [i8]) -> Textbook {
  require soft.size == @code.frozen.size

  @paths.textbook(in_full(i8(0), soft))
}

spec fn Decoder.two_ways<n>(self, soft: [i8]) -> TwoWays {
  require soft.size == @code.frozen.size

  TwoWays { frozen: @code.frozen, soft, list_size: n }
}

spec fn Decoder.block_as_bits<n>(self) -> [Bool] { bits_in(@block[..@paths.words.size]) }
