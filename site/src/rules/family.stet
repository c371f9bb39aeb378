// A set of groups, with one bit for each of the 4,096. A rival that plans poaches counts leverage
// in thousands of positions, and this lets it handle sixteen coalitions at a step.
import ./group { Group, Peg, group_count, is_within, only, peg_count, union, without }

// A group's first four pegs choose a bit, and its other eight choose the word.
const pegs_in_word = 4
const word_size = 16
const word_count = group_count / word_size

type Words = List<u16> where it.size == word_count
type Index = Int where 0 <= it < word_count
type Bit = Int where 0 <= it < word_size

pub type Family { words: Words }

fn is_set(word: u16, bit: Bit) -> Bool { ((word >> bit) & 1) == 1 }

fn group_at(index: Index, bit: Bit) -> Group {
  claim result == index * word_size + bit

  u16(index * word_size + bit)
}

pub fn Family.has(self, pegs: Group) -> Bool { is_set(@words[pegs / word_size], pegs % word_size) }

pub fn matching(is_member: fn(Group) -> Bool) -> Family {
  claim every pegs: Group { result.has(pegs) == is_member(pegs) }

  var words: Words = List.filled(word_count, u16(0))
  for index in 0..word_count {
    invariant every pegs: Group {
      if pegs / word_size < index {
        is_set(words[pegs / word_size], pegs % word_size) == is_member(pegs)
      }
    }

    var word: u16 = 0
    for bit in 0..word_size {
      invariant every other: Bit {
        is_set(word, other) == (other < bit and is_member(group_at(index, other)))
      }

      word = with_bit(word, bit, is_member(group_at(index, bit)))
    }

    words[index] = word
  }

  Family { words }
}

fn with_bit(word: u16, bit: Bit, is_wanted: Bool) -> u16 {
  claim every other: Bit {
    is_set(result, other) == (is_set(word, other) or (other == bit and is_wanted))
  }

  word | (u16(Int(is_wanted)) << bit)
}

pub fn Family.common(self, other: Family) -> Family {
  claim every pegs: Group { result.has(pegs) == (@has(pegs) and other.has(pegs)) }

  Family { words: List.filled_by(word_count, index => @words[index] & other.words[index]) }
}

// Every group that has one of the family's groups within it.
pub fn Family.supersets(self) -> Family {
  claim every whole: Group {
    result.has(whole) == any part: Group { is_within(part, whole) and @has(part) }
  }

  var found = self
  for peg in 0..peg_count {
    invariant found.is_grown_from(self, peg)

    grown = found.grown_by(peg)
    proof growing_by_one_more(self, found, grown, peg)
    found = grown
  }

  found
}

// `whole` is `part` with some of the pegs before `end` added.
spec fn extends(whole: Group, part: Group, end: Int) -> Bool {
  require 0 <= end <= peg_count

  (part & ~whole) == 0 and part >> end == whole >> end
}

spec fn Family.is_grown_from(self, seeds: Family, end: Int) -> Bool {
  require 0 <= end <= peg_count

  every whole: Group {
    @has(whole) == any part: Group { extends(whole, part, end) and seeds.has(part) }
  }
}

proof fn growing_by_one_more(seeds: Family, before: Family, grown: Family, peg: Peg) {
  require before.is_grown_from(seeds, peg)
  require every pegs: Group {
    grown.has(pegs) == (before.has(pegs) or before.has(without(pegs, only(peg))))
  }

  claim grown.is_grown_from(seeds, peg + 1)

  prove every whole: Group {
    every part: Group {
      extends(whole, part, peg + 1)
        == (extends(whole, part, peg) or extends(without(whole, only(peg)), part, peg))
    }
  }
}

// Each of the family's groups, both as it is and with this peg added.
fn Family.grown_by(self, peg: Peg) -> Family {
  claim every pegs: Group {
    result.has(pegs) == (@has(pegs) or @has(without(pegs, only(peg))))
  }

  Family { words: List.filled_by(word_count, index => @grown_word(index, peg)) }
}

// The bits of a word whose groups lack one of the first four pegs.
table bits_lacking(peg: Peg) -> u16 {
  0    => 0x5555
  1    => 0x3333
  2    => 0x0f0f
  else => 0x00ff
}

// Adding one of the first four pegs moves a group along its word, and any other moves it to
// another word.
fn Family.grown_word(self, index: Index, peg: Peg) -> u16 {
  claim every bit: Bit {
    is_set(result, bit)
      == (@has(group_at(index, bit)) or @has(without(group_at(index, bit), only(peg))))
  }

  word = @words[index]
  if peg < pegs_in_word { return word | ((word & bits_lacking(peg)) <<% only(peg)) }
  word | @words[without(group_at(index, 0), only(peg)) / word_size]
}

fn Family.tipped_word(self, index: Index, peg: Peg) -> u16 {
  claim every bit: Bit {
    is_set(result, bit) == @is_tipped_by(group_at(index, bit), peg)
  }

  word = @words[index]
  if peg < pegs_in_word { return ~word & (word >> only(peg)) & bits_lacking(peg) }
  ~word & @words[union(group_at(index, 0), only(peg)) / word_size]
}

// The group is outside the family, and inside it once this peg joins.
pub spec fn Family.is_tipped_by(self, pegs: Group, peg: Peg) -> Bool {
  not @has(pegs) and @has(union(pegs, only(peg)))
}

pub fn Family.count_tipped_by(self, peg: Peg) -> Int {
  claim result == @tipped_before(group_count, peg)

  var count = 0
  for index in 0..word_count {
    // Counting a word's ones is the same as trying its sixteen groups one by one.
    invariant count == @tipped_before(index * word_size, peg)

    word = @tipped_word(index, peg)
    proof counting_a_word(self, peg, index, word, word_size)
    count += word.count_ones()
  }

  count
}

pub spec fn Family.tipped_before(self, end: Int, peg: Peg) -> Int {
  require 0 <= end <= group_count

  range_list(0, end).count(n => @is_tipped_by(group.numbered(n), peg))
}

spec fn ones_before(word: u16, end: Int) -> Int {
  require 0 <= end <= word_size

  (word & u16.wrap((u32(1) << end) - 1)).count_ones()
}

proof fn counting_a_bit(word: u16, bit: Bit) {
  claim ones_before(word, bit + 1) == ones_before(word, bit) + Int(is_set(word, bit)) by bits
}

proof fn counting_a_word(groups: Family, peg: Peg, index: Index, word: u16, end: Int) {
  require 0 <= end <= word_size
  require every bit: Bit {
    is_set(word, bit) == groups.is_tipped_by(group_at(index, bit), peg)
  }

  claim groups.tipped_before(index * word_size + end, peg)
    == groups.tipped_before(index * word_size, peg) + ones_before(word, end)

  if end > 0 {
    counting_a_word(groups, peg, index, word, end - 1)
    counting_a_bit(word, end - 1)
  }
}
