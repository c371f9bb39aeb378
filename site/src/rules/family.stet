// A set of groups, with one bit for each of the 4,096. A rival that plans poaches counts leverage
// in thousands of positions, and this lets it handle sixteen coalitions at a step.
import ./group { Group, Peg, group_count, is_within, only, peg_count, union, without }

// A group's first four pegs choose a bit, and its other eight choose the word.
const pegs_in_word = 4
const word_size = 16
const word_count = group_count / word_size

type Words = List<u16> where it.size == word_count
type Index = Int where 0 <= it < word_count
type Bit = Int where 0 <= it < word_size

pub type Family { words: Words }

fn is_set(word: u16, bit: Bit) -> Bool { ((word >> bit) & 1) == 1 }

pub fn Family.has(self, pegs: Group) -> Bool { is_set(@words[pegs / word_size], pegs % word_size) }

pub fn matching(is_member: fn(Group) -> Bool) -> Family {
  claim every pegs: Group { result.has(pegs) == is_member(pegs) }

  var words: Words = List.filled(word_count, u16(0))
  for index in 0..word_count {
    var word: u16 = 0
    for bit in 0..word_size {
      word |= u16(Int(is_member(u16(index * word_size + bit)))) << bit
    }

    words[index] = word
  }

  Family { words }
}

pub fn Family.keep_common(edit self, other: Family) {
  claim every pegs: Group { @has(pegs) == ((old self).has(pegs) and other.has(pegs)) }

  for index in 0..word_count { @words[index] &= other.words[index] }
}

// The bits of a word whose groups lack one of the first four pegs.
table bits_lacking(peg: Peg) -> u16 {
  0    => 0x5555
  1    => 0x3333
  2    => 0x0f0f
  else => 0x00ff
}

// Adds every group that has one of the family's groups within it.
pub fn Family.add_supersets(edit self) {
  claim every whole: Group {
    @has(whole) == any part: Group { is_within(part, whole) and (old self).has(part) }
  }

  for peg in 0..peg_count { @add_joined_by(peg) }
}

fn Family.add_joined_by(edit self, peg: Peg) {
  claim every pegs: Group {
    @has(pegs) == ((old self).has(pegs) or (old self).has(without(pegs, only(peg))))
  }

  if peg < pegs_in_word {
    (lacking, step) = (bits_lacking(peg), 1 << peg)
    for index in 0..word_count { @words[index] |= (@words[index] & lacking) <<% step }
  } else {
    step = u8(1) << (peg - pegs_in_word)
    for index in 0..word_count { @words[index] |= @words[u8(index) & ~step] }
  }
}

// How many groups are outside the family, and inside it once this peg joins them.
pub fn Family.count_tipped_by(self, peg: Peg) -> Int {
  claim result == range_list(0, group_count)
    .count(n => not @has(group.numbered(n)) and @has(union(group.numbered(n), only(peg))))

  var count = 0
  for index in 0..word_count { count += @tipped_by(peg, index).count_ones() }
  count
}

inline fn Family.tipped_by(self, peg: Peg, index: Index) -> u16 {
  word = @words[index]
  joined = if peg < pegs_in_word {
    (word >> (1 << peg)) & bits_lacking(peg)
  } else {
    @words[u8(index) | (u8(1) << (peg - pegs_in_word))]
  }

  joined & ~word
}
