// A set of pegs, with one bit for each. There are only 4,096 such sets, so it's cheap to try them
// all.

pub const peg_count = 12
pub const group_count = 4096

pub type Peg = Int where 0 <= it < peg_count
pub type Group = u16 where it < group_count

pub const all_pegs: List<Peg> = [0, 1, 2, 3, 4, 5, 6, 7, 8, 9, 10, 11]
pub const everyone: Group = group_count - 1

pub fn of(pegs: [Peg]) -> Group { matching(peg => pegs.has(peg)) }

// The numbers below `group_count` name every group just once.
pub fn numbered(number: Int) -> Group {
  claim if 0 <= number < group_count { result == number }

  u16.wrap(number) & everyone
}

pub fn matching(is_member: fn(Peg) -> Bool) -> Group {
  claim every peg: Peg { has(result, peg) == is_member(peg) }

  var found: Group = 0
  for peg in 0..peg_count {
    if is_member(peg) { found = union(found, only(peg)) }
  }

  found
}

pub fn only(peg: Peg) -> Group {
  claim every other: Peg { has(result, other) == (other == peg) }

  u16(1) << peg
}

pub fn has(group: Group, peg: Peg) -> Bool { ((group >> peg) & 1) == 1 }

pub fn union(first: Group, second: Group) -> Group {
  claim every peg: Peg { has(result, peg) == (has(first, peg) or has(second, peg)) }

  first | second
}

pub fn common(first: Group, second: Group) -> Group {
  claim every peg: Peg { has(result, peg) == (has(first, peg) and has(second, peg)) }

  first & second
}

pub fn without(group: Group, removed: Group) -> Group {
  claim every peg: Peg {
    has(result, peg) == (has(group, peg) and not has(removed, peg))
  }

  group & ~removed
}

pub spec fn is_within(part: Group, whole: Group) -> Bool {
  every peg: Peg {
    if has(part, peg) { has(whole, peg) }
  }
}

pub spec fn overlaps(first: Group, second: Group) -> Bool {
  any peg: Peg { has(first, peg) and has(second, peg) }
}
