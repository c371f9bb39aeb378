import ./helpers { plainly_carries, rack_of, random_rack }
import ./summit { Summit }

test "a delegation with a majority of its own tips everything, and nobody else tips anything" {
  rack = rack_of([1, 1, 1, 12, 1, 1, 1, 1, 1, 1, 1, 1])
  expect in_cloakroom(rack) == [0, 0, 0, 2048, 0, 0, 0, 0, 0, 0, 0, 0]
  expect on_paper(rack) == in_cloakroom(rack)
}

test "among twelve equals, each tips the 462 coalitions of exactly six others" {
  expect on_paper(rack_of([1; 12])) == List.filled(12, 462)
}

test "on paper, one vote between two giants is worth as much as either" {
  rack = rack_of([49, 1, 49, 0, 0, 0, 0, 0, 0, 0, 0, 0])
  expect on_paper(rack) == [1024, 1024, 1024, 0, 0, 0, 0, 0, 0, 0, 0, 0]
}

test "one vote in the middle of the hall outweighs nine in its corner" {
  counts = in_cloakroom(rack_of([9, 9, 9, 9, 9, 1, 9, 9, 9, 9, 9, 9]))
  expect counts[5] > counts[0]
}

test "leverage agrees with a plain count of the coalitions" {
  peg = each(0..12)
  rack = random_rack(u32(peg))
  var coalitions: List<List<Int>> = [[]]
  for other in 0..12 {
    if other != peg { coalitions += coalitions.map(members => members + [other]) }
  }

  expect coalitions.size == coalitions_of_others
  expect in_cloakroom(rack)[peg] == coalitions.count(
    members => not plainly_carries(rack, members) and plainly_carries(rack, members + [peg])
  )
}

test "in every room, leverage agrees with judging the coalitions one at a time" (
  summit: Summit,
  seed: u32,
) {
  rack = summit.deal(seed)
  verdicts = List.filled_by(4096, n => carries(rack, group.numbered(n)))
  counts = in_cloakroom(rack)
  for peg in 0..12 {
    var tipped = 0
    for coalition, wins in verdicts {
      if not wins and verdicts[coalition | (1 << peg)] { tipped += 1 }
    }

    expect counts[peg] == tipped
  }
}

test "a figure is rounded to the nearest percent, with halves going up" {
  expect figures([1, 5, 194]) == [1, 3, 97]
  expect figures([4, 24, 26, 946]) == [0, 2, 3, 95]
  expect figures([0, 2048, 0]) == [0, 100, 0]
}
