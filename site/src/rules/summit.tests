import ./group { everyone }
import ./helpers { pairs_by_hand }

test "every deal has each delegation once, undecided, with 100 votes in a connected room" (
  summit: Summit,
  seed: u32,
) {
  rack = summit.deal(seed)
  expect Delegation.all.all(
    delegation => rack.coats.count(coat => coat.delegation == delegation) == 1
  )
  expect rack.wearing(none) == everyone
  expect rack.votes(everyone) == 100 and rack.quota() == 51
  expect rack.strongest(everyone) == everyone
}

test "a seed always gives the same deal, and another seed gives another" {
  expect Summit.hotel.deal(1) == Summit.hotel.deal(1)
  expect Summit.hotel.deal(1) != Summit.hotel.deal(2)
}

test "every room has just the neighbors that its plan shows" {
  summit = Summit.all[each(0..Summit.all.size)]
  expect summit.room().pairs.map(((a, b)) => "{a}-{b}").join(" ") == pairs_by_hand(summit)
}
