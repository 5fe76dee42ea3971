import ./samples { at, flight, moved }

const contested = flight("OSL", "AMS", at(0, 1200), 60)

// A leg that was saved so many minutes after the contested flight, and would work it.
fn bidder(minutes: Int) -> Work {
  Work { crew: 0, saved: moved(contested, minutes), flight: contested }
}

test "the nearest saved departure wins, and the earlier on a tie" {
  (winner, loser) =
    each((bidder(29), bidder(-30)), (bidder(-30), bidder(30)), (bidder(0), bidder(1)))
  bidders = each([winner, loser], [loser, winner])
  expect Ranking(bidders).losers(bidders) == [loser]
}

test "a first choice beats a nearer second choice" {
  (far, near) = (bidder(100), bidder(-30))
  ranking = Ranking([far, Work { ..near, flight: moved(contested, -40) }])
  expect ranking.losers([near, far]) == [near]
}

test "a flight that another leg holds may be won, but isn't free" {
  (far, near) = (bidder(100), bidder(-30))
  ranking = Ranking([far, near])
  winners = ranking.winners([far])
  expect winners.can_win(near.saved, contested) and not winners.is_free_for(near.saved, contested)
  expect winners.is_free_for(far.saved, contested)
}
