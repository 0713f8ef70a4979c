test "a posting goes by the share that was caught, less the false alarms" {
  expect posting_for(8, 0, 0) == :ambassador
  expect posting_for(8, 0, 1) == :secretary and posting_for(6, 2, 0) == :secretary
  expect posting_for(6, 2, 1) == :attache and posting_for(4, 4, 0) == :attache
  expect posting_for(2, 6, 0) == :inspector
  expect posting_for(1, 7, 0) == :consul and posting_for(8, 0, 300) == :consul
}

test "the postings begin at three quarters, a half and a quarter" {
  expect posting_for(75, 25, 0) == :secretary and posting_for(74, 26, 0) == :attache
  expect posting_for(50, 50, 0) == :attache and posting_for(49, 51, 0) == :inspector
  expect posting_for(25, 75, 0) == :inspector and posting_for(24, 76, 0) == :consul
}

test "each pace has its own best, which a worse summit doesn't lower" {
  var bests = Bests {}
  bests.record(:brisk, -50)
  expect bests.at(:brisk) == -50 and bests.at(:crisis) is none
  bests.record(:brisk, 900)
  bests.record(:brisk, 400)
  expect bests.at(:brisk) == 900
}
