test "a posting goes by the share that was caught, less the false alarms" {
  expect posting_for(8, 0, 0) == :ambassador
  expect posting_for(8, 0, 1) == :secretary and posting_for(6, 2, 0) == :secretary
  expect posting_for(6, 2, 1) == :attache and posting_for(4, 4, 0) == :attache
  expect posting_for(2, 6, 0) == :inspector
  expect posting_for(1, 7, 0) == :consul and posting_for(8, 0, 300) == :consul
}

test "each pace has its own best, which a worse summit doesn't lower" {
  var bests = Bests {}
  bests.record(:brisk, -50)
  expect bests.at(:brisk) == -50 and bests.at(:crisis) is none
  bests.record(:brisk, 900)
  bests.record(:brisk, 400)
  expect bests.at(:brisk) == 900
}
