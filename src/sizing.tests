const capacity = Capacity { bytes: 1000, weight: 500 }

fn is_full_at(size: Int, tie: Tie, file_size: Size) -> Bool {
  capacity.is_full(Load { file_count: 10, size }, tie, file_size)
}

// Each pair is on either side of a limit.
test is_full_at {
  999, :novel, 5000    => false
  1000, :novel, 5000   => true
  999, :relative, 10   => false
  1000, :relative, 10  => true
  1599, :relative, 100 => false
  1600, :relative, 100 => true
  3999, :attempt, 160  => false
  4000, :attempt, 160  => true
  9000, :attempt, 161  => false
  9000, :attempt, 160  => true
}

test "weight parts any files but attempts" {
  tie = each(Tie.all)
  expect not capacity.is_full(Load { weight: 499 }, tie, 100)
  expect capacity.is_full(Load { weight: 500 }, tie, 100) == (tie != :attempt)
}

test "an add cuts a part evenly, and only once it couldn't have been packed on the spot" {
  sizes = Sizes { batch_bytes: 800, block_bytes: 300 }
  expect sizes.capacity_after_add(800, 0).bytes == 801
  expect sizes.capacity_after_add(801, 0).bytes == 401
}
