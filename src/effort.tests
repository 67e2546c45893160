test "a match that's passed over holds up the search for just a part of its own length" (
  size: u16,
  wanted_length: u16,
) {
  var effort = Effort.new(0, size), last_search = 0
  for at in 0..size {
    if not effort.allows_search(at) { continue }
    expect at - last_search <= 1 + wanted_length / ration
    effort.spend(min(wanted_length, size - at))
    last_search = at
  }

  expect size - last_search <= 1 + wanted_length / ration
}
