test "a late launch doesn't move the beats after it" {
  var beats = Beats.new(10s)
  expect beats.expire(4s) is none and beats.is_open(4s)
  beats.launch(4s)
  expect beats.time_to_change(4s) == 6s
  expect not beats.is_open(10s - 1us) and beats.is_open(10s)
}

test "a beat closes halfway to the next" {
  var beats = Beats.new(10s)
  expect beats.time_to_change(1s) == 4s
  expect beats.expire(5s - 1us) is none and beats.is_open(5s - 1us)
  expect beats.expire(5s) == Span { first: 0, last: 0 }
  expect not beats.is_open(5s)
}

test "a long stall is reported at once, and is followed by a single launch" {
  var beats = Beats.new(1s)
  beats.launch(0s)
  expect beats.expire(24h) == Span { first: 1, last: 86_399 }
  beats.launch(24h)
  expect not beats.is_open(24h) and beats.launched == 2 and beats.missed == 86_399
}

test "waking just before a beat doesn't launch the one before it as well" {
  var beats = Beats.new(1s)
  expect beats.expire(4.99s) == Span { first: 0, last: 4 }
  expect not beats.is_open(4.99s) and beats.is_open(5s)
}

test "each change comes exactly when it was said to" (extra_micros: u16) {
  var beats = Beats.new(1ms + 1us * Int(extra_micros)), now: Elapsed = 0s
  for _ in 0..6 {
    was_open = beats.is_open(now)
    now += beats.time_to_change(now)
    expect beats.expire(now - 1us) is none and beats.is_open(now - 1us) == was_open
    _ = beats.expire(now)
    expect beats.is_open(now) != was_open
  }
}
