// The program started at the first moment of 1970.
fn at(elapsed: Elapsed) -> Instant { Instant { elapsed, date: Moment.epoch() + elapsed } }

// A total that lasts 15 s, from a run that began 10 s after the start.
fn sample() -> Board {
  var board = Board.new(15s)
  board.show("$1,200", 10s)
  board
}

test "a board with no total is stale" {
  expect Board.new(15s).page(at(0s)).encode()
    == `{"total":null,"stale":true,"age_ms":null,"began_at":null,"stale_at":null,`
      + `"written_at":"1970-01-01T00:00:00.000Z","beats_launched":0,"beats_missed":0,`
      + `"amount_cents":null,"held":null,"held_runs":0}`
      + "\n"
}

test "the age counts from when the run began" {
  var board = sample()
  board.counts = Counts { launched: 2, missed: 1 }
  expect board.page(at(14s)).encode()
    == `{"total":"$1,200","stale":false,"age_ms":4000,"began_at":"1970-01-01T00:00:10.000Z",`
      + `"stale_at":"1970-01-01T00:00:25.000Z","written_at":"1970-01-01T00:00:14.000Z",`
      + `"beats_launched":2,"beats_missed":1,"amount_cents":null,"held":null,"held_runs":0}`
      + "\n"
}

test "a total goes stale at the end of its lifetime, and stays on the board" {
  expect not sample().page(at(25s - 1us)).stale and sample().time_to_stale(24s) == 1s
  expect sample().page(at(25s)) is Page { stale: true, total: some("$1,200"), .. }
  expect sample().time_to_stale(25s) is none
}

test "setting the date moves the page's dates together, and leaves the age alone" {
  date = Moment.epoch() + each(-24h, 24h)
  page = sample().page(Instant { elapsed: 14s, date })
  expect page.age_ms == 4000 and not page.stale
  expect page.began_at == date - 4s and page.stale_at == date + 11s
}

test "retiring a total can only bring its staleness forward" {
  var early = sample(), late = sample()
  early.retire(12s)
  late.retire(40s)
  expect early.page(at(12s)).stale and early.page(at(12s)).stale_at == at(12s).date
  expect late.page(at(40s)).stale_at == at(25s).date
}

test "an inherited total is stale, and no younger than it was" {
  earlier = sample().page(at(14s))
  (date, age_ms) = each((at(15s).date, 5000), (at(70s).date, 60_000), (at(0s).date, 4000))
  now = Instant { elapsed: 0s, date }
  var board = Board.new(15s)
  board.inherit(earlier, now)
  page = board.page(now)
  expect page.total == "$1,200" and page.stale and page.age_ms == age_ms
}

test "an inherited total went stale when it was due to, or else at the restart" {
  (restart, stale_at) = each((20s, 20s), (70s, 25s))
  now = Instant { elapsed: 0s, date: at(restart).date }
  var board = Board.new(15s)
  board.inherit(sample().page(at(14s)), now)
  expect board.page(now).stale_at == at(stale_at).date
}

test "whatever page is inherited, it's stale and can be inherited again" (earlier: Page) {
  var board = Board.new(15s)
  board.inherit(earlier, at(1s))
  expect json.decode<Page>(board.page(at(2s)).encode()).stale
}

test "the caption is the total until that goes stale, and is otherwise blank" {
  expect Board.new(15s).caption(0s) == ""
  expect sample().caption(25s - 1us) == "$1,200" and sample().caption(25s) == ""
}

test "whatever page is inherited, the caption is blank" (earlier: Page) {
  var board = Board.new(15s)
  board.inherit(earlier, at(1s))
  expect board.caption(1s) == ""
}
