import ./samples { read_topology }

fn at(seconds: Int) -> Moment { Moment.from_seconds(seconds) }

fn window(start: Int, end: Int) -> Window {
  Window { site: "east", start: at(start), end: at(end) }
}

fn read(text: Str) -> Maintenance { new(json.decode_strict<File>(text), read_topology()) }

test "answers expire sooner as maintenance approaches" {
  windows = [window(1000, 2000)]
  expect lifetime(windows, at(935), 60) == 60
  expect lifetime(windows, at(935) + 1us, 60) == 59
  expect lifetime(windows, at(994), 60) == 1
  expect lifetime(windows, at(995) - 1us, 60) == 0
  expect lifetime(windows, at(2000), 60) == 60
}

test "a site is out from five seconds before a window until its end" {
  windows = [window(1000, 2000)]
  expect not is_due(windows, at(995) - 1us)
  expect is_due(windows, each(at(995), at(1000), at(2000) - 1us))
  expect not is_due(windows, at(2000))
}

test "windows may be unsorted, overlapping, long past or far in the future" {
  windows = [
    window(250_000_000_000, 250_000_000_001),
    window(150, 400),
    window(120, 160),
    window(-9, 3),
  ]
  expect lifetime(windows, at(100), 60) == 15
  expect is_due(windows, at(200))
  expect lifetime(windows, at(400), (1 << 31) - 1) == (1 << 31) - 1
}

test "a window belongs to the site that it names, and its times may have an offset" {
  planned =
    read(`[{"site": "east", "start": "1970-01-01T01:00:10+01:00", "end": "1970-01-01T00:01:00Z"}]`)
  expect planned.windows("east") == [window(10, 60)]
  expect planned.windows("west").is_empty()
}

test "a window for an unknown site, or one that runs backward, is refused" {
  expect read(
    `[{"site": "eats", "start": "2027-01-01T00:00:00Z", "end": "2027-01-02T00:00:00Z"}]`
  ) fails e and "{e}".contains("no site named eats")
  expect read(
    `[{"site": "east", "start": "2027-01-02T00:00:00Z", "end": "2027-01-01T00:00:00Z"}]`
  ) fails e and "{e}".contains("must end after it starts")
}

test "the last of a long schedule counts as much as the first" {
  planned = new(List.filled_by(1000, i => window(9000 - i, 9001 - i)), read_topology())
  expect lifetime(planned.windows("east"), at(7990), 60) == 6
}

test "notice is short until the usual lifetime and five seconds from now, for each window" {
  windows = [window(125, 200), window(124, 200), window(0, 100), window(0, 101), window(124, 300)]
  expect short_notices(windows, [window(1, 101)], at(100), 20)
    == [124, 0, 124].map(start => ShortNotice { site: "east", start: at(start), clear: at(125) })
}
