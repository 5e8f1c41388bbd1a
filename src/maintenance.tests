import ./samples { read_topology, tax_topology }

fn at(seconds: Int) -> Moment { Moment.from_seconds(seconds) }

fn window(start: Int, end: Int) -> Window {
  Window { site: "east", start: at(start), end: at(end) }
}

fn read(text: Str) -> Maintenance { new(json.decode_strict<File>(text), read_topology()) }

test "answers expire sooner as maintenance approaches" {
  windows = [window(1000, 2000)]
  expect lifetime(windows, none, at(935), 60) == 60
  expect lifetime(windows, none, at(935) + 1us, 60) == 59
  expect lifetime(windows, none, at(994), 60) == 1
  expect lifetime(windows, none, at(995) - 1us, 60) == 0
  expect lifetime(windows, none, at(2000), 60) == 60
}

test "a site is out from five seconds before a window until its end" {
  windows = [window(1000, 2000)]
  expect not is_due(windows, none, at(995) - 1us, 0)
  expect is_due(windows, none, each(at(995), at(1000), at(2000) - 1us), 0)
  expect not is_due(windows, none, at(2000), 0)
}

test "with a minimum, a site is out as soon as an answer would have to be shorter" {
  (windows, minimum) = ([window(1000, 2000)], each(1, 20, 60))
  last = at(995 - minimum)
  expect not is_due(windows, none, last, minimum) and lifetime(windows, none, last, 60) == minimum
  expect is_due(windows, none, each(last + 1us, at(995), at(2000) - 1us), minimum)
  expect not is_due(windows, none, at(2000), minimum)
}

test "a site stays out between windows that have no room for the minimum" {
  expect next_free([window(224, 300), window(100, 200)], none, at(90), 20) == at(300)
  expect next_free([window(225, 300), window(100, 200)], none, at(90), 20) == at(200)
}

test "windows may be unsorted, overlapping, long past or far in the future" {
  windows = [
    window(250_000_000_000, 250_000_000_001),
    window(150, 400),
    window(120, 160),
    window(-9, 3),
  ]
  expect lifetime(windows, none, at(100), 60) == 15
  expect is_due(windows, none, at(200), 0)
  expect lifetime(windows, none, at(400), (1 << 31) - 1) == (1 << 31) - 1
  expect not is_due(windows, none, at(400), (1 << 31) - 1)
}

test "a window belongs to the site that it names, and its times may have an offset" {
  planned =
    read(`[{"site": "east", "start": "1970-01-01T01:00:10+01:00", "end": "1970-01-01T00:01:00Z"}]`)
  expect planned.windows("east") == [window(10, 60)]
  expect planned.windows("west").is_empty()
}

test "a window for an unknown site, or one that runs backward, is refused" {
  expect read(
    `[{"site": "eats", "start": "2027-01-01T00:00:00Z", "end": "2027-01-02T00:00:00Z"}]`
  ) fails e and "{e}".contains("no site named eats")
  expect read(
    `[{"site": "east", "start": "2027-01-02T00:00:00Z", "end": "2027-01-01T00:00:00Z"}]`
  ) fails e and "{e}".contains("must end after it starts")
}

test "the last of a long schedule counts as much as the first" {
  planned = new(List.filled_by(1000, i => window(9000 - i, 9001 - i)), read_topology())
  expect lifetime(planned.windows("east"), none, at(7990), 60) == 6
}

test "notice is short until the usual lifetime and five seconds from now, for each window" {
  windows = [window(125, 200), window(124, 200), window(0, 100), window(0, 101), window(124, 300)]
  expect short_notices(windows, [window(1, 101)], at(100), 20)
    == [124, 0, 124].map(start => ShortNotice { site: "east", start: at(start), clear: at(125) })
}

test "a previous window only excuses a new one until its own end" {
  expect short_notices([window(0, 200)], [window(0, 100)], at(100) - 1us, 20).is_empty()
  expect short_notices([window(0, 200)], [window(0, 100)], at(100), 20).size == 1
  expect short_notices([window(0, 200)], [window(0, 101), window(0, 100)], at(100), 20).is_empty()
}

fn for_service(service: ServiceName?, start: Int, end: Int) -> Window {
  Window { ..window(start, end), service }
}

test "a service's window counts for it alone, and a whole site's counts for all" {
  windows = [for_service("tax", 100, 200), window(200, 300), for_service("pay", 300, 400)]
  expect lifetime(windows, "tax", at(90), 600) == 5
  expect lifetime(windows, "pay", at(90), 600) == 105
  expect lifetime(windows, none, at(90), 600) == 105
  expect next_free(windows, "tax", at(150), 0) == at(300)
  expect next_free(windows, "pay", at(150), 0) == at(150)
  expect next_free(windows, "pay", at(250), 0) == at(400)
  expect next_free(windows, none, at(250), 0) == at(300)
}

test "a window for a service that's unknown, or doesn't run at its site, is refused" {
  good = Window { ..for_service("tax", 0, 1), site: "west" }
  expect new([good], tax_topology()).windows("west") == [good]
  expect new(
    [each(Window { ..good, site: "east" }, Window { ..good, service: "pay" })],
    tax_topology(),
  ) fails e and "{e}".contains("there's no service named")
  expect new([good], read_topology()) fails _
}

test "a window is new unless its start was there for the whole site or for its service" {
  (before, after, is_new): (ServiceName?, ServiceName?, Bool) = each(
    (none, none, false),
    (none, "tax", false),
    ("tax", "tax", false),
    ("tax", none, true),
    ("pay", "tax", true),
  )
  notices =
    short_notices([for_service(after, 110, 200)], [for_service(before, 110, 300)], at(100), 20)
  expect notices.map(notice => notice.service) == if is_new { [after] } else { [] }
}
