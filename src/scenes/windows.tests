// Answers as maintenance approaches, and the log's lines about short notice.
import json
import server/scenarios { checkpoint, kill, move_clock, start, wait, write_file }
import ../example
import ../main { restart, with_server }
import ../maintenance { Window }
import ../samples { noon }
import ./helpers {
  address, ask, ask_from, from_west, given, kansas, oregon, schedule_at, server_time, short_notice,
  stale_files, supply, window, www,
}

with scenarios

test "answers count down to maintenance, and the site comes back after it" {
  with_server(samples.files, () => {
    start = server_time() + 31500ms
    supply("maintenance.json", json.encode([Window { site: "east", start, end: start + 1m }]))
    expect ask("www.agency.test", :a).answers == ["www.agency.test 25 A 192.0.2.1"]
    wait(20s)
    expect ask("www.agency.test", :a).answers == ["www.agency.test 5 A 192.0.2.1"]
    wait(6s)
    expect ask("www.agency.test", :a).answers == ["www.agency.test 60 A 192.0.2.2"]
    wait(65s)
    expect ask("www.agency.test", :a).answers == ["www.agency.test 60 A 192.0.2.1"]
    move_clock(-30s)
    expect address() == "192.0.2.2"
  })
}

test "the news that a site has no IPv6 address also expires before its maintenance" {
  with_server(samples.files, () => {
    supply("health.json", `{"central": "up", "west": "up"}`)
    start = server_time() + 16500ms
    supply("maintenance.json", json.encode([Window { site: "west", start, end: start + 1h }]))
    from_seattle = "10.2.3.0/24"
    response = ask_from(from_seattle, "www.agency.test", :aaaa)
    expect response.answers.is_empty()
    expect response.authorities == ["agency.test 10 SOA ns1.example hostmaster.example 10"]
    wait(11s)
    expect given(from_seattle, "www.agency.test", :aaaa) == "60 AAAA 2001:db8::2"
  })
}

test "a window with an unknown field gets the schedule refused" {
  with_server(example.files, () => {
    schedule =
      `[{"site": "oregon", "start": "2020-01-01T00:00:00Z", "end": "2999-01-01T00:00:00Z"}]`
    supply("maintenance.json", schedule.replace("}", `, "reason": "new disks"}`))
    expect given(from_west, www) == oregon and stale_files() == ["maintenance.json"]
    supply("maintenance.json", schedule)
    expect given(from_west, www) == kansas and stale_files().is_empty()
  })
}

test "a window with too little notice is logged once, and obeyed" {
  with_server(example.files, () => {
    expect schedule_at(noon, [window("oregon", 20s, 1h)]) == [short_notice("oregon", "12:00:20")]
    expect given(from_west, www) == "14 A 192.0.2.30"
    expect schedule_at(noon + 2s, [window("oregon", 20s, 2h)]).is_empty()
  })
}

test "a window that has ended, has enough notice or was there at the start isn't logged" {
  with_server(example.files, () => {
    windows = [window("virginia", -1m, 1h), window("kansas", 65s, 1h), window("oregon", -2h, -1h)]
    expect schedule_at(noon, windows) == [short_notice("virginia", "11:59:00")]

    kill()
    since = checkpoint()
    start([])
    wait(1s)
    expect since.was_logged("maintenance.json") and not since.was_logged("short notice")
  })
}

test "a window is new by its site and start, as against the last schedule that was in force" {
  with_server(example.files, () => {
    first = window("oregon", 20s, 1h)
    expect schedule_at(noon, [first]).size == 1
    supply("maintenance.json", "[")
    expect schedule_at(noon + 5s, [first, window("kansas", 20s, 1h), window("oregon", 21s, 1h)])
      == [short_notice("kansas", "12:00:20"), short_notice("oregon", "12:00:21")]

    expect schedule_at(noon + 7s, []).is_empty()
    expect schedule_at(noon + 9s, [first]) == [short_notice("oregon", "12:00:20")]
  })
}

test "a window that had ended gets a line when it's reopened, and none when it's then extended" {
  with_server(example.files, () => {
    kill()
    write_file("in/maintenance.json", json.encode([window("oregon", -1h, -1m)]))
    move_clock(noon - server_time())
    start([])
    expect given(from_west, www) == oregon
    expect schedule_at(noon + 10s, [window("oregon", -1h, 1h)])
      == [short_notice("oregon", "11:00:00")]
    expect given(from_west, www) == kansas
    expect schedule_at(noon + 12s, [window("oregon", -1h, 2h)]).is_empty()
  })
}

test "the lifetime in zone.json is that of answers, and sets the notice that maintenance needs" {
  with_server(example.files, () => {
    restart([("zone.json", example.zone_json.replace(`"ttl_seconds": 60`, `"ttl_seconds": 20`))])
    expect given(from_west, www) == "20 A 192.0.2.30"
    windows = [window("kansas", 24s, 1h), window("oregon", 25s, 1h)]
    expect schedule_at(noon, windows, needed: 25s) == [short_notice("kansas", "12:00:24")]
  })
}
