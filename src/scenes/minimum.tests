// The zone's minimum lifetime.
import json
import server/scenarios { move_clock, wait, write_file }
import ../example
import ../main { refused_start, restart, with_server }
import ../resolver { Kind }
import ../samples { noon }
import ./helpers {
  ask_from, explained, forms, from_midwest, from_west, given, kansas, oregon, schedule_at,
  server_time, short_notice, supply, tax_window, virginia, window, www,
}

with scenarios

fn zone_with_minimum(minimum: Str, usual: Int = 60) -> Text {
  samples.with_minimum(example.zone_json, minimum, usual)
}

test "the server doesn't start unless the minimum is a whole number from 0 to the usual lifetime" {
  with_server(example.files, () => {
    (minimum, usual): (Str, Int) = each(
      ("61", 60),
      ("-1", 60),
      ("2.5", 60),
      (`"20"`, 60),
      ("null", 60),
      ("100000000000000000000", 60),
      ("1", 0),
    )
    write_file("in/zone.json", zone_with_minimum(minimum, usual))
    expect refused_start().contains("min_ttl_seconds")
  })
}

test "the minimum and the usual lifetime may both be 0" {
  with_server(example.files, () => {
    restart([("zone.json", zone_with_minimum("0", usual: 0))])
    expect given(from_west, www) == "0 A 192.0.2.30"
  })
}

test "a site closes when its answers would fall below the minimum, and comes back after its window" {
  with_server(example.files, () => {
    restart([("zone.json", zone_with_minimum("20"))])
    expect schedule_at(noon, [window("oregon", 50s, 1h)]) == [short_notice("oregon", "12:00:50")]
    expect given(from_west, www) == "44 A 192.0.2.30"
    wait(noon + 24500ms - server_time())
    expect given(from_west, www) == "20 A 192.0.2.30"
    wait(noon + 25001ms - server_time())
    expect given(from_west, www, each(Kind.a, Kind.any_type)) == kansas
    expect given(from_west, www, :aaaa) == "60 AAAA 2001:db8::20"
    expect explained(from_west, www)
      .has("closer: oregon, 925 km, is out for maintenance until 2027-03-01T13:00:00.000Z")

    wait(noon + 1h - server_time())
    expect given(from_west, www) == oregon
  })
}

test "the last working site closes early too, for the emergency address" {
  with_server(example.files, () => {
    restart([("zone.json", zone_with_minimum("20"))])
    supply("health.json", `{"oregon": "up"}`)
    _ = schedule_at(noon, [window("oregon", 20s, 1h), window("oregon", 1h + 24s, 2h)])
    expect given(from_west, www) == "60 A 192.0.2.99"
    expect explained(from_west, www)
      .has("closer: oregon, 925 km, is out for maintenance until 2027-03-01T14:00:00.000Z")
  })
}

test "an AAAA reply with no address keeps to the minimum too" {
  with_server(example.files, () => {
    write_file("in/topology.json", example.topology_json.replace(`"ipv6": "2001:db8::30", `, ""))
    restart([("zone.json", zone_with_minimum("20"))])
    soa = "web.agency.example N SOA ns1.agency.example hostmaster.agency.example N"
    response = ask_from(from_west, www, :aaaa)
    expect response.answers.is_empty() and response.authorities == [soa.replace("N", "60")]

    _ = schedule_at(noon, [window("oregon", 26500ms, 1h)])
    expect ask_from(from_west, www, :aaaa).authorities == [soa.replace("N", "20")]
    wait(1s)
    expect given(from_west, www, :aaaa) == "60 AAAA 2001:db8::20"
  })
}

test "a service's window closes the site early for it alone" {
  with_server(example.tax_files, () => {
    restart([("zone.json", zone_with_minimum("20"))])
    _ = schedule_at(noon, [tax_window("kansas", 26500ms, 1h)])
    expect given(from_midwest, forms) == "20 A 192.0.2.20"
    expect explained(from_midwest, forms)
      .has("ttl 20, down from 60 for maintenance at 2027-03-01T12:00:26.500Z, minimum 20")
    wait(1s)
    expect given(from_midwest, forms) == virginia and given(from_midwest, www) == kansas
  })
}

test "a minimum above 0 ends the ttl line, and changes nothing else while no maintenance is near" {
  with_server(example.files, () => {
    (minimum, line): (Int?, Text) =
      each((none, "ttl 60"), (0, "ttl 60"), (20, "ttl 60, minimum 20"), (60, "ttl 60, minimum 60"))
    if minimum is some(seconds) { restart([("zone.json", zone_with_minimum("{seconds}"))]) }
    expect given(from_west, www) == oregon
      and given(from_west, www, :aaaa) == "60 AAAA 2001:db8::30"
    expect given(from_west, www, :txt).starts_with("0 TXT ")
    expect explained(from_west, www) == [
      "site oregon: 192.0.2.30 2001:db8::30",
      "network 203.0.113.0/24 is in region west (listed in 203.0.113.0/24)",
      "at 925 km it takes units 1 to 3000 of the region's 3000, and the network hashes to 1055",
      line,
    ]
  })
}

test "the emergency site's explanation has the minimum too" {
  with_server(example.files, () => {
    restart([("zone.json", zone_with_minimum("20"))])
    supply("health.json", example.health_json.replace(`"up"`, `"down"`))
    expect given(from_west, www) == "60 A 192.0.2.99"
    expect explained(from_west, www)[2..4] == ["no site is open", "ttl 60, minimum 20"]
  })
}

test "a server that starts shortly before maintenance explains the shorter lifetime and the minimum" {
  with_server(example.files, () => {
    write_file("in/maintenance.json", json.encode([window("oregon", 50s, 1h)]))
    move_clock(noon - server_time())
    restart([("zone.json", zone_with_minimum("20"))])
    wait(noon + 990ms - server_time())
    expect given(from_west, www) == "44 A 192.0.2.30"
    expect explained(from_west, www).last()
      == "ttl 44, down from 60 for maintenance at 2027-03-01T12:00:50.000Z, minimum 20"
  })
}
