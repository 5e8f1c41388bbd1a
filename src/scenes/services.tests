// The example with the service tax, which runs in virginia and kansas.
import json
import server/scenarios { move_clock, wait, write_file }
import ../example
import ../main { refused_start, restart, with_server }
import ../maintenance { Window }
import ../samples { noon }
import ./helpers {
  ask_from, explained, forms, from_midwest, from_northeast, from_west, given, kansas, oregon,
  schedule_at, server_time, short_notice, stale_time, supply, tax_window, virginia, window, www,
}

with scenarios

test "a service's hosts only get its own sites" {
  with_server(example.tax_files, () => {
    expect given(from_west, www) == oregon
    expect given(from_west, each(forms, "FORMS.Tax.web.agency.example")) == kansas
    expect given(from_west, forms, :aaaa) == "60 AAAA 2001:db8::20"
  })
}

// Replaces the entry `"name": "up"` of the usual report.
fn report_with(name: Str, entries: Str) {
  supply("health.json", example.tax_health_json.replace("\"{name}\": \"up\"", entries))
}

test "a service that fails at a site leaves it alone, and a site that fails takes all with it" {
  with_server(example.tax_files, () => {
    expect given(from_northeast, forms) == virginia and given(from_northeast, www) == virginia
    report_with(
      "virginia/tax",
      each(`"virginia/tax": "down"`, `"nevada": "up"`, `"virginia/tax": 0, "virginia/tax": "up"`),
    )
    expect given(from_northeast, forms) == kansas and given(from_northeast, www) == virginia
    expect explained(from_northeast, forms).last() == "closer: virginia, 350 km, has failed for tax"

    report_with("virginia", `"virginia": "down"`)
    for host in [forms, www] {
      expect given(from_northeast, host) == kansas
      expect explained(from_northeast, host).last() == "closer: virginia, 350 km, has failed"
    }
  })
}

test "a service with no open site gets its own emergency address, or else the common one" {
  with_server(example.tax_files, () => {
    supply(
      "health.json",
      example.tax_health_json
        .replace(`/tax": "up"`, `/tax": "down"`)
        .replace("}", `, "oregon/tax": "up"}`),
    )
    expect given(from_west, forms) == "60 A 192.0.2.98" and given(from_west, www) == oregon
    no_address = ask_from(from_west, forms, :aaaa)
    expect no_address.code == 0 and no_address.answers.is_empty()

    own = `, "emergency": {"ipv4": "192.0.2.98"}`
    restart([("topology.json", example.tax_topology_json.replace(own, ""))])
    expect given(from_west, forms) == "60 A 192.0.2.99"
    expect given(from_west, forms, :aaaa) == "60 AAAA 2001:db8::99"
  })
}

test "a service's figures count for it alone, and the common ones don't count for it" {
  with_server(example.tax_files, () => {
    usual = explained(from_northeast, www)
    supply(
      "capacity.json",
      example.tax_capacity_json.replace(`"northeast": 1000`, `"northeast": 8500`),
    )
    expect given(from_northeast, forms) == kansas
    expect explained(from_northeast, forms).last_items(2) == [
      "overloaded: the open sites share a demand of 10000 in proportion to their capacity of 5000",
      "closer: virginia, 350 km, is full, with 4000 from this region",
    ]
    expect given(from_northeast, www) == virginia and explained(from_northeast, www) == usual

    supply("capacity.json", example.tax_capacity_json.replace(`"virginia": 6000`, `"virginia": 0`))
    expect given(from_northeast, forms) == virginia and given(from_northeast, www) == kansas
  })
}

test "a service's overload is its own, and a tie goes by the topology's order and not the service's" {
  with_server(example.tax_files, () => {
    tax = example.tax_json.replace(`"virginia", "kansas"`, `"kansas", "virginia"`)
    figures = `
      {"tax": {"capacity": {"kansas": 1, "virginia": 1},
        "demand": {"northeast": 3, "midwest": 0, "west": 0}}}
      `
    restart([
      ("topology.json", samples.with_services(example.topology_json, "[{tax}]")),
      ("capacity.json", samples.with_services(example.capacity_json, figures)),
    ])
    expect given(from_northeast, forms) == virginia
    expect explained(from_northeast, forms)[3..] == [
      "at 350 km it takes units 1 to 2 of the region's 3, and the network hashes to 2",
      "ttl 60",
      "overloaded: the open sites share a demand of 3 in proportion to their capacity of 2",
    ]
    expect not explained(from_northeast, www).any(line => line.contains("overload"))
  })
}

test "a service's window shortens its answers and closes the site for it alone" {
  with_server(example.tax_files, () => {
    expect schedule_at(noon, [tax_window("kansas", 30s, 1h)])
      == [short_notice("kansas/tax", "12:00:30")]
    expect given(from_midwest, forms) == "24 A 192.0.2.20"
    expect given(from_midwest, www) == kansas

    wait(noon + 25s - server_time())
    expect given(from_midwest, forms) == virginia
    expect given(from_midwest, www) == kansas

    wait(1h)
    expect given(from_midwest, forms) == kansas
  })
}

test "a service with the longest name is logged like any other" {
  with_server(example.tax_files, () => {
    long = "t".repeat(63)
    restart([
      ("topology.json", example.tax_topology_json.replace(`"tax"`, "\"{long}\"")),
      ("capacity.json", example.tax_capacity_json.replace("tax", long)),
    ])
    expect schedule_at(noon, [Window { ..window("kansas", 30s, 1h), service: long }])
      == [short_notice("kansas/{long}", "12:00:30")]
  })
}

test "a window that's widened to the whole site is new, and one that's narrowed isn't" {
  with_server(example.tax_files, () => {
    narrow = tax_window("kansas", 30s, 1h)
    expect schedule_at(noon, [narrow]).size == 1
    expect schedule_at(noon + 2s, [window("kansas", 30s, 1h)])
      == [short_notice("kansas", "12:00:30")]
    expect given(from_midwest, each(forms, www)) == "22 A 192.0.2.20"
    expect schedule_at(noon + 4s, [narrow]).is_empty()
    expect given(from_midwest, www) == kansas
  })
}

test "a service's explanation names it, and another host's is as it is without services" {
  with_server(example.tax_files, () => {
    expect explained(from_west, forms) == [
      "site kansas: 192.0.2.20 2001:db8::20",
      "service tax",
      "network 203.0.113.0/24 is in region west (listed in 203.0.113.0/24)",
      "at 2416 km it takes units 1 to 500 of the region's 500, and the network hashes to 176",
      "ttl 60",
      "closer: oregon, 925 km, doesn't run tax",
    ]

    beside_tax = explained(from_west, www)
    restart([
      ("topology.json", example.topology_json),
      ("health.json", example.health_json),
      ("capacity.json", example.capacity_json),
    ])
    expect explained(from_west, www) == beside_tax
  })
}

// Tax doesn't run in oregon.
fn bad_tax_schedule() -> Text { json.encode([tax_window("oregon", 0s, 1h)]) }

fn bad_tax_figures() -> Text {
  example.tax_capacity_json.replace(`"kansas": 3000`, `"kansas": 3000, "oregon": 1000`)
}

test "figures or a window for a service at a site where it doesn't run are stale, and change nothing" {
  with_server(example.tax_files, () => {
    move_clock(noon - server_time())
    usual = explained(from_west, forms)
    write_file("in/maintenance.json", bad_tax_schedule())
    supply("capacity.json", bad_tax_figures())
    expect given(from_west, forms) == kansas and given(from_west, www) == oregon

    lines = explained(from_west, forms)
    expect noon <= stale_time(lines[1], "capacity.json") <= noon + 1s
    expect noon <= stale_time(lines[2], "maintenance.json") <= noon + 1s
    expect lines[3] == "service tax" and lines[..1] + lines[3..] == usual
  })
}

test "the server doesn't start with a mistake about a service" {
  with_server(example.tax_files, () => {
    second = `{"name": "pay", "hosts": ["FORMS.tax.web.agency.example"], "sites": ["kansas"]}`
    (file, text, reason): (Str, Text, Str) = each(
      ("maintenance.json", bad_tax_schedule(), "no service named tax at the site oregon"),
      ("capacity.json", bad_tax_figures(), "for the service tax, there's no site named oregon"),
      (
        "topology.json",
        samples.with_services(example.topology_json, "[{example.tax_json}, {second}]"),
        "the host FORMS.tax.web.agency.example is listed twice",
      ),
      (
        "topology.json",
        example.tax_topology_json.replace("192.0.2.98", "192.0.2.30"),
        "an emergency address that belongs to the site oregon",
      ),
    )
    write_file("in/{file}", text)
    message = refused_start()
    expect message.contains(file) and message.contains(reason)
  })
}
