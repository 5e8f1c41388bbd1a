// These tests run the real main on a simulated network and clock.
import json
import tasks
import server/scenarios {
  checkpoint, kill, move_clock, remove_file, run_command, send_sigterm, start, udp_connect_to, wait,
  write_bytes, write_file,
}
import ./example
import ./maintenance { Window }
import ./resolver { question }
import ./samples { noon }
import ./scenes/helpers {
  ask, ask_from, explained, forms, from_midwest, from_northeast, from_west, given, kansas, oregon,
  schedule_at, send, server_time, short_notice, stale_time, supply, tax_window, virginia, window,
  www,
}

with scenarios

const arguments: [Str] = ["--listen", "127.0.0.1:8090", "--inputs", "in"]

// Runs the scene against a server that has started with these files.
pub fn with_server(files: [(Str, [u8])], scene: fn()) {
  scenarios.run(main, settings: arguments, files: files, () => {
    udp_connect_to("resolver", 8090)
    scene()
  })
}

// Starts the server again, with these new contents for some of its files.
pub fn restart(changes: [(Str, Text)] = []) {
  kill()
  for (file, contents) in changes { write_file("in/{file}", contents) }
  start([])
}

// Checks that the server won't start again with its files as they are, and returns what it says.
pub fn refused_start() -> Text {
  kill()
  ended = run_command(arguments.join(" "))
  expect ended.exit_code == 2
  ended.stderr
}

test "the sender gets its nearest site" {
  with_server(samples.files, () => {
    expect ask("www.agency.test", :a).answers == ["www.agency.test 60 A 192.0.2.1"]
  })
}

test "the server doesn't guess at a file that's broken or missing when it starts" {
  with_server(samples.files, () => {
    file = each("topology.json", "health.json", "maintenance.json", "capacity.json")
    if each(true, false) { write_file("in/{file}", "[oops") } else { remove_file("in/{file}") }
    expect refused_start().contains(file)
  })
}

test "a flood of text queries gets short replies, and doesn't affect addresses" {
  with_server(samples.files, () => {
    texts = tasks.map_index(210, i => {
      udp_connect_to("flood-{i}", 8090)
      reply = write_bytes("flood-{i}", question("www.agency.test", :txt), 1s)
      expect resolver.decode(
        write_bytes("flood-{i}", question("www.agency.test", :a), 1s).bytes()
      ).answers == ["www.agency.test 60 A 192.0.2.1"]
      resolver.decode(reply.bytes()).answers[0]
    })

    // The flood takes 5 ms to arrive, in which the quota gains one more.
    expect texts.count(text => text.contains("site east")) == 201
    expect texts.count(text => text == "www.agency.test 0 TXT busy, ask again") == 9
    wait(1s)
    expect ask("www.agency.test", :txt).answers[0].contains("site east")
  })
}

test "text queries that get no explanation don't use up the quota" {
  with_server(samples.files, () => {
    other = each("_dmarc.agency.test", "agency.test", "www.elsewhere.example")
    responses = tasks.map_index(220, i => {
      udp_connect_to("asker-{i}", 8090)
      asked = question(if i < 210 { other } else { "www.agency.test" }, :txt)
      resolver.decode(write_bytes("asker-{i}", asked, 1s).bytes())
    })

    for response in responses[210..] { expect response.answers[0].contains("site east") }
  })
}

test "the server is the authority for its zone" {
  with_server(samples.files, () => {
    response = ask("agency.test", :ns)
    expect response.is_authoritative
    expect response.answers == ["agency.test 60 NS ns1.example", "agency.test 60 NS ns2.example"]
  })
}

test "the server doesn't start with a bad zone" {
  with_server(samples.files, () => {
    write_file("in/zone.json", samples.zone_json.replace("www.agency.test", "www.other.test"))
    expect refused_start().contains("zone.json: the host www.other.test is outside the origin")
  })
}

test "a query about someone else's name is refused" {
  with_server(samples.files, () => {
    asked = question("Www.Elsewhere.example", :a)
    expect send(asked) == concat([[0x12, 0x34, 0x81, 5], asked[4..]])
  })
}

test "a malformed query or another operation gets only a header" {
  with_server(samples.files, () => {
    var asked = question("www.elsewhere.example", :a)
    expect send(asked[..20]) == [0x12, 0x34, 0x81, 1, 0, 0, 0, 0, 0, 0, 0, 0]
    asked[2] = 5 << 3  // an update
    expect send(asked) == [0x12, 0x34, 0xa8, 4, 0, 0, 0, 0, 0, 0, 0, 0]
  })
}

test "a reply or a scrap gets no answer, and the server carries on" {
  with_server(samples.files, () => {
    reply = send(question("www.elsewhere.example", :a))
    expect send(reply).is_empty()
    expect send([1, 2, 3]).is_empty()
    expect send(question("www.elsewhere.example", :a)) == reply
  })
}

test "a datagram of over 4,096 bytes is dropped, and the server carries on" {
  with_server(samples.files, () => {
    var padded = question("www.agency.test", :a)
    padded.grow_to(4097, 0)
    expect send(padded).is_empty()
    expect resolver.decode(send(padded[..4096])).answers == ["www.agency.test 60 A 192.0.2.1"]
  })
}

test "a shutdown is prompt and clean" {
  with_server(samples.files, () => {
    since = checkpoint()
    send_sigterm()
    expect since.exit_codes() == [0] and checkpoint().at - since.at < 1000
  })
}

test "an IPv4 subnet that's written as IPv6 gets the same site and explanation" {
  with_server(example.files, () => {
    (subnet, length, tail): (Str, u8, List<u8>) =
      each(("::ffff:203.0.113.0/120", 120, []), ("::ffff:203.0.113.7/128", 128, [7]))
    option = concat([
      [0, 8, 0, u8(19 + tail.size), 0, 2, length, 120],
      [0, 0, 0, 0, 0, 0, 0, 0, 0, 0, 0xff, 0xff, 203, 0, 113],
      tail,
    ])
    (response, text) = (ask_from(subnet, www, :a), ask_from(subnet, www, :txt))
    expect response.answer_for(www) == oregon and response.options == option
    expect text.answers == ask_from(from_west, www, :txt).answers and text.options == option
  })
}

test "a subnet that's steered as ::/48 gets a scope of 128, and others keep theirs" {
  with_server(example.files, () => {
    (subnet, expected, scope) = each(
      ("::1/128", kansas, 128),
      ("::/32", kansas, 128),
      ("::ffff:203.0.113.0/120", oregon, 120),
      ("2001:db8:3000::/48", oregon, 48),
    )
    response = ask_from(subnet, www, :a)
    expect response.answer_for(www) == expected
    expect response.options is some(option) and option[7] == scope
  })
}

test "a third host is served too" {
  with_server(example.files, () => {
    last = `tax.web.agency.example"`
    restart([("zone.json", example.zone_json.replace(last, last + `, "pay.web.agency.example"`))])
    expect given(from_west, "pay.web.agency.example") == oregon
  })
}

// Replaces the entry `"name": "up"` of the usual report.
fn report_with(name: Str, entries: Str) {
  supply("health.json", example.tax_health_json.replace("\"{name}\": \"up\"", entries))
}

test "a service's hosts only get its own sites" {
  with_server(example.tax_files, () => {
    expect given(from_west, www) == oregon
    expect given(from_west, each(forms, "FORMS.Tax.web.agency.example")) == kansas
    expect given(from_west, forms, :aaaa) == "60 AAAA 2001:db8::20"
  })
}

test "a service that fails at a site leaves it alone, and a site that fails takes all with it" {
  with_server(example.tax_files, () => {
    expect given(from_northeast, forms) == virginia and given(from_northeast, www) == virginia
    report_with(
      "virginia/tax",
      each(`"virginia/tax": "down"`, `"nevada": "up"`, `"virginia/tax": 0, "virginia/tax": "up"`),
    )
    expect given(from_northeast, forms) == kansas and given(from_northeast, www) == virginia
    expect explained(from_northeast, forms).last() == "closer: virginia, 350 km, has failed for tax"

    report_with("virginia", `"virginia": "down"`)
    for host in [forms, www] {
      expect given(from_northeast, host) == kansas
      expect explained(from_northeast, host).last() == "closer: virginia, 350 km, has failed"
    }
  })
}

test "a service with no open site gets its own emergency address, or else the common one" {
  with_server(example.tax_files, () => {
    supply(
      "health.json",
      example.tax_health_json
        .replace(`/tax": "up"`, `/tax": "down"`)
        .replace("}", `, "oregon/tax": "up"}`),
    )
    expect given(from_west, forms) == "60 A 192.0.2.98" and given(from_west, www) == oregon
    no_address = ask_from(from_west, forms, :aaaa)
    expect no_address.code == 0 and no_address.answers.is_empty()

    own = `, "emergency": {"ipv4": "192.0.2.98"}`
    restart([("topology.json", example.tax_topology_json.replace(own, ""))])
    expect given(from_west, forms) == "60 A 192.0.2.99"
    expect given(from_west, forms, :aaaa) == "60 AAAA 2001:db8::99"
  })
}

test "a service's figures count for it alone, and the common ones don't count for it" {
  with_server(example.tax_files, () => {
    usual = explained(from_northeast, www)
    supply(
      "capacity.json",
      example.tax_capacity_json.replace(`"northeast": 1000`, `"northeast": 8500`),
    )
    expect given(from_northeast, forms) == kansas
    expect explained(from_northeast, forms).last_items(2) == [
      "overloaded: the open sites share a demand of 10000 in proportion to their capacity of 5000",
      "closer: virginia, 350 km, is full, with 4000 from this region",
    ]
    expect given(from_northeast, www) == virginia and explained(from_northeast, www) == usual

    supply("capacity.json", example.tax_capacity_json.replace(`"virginia": 6000`, `"virginia": 0`))
    expect given(from_northeast, forms) == virginia and given(from_northeast, www) == kansas
  })
}

test "a service's window shortens its answers and closes the site for it alone" {
  with_server(example.tax_files, () => {
    expect schedule_at(noon, [tax_window("kansas", 30s, 1h)])
      == [short_notice("kansas/tax", "12:00:30")]
    expect given(from_midwest, forms) == "24 A 192.0.2.20"
    expect given(from_midwest, www) == kansas

    wait(noon + 25s - server_time())
    expect given(from_midwest, forms) == virginia
    expect given(from_midwest, www) == kansas

    wait(1h)
    expect given(from_midwest, forms) == kansas
  })
}

test "a service with the longest name is logged like any other" {
  with_server(example.tax_files, () => {
    long = "t".repeat(63)
    restart([
      ("topology.json", example.tax_topology_json.replace(`"tax"`, "\"{long}\"")),
      ("capacity.json", example.tax_capacity_json.replace("tax", long)),
    ])
    expect schedule_at(noon, [Window { ..window("kansas", 30s, 1h), service: long }])
      == [short_notice("kansas/{long}", "12:00:30")]
  })
}

test "a window that's widened to the whole site is new, and one that's narrowed isn't" {
  with_server(example.tax_files, () => {
    narrow = tax_window("kansas", 30s, 1h)
    expect schedule_at(noon, [narrow]).size == 1
    expect schedule_at(noon + 2s, [window("kansas", 30s, 1h)])
      == [short_notice("kansas", "12:00:30")]
    expect given(from_midwest, each(forms, www)) == "22 A 192.0.2.20"
    expect schedule_at(noon + 4s, [narrow]).is_empty()
    expect given(from_midwest, www) == kansas
  })
}

test "a service's explanation names it, and another host's is as it is without services" {
  with_server(example.tax_files, () => {
    expect explained(from_west, forms) == [
      "site kansas: 192.0.2.20 2001:db8::20",
      "service tax",
      "network 203.0.113.0/24 is in region west (listed in 203.0.113.0/24)",
      "at 2416 km it takes units 1 to 500 of the region's 500, and the network hashes to 176",
      "ttl 60",
      "closer: oregon, 925 km, doesn't run tax",
    ]

    beside_tax = explained(from_west, www)
    restart([
      ("topology.json", example.topology_json),
      ("health.json", example.health_json),
      ("capacity.json", example.capacity_json),
    ])
    expect explained(from_west, www) == beside_tax
  })
}

// Tax doesn't run in oregon.
fn bad_tax_schedule() -> Text { json.encode([tax_window("oregon", 0s, 1h)]) }

fn bad_tax_figures() -> Text {
  example.tax_capacity_json.replace(`"kansas": 3000`, `"kansas": 3000, "oregon": 1000`)
}

test "figures or a window for a service at a site where it doesn't run are stale, and change nothing" {
  with_server(example.tax_files, () => {
    move_clock(noon - server_time())
    usual = explained(from_west, forms)
    write_file("in/maintenance.json", bad_tax_schedule())
    supply("capacity.json", bad_tax_figures())
    expect given(from_west, forms) == kansas and given(from_west, www) == oregon

    lines = explained(from_west, forms)
    expect noon <= stale_time(lines[1], "capacity.json") <= noon + 1s
    expect noon <= stale_time(lines[2], "maintenance.json") <= noon + 1s
    expect lines[3] == "service tax" and lines[..1] + lines[3..] == usual
  })
}

test "the server doesn't start with a mistake about a service" {
  with_server(example.tax_files, () => {
    second = `{"name": "pay", "hosts": ["FORMS.tax.web.agency.example"], "sites": ["kansas"]}`
    (file, text, reason): (Str, Text, Str) = each(
      ("maintenance.json", bad_tax_schedule(), "no service named tax at the site oregon"),
      ("capacity.json", bad_tax_figures(), "for the service tax, there's no site named oregon"),
      (
        "topology.json",
        samples.with_services(example.topology_json, "[{example.tax_json}, {second}]"),
        "the host FORMS.tax.web.agency.example is listed twice",
      ),
      (
        "topology.json",
        example.tax_topology_json.replace("192.0.2.98", "192.0.2.30"),
        "an emergency address that belongs to the site oregon",
      ),
    )
    write_file("in/{file}", text)
    message = refused_start()
    expect message.contains(file) and message.contains(reason)
  })
}
