import json
import ./direct { exchange, reply_to }
import ./inputs { Inputs, LiveFile }
import ./resolver { Kind, Response, question, with_edns }
import ./samples { noon, read_zone, sample_inputs, zone_json }

const soa = "agency.test 60 SOA ns1.example hostmaster.example 60"

fn sample(zone_text: Str = zone_json) -> Steering {
  steering.new(Inputs { ..sample_inputs(), zone: read_zone(zone_text) }, noon)
}

fn ask(host: Str, kind: Kind) -> Response { exchange(sample(), question(host, kind)) }

test "a host has the addresses of the sender's site, however its name is spelled" {
  expect ask("WwW.agency.TEST", each(Kind.a, Kind.any_type)).answers
    == ["WwW.agency.TEST 60 A 192.0.2.1"]
  expect ask("forms.tax.agency.test", :aaaa).answers
    == ["forms.tax.agency.test 60 AAAA 2001:db8::1"]
}

test "a site without IPv6 doesn't borrow another's address" {
  response = exchange(sample(), question("www.agency.test", :aaaa), sender: "10.2.0.1")
  expect response.code == 0 and response.answers.is_empty() and response.authorities == [soa]
}

test "the emergency site has an IPv6 address too" {
  var inputs = sample_inputs()
  inputs.health.working = Set()
  response = exchange(steering.new(inputs, noon), question("www.agency.test", :aaaa), "10.2.0.1")
  expect response.answers == ["www.agency.test 60 AAAA 2001:db8::99"]
}

test "the origin may be a host too" {
  state = sample(zone_json.replace("www.agency.test", "agency.test"))
  expect exchange(state, question("agency.test", :a)).answers == ["agency.test 60 A 192.0.2.1"]
  expect exchange(state, question("agency.test", :soa)).answers == [soa]
}

fn ask_for(subnet: Str, host: Str = "www.agency.test") -> Response {
  exchange(sample(), with_edns(question(host, :a), subnet))
}

test "a subnet in the query is steered in place of the sender, and comes back with its scope" {
  west: List<Text> = ["www.agency.test 60 A 192.0.2.3"]
  expect ask_for(each("10.2.3.0/24", "10.2.3.4/32", "10.2.0.0/16", "2001:db8:2:100::/56")).answers
    == west
  expect ask_for("10.2.3.4/32").options == [0, 8, 0, 8, 0, 1, 32, 24, 10, 2, 3, 4]
  expect ask_for("10.2.0.0/16").options == [0, 8, 0, 6, 0, 1, 16, 24, 10, 2]
  expect ask_for("2001:db8:2:100::/56").options
    == [0, 8, 0, 11, 0, 2, 56, 48, 0x20, 1, 0x0d, 0xb8, 0, 2, 1]
}

test "a subnet outside ::ffff:0:0/96 is IPv6, even if it ends like an IPv4 one" {
  (subnet, scope) = each(
    ("::10.2.3.0/120", 128),
    ("::fffe:10.2.3.0/120", 128),
    ("::1:ffff:10.2.3.0/120", 128),
    ("::fffe:0:0/95", 128),
    ("0:0:0:ffff::/64", 128),
    ("0:0:1::ffff:10.2.3.0/120", 48),
    ("64:ff9b::10.2.3.0/120", 48),
  )
  response = ask_for(subnet)
  expect response.answers == ["www.agency.test 60 A 192.0.2.2"]
  expect response.options is some(option) and option[7] == scope
}

type Ipv4Length = Int where 0 <= it <= 32

// Seattle is in 10.2/16, and the sender is in Boston.
test "any IPv4 subnet gets the same records whichever way it's written" (
  number: u32,
  is_in_seattle: Bool,
  length: Ipv4Length,
  kind: Kind,
) {
  address: Addr = :v4(if is_in_seattle { 0x0a02_0000 | (number & 0xffff) } else { number })
  first = Net.new(address, length)?.first else panic("the length fits")
  asked = question("www.agency.test", kind)
  plain = exchange(sample(), with_edns(asked, "{first}/{length}"))
  query_bytes = with_edns(asked, "::ffff:{first}/{96 + length}")

  // The subnet comes back as it was sent, with a scope if the records depend on the visitor.
  var option = copy query_bytes[asked.size + 11..]
  if kind is :a | :aaaa | :txt | :any_type { option[7] = 120 }
  expect exchange(sample(), query_bytes) == Response { ..plain, options: option }
}

test "an empty subnet leaves the choice to the sender's address" {
  response = ask_for("0.0.0.0/0")
  expect response.answers == ["www.agency.test 60 A 192.0.2.1"]
  expect response.options == [0, 8, 0, 4, 0, 1, 0, 0]
  expect ask_for("::/0") == Response { ..response, options: [0, 8, 0, 4, 0, 2, 0, 0] }
}

test "an answer that's the same for everyone has no scope" {
  expect ask_for("10.0.0.0/8", host: "nothing.agency.test").options == [0, 8, 0, 5, 0, 1, 8, 0, 10]
}

test "a reply has an OPT record only if the query had one" {
  expect ask("www.agency.test", :a).options is none
  expect exchange(sample(), with_edns(question("www.agency.test", :a))).options == []
}

test "a later version of EDNS or a bad subnet gets its own error" {
  later = exchange(sample(), with_edns(question("www.agency.test", :a), version: 1))
  expect later.code == 16 and later.answers.is_empty()

  var bytes = with_edns(question("www.agency.test", :a), "10.2.0.0/15")
  bytes[bytes.size - 1] = 3
  bad = exchange(sample(), bytes)
  expect bad.code == 1 and bad.answers.is_empty() and bad.options == []
}

test "a text query explains the choice for the visitor's subnet" {
  response = exchange(sample(), with_edns(question("www.agency.test", :txt), "10.2.3.0/24"))
  [text] = response.answers else panic("there should be one record")
  expect text.starts_with("www.agency.test 0 TXT site west: 192.0.2.3; |network 10.2.3.0/24 is in")
  expect response.options == [0, 8, 0, 7, 0, 1, 24, 24, 10, 2, 3]
}

// The datagram that explains a choice with the longest names, to a client that takes `size` bytes.
fn longest_explanation(size: u16, stale: [LiveFile] = []) -> List<u8> {
  host = "{"a.".repeat(121)}agency.test"
  long = "e".repeat(63)
  var inputs = sample_inputs()
  inputs.zone = read_zone(zone_json.replace("www.agency.test", host))
  inputs.topology =
    samples.read_topology(samples.topology_json.replace("central", long).replace("seattle", long))
  inputs.health.working = Set.of([long])

  state = steering.new(inputs, noon)
  bytes = with_edns(question(host, :txt), "2001:db8:2:ffff:ffff:ffff:ffff:ffff/128", size)
  reply_to(state, bytes, "::1", stale) else panic("the query was ignored")
}

test "an explanation is shortened and not truncated, even with the longest names" {
  size = u16(each(512..700))
  reply = longest_explanation(size)
  expect reply.size <= size
  expect resolver.decode(reply).answers is [text]
    and text.contains("TXT site {"e".repeat(63)}: 192.0.2.2")
}

test "a shortened explanation keeps its stale lines, or the reply is truncated" {
  size = u16(each(512..700))
  reply = longest_explanation(size, stale: [:maintenance, :capacity, :health])
  response = resolver.decode(reply)
  expect reply.size <= size

  // The first four lines take 311 bytes, and the rest of the reply takes 318.
  expect response.is_truncated == (size < 629)
  if response.is_truncated {
    expect response.answers.is_empty()
  } else {
    expect response.answers[0].split('|').list()[1..4] == [
      "stale: health.json has been unusable since 2027-03-01T12:00:00.000Z; ",
      "stale: capacity.json has been unusable since 2027-03-01T12:00:00.000Z; ",
      "stale: maintenance.json has been unusable since 2027-03-01T12:00:00.000Z; ",
    ]
  }
}

test "a shortened explanation keeps its service, or the reply is truncated" {
  (host, service) = ("{"a.".repeat(121)}agency.test", "t".repeat(63))
  zone = read_zone(zone_json.replace("forms.tax.agency.test", host))
  entry = samples.tax_json.replace("forms.tax.agency.test", host).replace("tax", service)
  file =
    json.decode_strict<topology.File>(samples.with_services(samples.topology_json, "[{entry}]"))
  state =
    steering.new(Inputs { ..samples.tax_inputs(), zone, topology: topology.new(file, zone) }, noon)

  size = u16(each(560..700))
  bytes = with_edns(question(host, :txt), size: size)
  reply = reply_to(state, bytes, "::1", LiveFile.all) else panic("the query was ignored")
  response = resolver.decode(reply)
  expect reply.size <= size

  // The first five lines take 320 bytes, and the rest of the reply takes 294.
  expect response.is_truncated == (size < 614)
  if response.is_truncated {
    expect response.answers.is_empty()
  } else {
    expect response.answers[0].split('|').get(4) == "service {service}; "
  }
}

test "the origin has an SOA record" {
  expect ask("agency.test", each(Kind.soa, Kind.any_type)).answers == [soa]
}

test "an unknown name in the zone doesn't exist" {
  response = ask(each("ww.agency.test", "a.www.agency.test"), :a)
  expect response.code == 3 and response.is_authoritative
  expect response.answers.is_empty() and response.authorities == [soa]
}

test "a name that exists, if only as a host's parent, may have no records of a type" {
  (host, kind) = each(("tax.agency.test", Kind.a), ("agency.test", :a), ("www.agency.test", :mx))
  response = ask(host, kind)
  expect response.code == 0 and response.is_authoritative
  expect response.answers.is_empty() and response.authorities == [soa]
}

test "other zones, other classes and zone transfers are refused" {
  var chaos = question("www.agency.test", :txt)
  chaos[chaos.size - 1] = 3
  response = exchange(sample(), each(chaos, question("test", :ns), question("agency.test", :axfr)))
  expect response.code == 5 and not response.is_authoritative
  expect response.answers.is_empty() and response.authorities.is_empty()
}

test "a reply that's too long for the client is truncated" {
  servers = List.filled_by(9, i => "\"ns{i}.{"x".repeat(60)}\"").join(",")
  state = sample(zone_json.replace(`"ns2.example"`, servers))
  response = exchange(state, question("agency.test", :ns))
  expect response.is_truncated and response.answers.is_empty()
  expect exchange(state, with_edns(question("agency.test", :ns), size: 600)).is_truncated
  expect exchange(state, with_edns(question("agency.test", :ns))).answers.size == 10
}
