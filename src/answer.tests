import ./resolver { Kind, Response, question }
import ./samples { address_of, noon, read_zone, sample_inputs, zone_json }

const soa = "agency.test 60 SOA ns1.example hostmaster.example 60"

fn exchange(datagram: [u8], zone_text: Str = zone_json, sender: Str = "10.1.0.1") -> Response {
  request = query.read(datagram) else panic("the query was ignored")
  reply =
    respond(read_zone(zone_text), steering.new(sample_inputs(), noon), address_of(sender), request)
  resolver.decode(reply.encode())
}

fn ask(host: Str, kind: Kind) -> Response { exchange(question(host, kind)) }

test "a host has the addresses of the sender's site, however its name is spelled" {
  expect ask("WwW.agency.TEST", each(Kind.a, Kind.any_type)).answers
    == ["WwW.agency.TEST 60 A 192.0.2.1"]
  expect ask("forms.tax.agency.test", :aaaa).answers
    == ["forms.tax.agency.test 60 AAAA 2001:db8::1"]
}

test "a site without IPv6 doesn't borrow another's address" {
  response = exchange(question("www.agency.test", :aaaa), sender: "10.2.0.1")
  expect response.code == 0 and response.answers.is_empty() and response.authorities == [soa]
}

test "the origin may be a host too" {
  zone_text = zone_json.replace("www.agency.test", "agency.test")
  expect exchange(question("agency.test", :a), zone_text).answers == ["agency.test 60 A 192.0.2.1"]
  expect exchange(question("agency.test", :soa), zone_text).answers == [soa]
}

test "the origin has an SOA record" {
  expect ask("agency.test", each(Kind.soa, Kind.any_type)).answers == [soa]
}

test "an unknown name in the zone doesn't exist" {
  response = ask(each("ww.agency.test", "a.www.agency.test"), :a)
  expect response.code == 3 and response.is_authoritative
  expect response.answers.is_empty() and response.authorities == [soa]
}

test "a name that exists, if only as a host's parent, may have no records of a type" {
  (host, kind) = each(("tax.agency.test", Kind.a), ("agency.test", :a), ("www.agency.test", :mx))
  response = ask(host, kind)
  expect response.code == 0 and response.is_authoritative
  expect response.answers.is_empty() and response.authorities == [soa]
}

test "other zones, other classes and zone transfers are refused" {
  var chaos = question("www.agency.test", :txt)
  chaos[chaos.size - 1] = 3
  response = exchange(each(chaos, question("test", :ns), question("agency.test", :axfr)))
  expect response.code == 5 and not response.is_authoritative
  expect response.answers.is_empty() and response.authorities.is_empty()
}

test "a reply that's too long is truncated" {
  servers = List.filled_by(9, i => "\"ns{i}.{"x".repeat(60)}\"").join(",")
  response = exchange(question("agency.test", :ns), zone_json.replace(`"ns2.example"`, servers))
  expect response.is_truncated and response.answers.is_empty()
}
