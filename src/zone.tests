import ./samples { read_zone, zone_json }

test "a zone that couldn't work is refused, with the reason" {
  (from, to, reason) = each(
    ("www.agency.test", "wwwagency.test", "outside the origin"),
    ("www.agency.test", "w w.agency.test", "isn't a domain name"),
    ("ns1.example", "ns1.agency.test", "inside the origin"),
    (`"ns1.example", "ns2.example"`, "", "has to be a name server"),
    ("60", "-1", "ttl_seconds"),
  )
  expect read_zone(zone_json.replace(from, to)) fails e and "{e}".contains(reason)
}
