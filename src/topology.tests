import ./samples {
  network_of, read_topology, read_zone, tax_json, tax_topology, topology_json, with_services,
}

fn region_of(address: Str) -> Text {
  sample = read_topology()
  sample.regions[sample.place(network_of(address)).region]
}

fn km_between(from: (Latitude, Longitude), to: (Latitude, Longitude)) -> Int {
  distance_km(
    RegionEntry { name: "a", latitude: from.0, longitude: from.1, networks: [] },
    Site { name: "b", ipv4: :v4(1), ipv6: none, latitude: to.0, longitude: to.1 },
  )
}

test "the smallest block that holds a network gives its region" {
  expect region_of("10.1.255.255") == "boston"
  expect region_of("10.2.0.0") == "seattle"
  expect region_of("10.2.7.200") == "boston"
  expect region_of("2001:db8:2:ffff::1") == "seattle"
}

test "a network that isn't listed is in the default region" {
  expect region_of(each("10.0.255.255", "10.3.0.0", "::1")) == "chicago"
}

// A spot is a /24 in 10/8 or a /48 in 2001:db8::/32. With so few, blocks often hold one another.
type Part = u8 where it <= 3
type Shortfall = Int where 0 <= it <= 16
type Region = Int where 0 <= it < 3
data Spot { is_ipv6: Bool, high: Part, low: Part }

fn Spot.bits(self) -> Int { Int(@high) * 0x4100 + Int(@low) * 0x41 }

fn Spot.address(self) -> Addr {
  if @is_ipv6 {
    :v6(u64(0x2001_0db8 << 32 | @bits() << 16 | 7), 7)
  } else {
    :v4(u32(10 << 24 | @bits() << 8 | 7))
  }
}

test "a network's region is that of the longest listed prefix, in any order" (
  listed: List<(Spot, Shortfall, Region)>,
  visitor: Spot,
) {
  var file = json.decode_strict<File>(topology_json), seen = Set<Net>()
  for edit region in file.regions { region.networks = [] }

  var expected = (17, 1)  // the shortfall of the best block so far, and its region
  for (spot, shortfall, region) in listed {
    block = Net.new(spot.address(), (if spot.is_ipv6 { 48 } else { 24 }) - shortfall)
      else panic("the length fits")
    if not seen.add(block) { continue }
    file.regions[region].networks.push(block)
    if spot.is_ipv6 == visitor.is_ipv6 and spot.bits() >> shortfall == visitor.bits() >> shortfall {
      expected = min(expected, (shortfall, region))
    }
  }

  expect new(file, read_zone()).place(network.of(visitor.address())).region == expected.1
}

test "each region has its own distance to each site" {
  expect read_topology().km == [[624, 2043, 3857], [952, 704, 2615], [3731, 2391, 250]]
}

test "distances are measured around the globe" {
  expect km_between((51.5074, -0.1278), (40.7128, -74.006)) == 5570  // London to New York
  expect km_between((0.0, 179.5), (0.0, -179.5)) == 111
  expect km_between((90.0, 0.0), (90.0, 120.0)) == 0
  expect km_between((-12.0, -94.0), (12.0, 86.0)) == 20_015
}

test "a topology that couldn't keep the rules is refused, with the reason" {
  (from, to, reason) = each(
    (`"west"`, `"east"`, "the site east is listed twice"),
    (`"seattle"`, `"boston"`, "the region boston is listed twice"),
    ("192.0.2.99", "192.0.2.1", "the address 192.0.2.1 is listed twice"),
    ("2001:db8::2", "2001:db8:0::1", "the address 2001:db8::1 is listed twice"),
    ("2001:db8::99", "2001:db8::2", "the address 2001:db8::2 is listed twice"),
    ("2001:db8::2", "::ffff:192.0.2.3", "the address 192.0.2.3 is listed twice"),
    ("10.2.7.0/24", "10.2.0.0/16", "the block 10.2.0.0/16 is listed twice"),
    ("10.2.7.0/24", "10.2.7.0/25", "is smaller than a /24"),
    ("2001:db8:2::/48", "2001:db8:2::/49", "is smaller than a /48"),
    (`"default_region": "chicago"`, `"default_region": "rome"`, "rome isn't listed"),
    ("192.0.2.99", "::99", "must be an IPv4 address"),
    ("42.4", "92.4", "latitude"),
  )
  expect read_topology(topology_json.replace(from, to)) fails e and "{e}".contains(reason)
}

fn Topology.service_of(self, host: Str) -> ServiceName? {
  @groups[@group_of(name.parse(host) else panic("{host} isn't a name"))].service
}

const pay_json = `{"name": "pay", "hosts": ["www.agency.test"], "sites": ["east"]}`

test "a host is in the service that lists it, however it's spelled, or else in none" {
  one = tax_topology(tax_json.replace("forms.tax.agency.test", "Forms.TAX.agency.test."))
  expect one.service_of("forms.tax.agency.test") == "tax"
  expect one.service_of("www.agency.test") is none

  two = tax_topology("{pay_json}, {tax_json}")
  expect two.service_of("forms.tax.agency.test") == "tax"
  expect two.service_of("www.agency.test") == "pay"
}

test "a service that couldn't keep the rules is refused, with the reason" {
  (from, to, reason): (Str, Text, Str) = each(
    (`"pay"`, `"tax"`, "the service tax is listed twice"),
    (`"pay"`, `""`, "1 to 63 ASCII letters"),
    (`"pay"`, "\"{"p".repeat(64)}\"", "1 to 63 ASCII letters"),
    (`"pay"`, `"p_y"`, "1 to 63 ASCII letters"),
    (`"pay"`, `"p/y"`, "1 to 63 ASCII letters"),
    (`"pay"`, `"páy"`, "1 to 63 ASCII letters"),
    (`["www.agency.test"]`, "[]", "the service pay has no hosts"),
    (
      `"www.agency.test"`,
      `"www.agency.test", "WWW.agency.test"`,
      "WWW.agency.test is listed twice",
    ),
    (
      "www.agency.test",
      "FORMS.tax.agency.test.",
      "the host FORMS.tax.agency.test. is listed twice",
    ),
    ("www.agency.test", "tax.agency.test", "the host tax.agency.test isn't in zone.json"),
    ("www.agency.test", "www..test", "isn't a domain name"),
    (`["east"]`, "[]", "the service pay has no sites"),
    (`"east"`, `"east", "east"`, "the service pay has the site east twice"),
    (`"east"`, `"East"`, "the service pay has the unknown site East"),
    ("192.0.2.98", "192.0.2.3", "belongs to the site west"),
    ("192.0.2.98", "192.0.2.1", "belongs to the site east"),
    (`.98"`, `.98", "ipv6": "2001:db8:0::2"`, "belongs to the site central"),
    (`.98"`, `.98", "ipv6": "::ffff:192.0.2.3"`, "belongs to the site west"),
  )
  expect tax_topology("{tax_json}, {pay_json}".replace(from, to)) fails e and "{e}".contains(reason)
}

test "services may have long names, and may share an emergency address" {
  long = "Z-9".repeat(21)
  address = each("192.0.2.98", "192.0.2.99")
  other = pay_json.replace(`"pay"`, "\"{long}\", \"emergency\": \{\"ipv4\": \"{address}\"}")
  expect tax_topology("{tax_json}, {other}").service_of("www.agency.test") == long
}

test "a site's name may have a slash only if there are no services" {
  text = topology_json.replace(`"east"`, `"us/east"`)
  expect read_topology(each(text, with_services(text, "[]"))).sites[0].name == "us/east"
  expect read_topology(with_services(text, "[{tax_json}]")) fails e
    and "{e}".contains("the site us/east can't have a slash")
}
