import ./samples { network_of, read_topology, topology_json }

fn region_of(address: Str) -> Text {
  sample = read_topology()
  sample.regions[sample.place(network_of(address)).region]
}

fn km_between(from: (Latitude, Longitude), to: (Latitude, Longitude)) -> Int {
  distance_km(
    RegionEntry { name: "a", latitude: from.0, longitude: from.1, networks: [] },
    Site { name: "b", ipv4: :v4(1), ipv6: none, latitude: to.0, longitude: to.1 },
  )
}

test "the smallest block that holds a network gives its region" {
  expect region_of("10.1.255.255") == "boston"
  expect region_of("10.2.0.0") == "seattle"
  expect region_of("10.2.7.200") == "boston"
  expect region_of("2001:db8:2:ffff::1") == "seattle"
}

test "a network that isn't listed is in the default region" {
  expect region_of(each("10.0.255.255", "10.3.0.0", "::1")) == "chicago"
}

test "distances are measured around the globe" {
  expect km_between((51.5074, -0.1278), (40.7128, -74.006)) == 5570  // London to New York
  expect km_between((0.0, 179.5), (0.0, -179.5)) == 111
  expect km_between((90.0, 0.0), (90.0, 120.0)) == 0
  expect km_between((-12.0, -94.0), (12.0, 86.0)) == 20_015
}

test "a topology that couldn't keep the rules is refused, with the reason" {
  (from, to, reason) = each(
    (`"west"`, `"east"`, "the site east is listed twice"),
    (`"seattle"`, `"boston"`, "the region boston is listed twice"),
    ("192.0.2.99", "192.0.2.1", "the address 192.0.2.1 is listed twice"),
    ("2001:db8::2", "2001:db8:0::1", "the address 2001:db8::1 is listed twice"),
    ("2001:db8::99", "2001:db8::2", "the address 2001:db8::2 is listed twice"),
    ("2001:db8::2", "::ffff:192.0.2.3", "the address 192.0.2.3 is listed twice"),
    ("10.2.7.0/24", "10.2.0.0/16", "the block 10.2.0.0/16 is listed twice"),
    ("10.2.7.0/24", "10.2.7.0/25", "is smaller than a /24"),
    ("2001:db8:2::/48", "2001:db8:2::/49", "is smaller than a /48"),
    (`"default_region": "chicago"`, `"default_region": "rome"`, "rome isn't listed"),
    ("192.0.2.99", "::99", "must be an IPv4 address"),
    ("42.4", "92.4", "latitude"),
  )
  expect read_topology(topology_json.replace(from, to)) fails e and "{e}".contains(reason)
}
