import json
import ./allocation { Shares }
import ./example
import ./health { Health }
import ./maintenance { Window }
import ./samples { common_capacity, network_of, noon, read_zone, sample_inputs }
import ./topology { common_group }

fn Steering.site_name(self, address: Str) -> Text {
  site = @choose(common_group, network_of(address)).site else return "emergency"
  @inputs.topology.sites[site].name
}

fn with_working(sites: [Text]) -> Steering {
  new(Inputs { ..sample_inputs(), health: Health { working: Set.of(sites) } }, noon)
}

fn with_capacity(sites: List<Rate>, demand: List<Rate>) -> Steering {
  new(Inputs { ..sample_inputs(), capacity: common_capacity(sites, demand) }, noon)
}

// The sites of 10,000 neighboring networks, all in Boston.
fn Steering.boston_sites(self) -> List<Size?> {
  List.filled_by(
    10_000,
    i => @choose(common_group, network.of(:v4(u32(0x7f00_0000 + i * 256)))).site,
  )
}

fn Steering.boston_percents(self) -> List<Int> { percents(@boston_sites()) }

// What each site takes of 10,000 networks, to the nearest 5%.
fn percents(sites: [Size?]) -> List<Int> {
  List.filled_by(3, site => (sites.count(each => each == site) + 250) / 500 * 5)
}

test "each region gets its nearest site" {
  steering = new(sample_inputs(), noon)
  expect steering.site_name("10.1.0.1") == "east"
  expect steering.site_name("10.9.0.1") == "central"
  expect steering.site_name("10.2.0.1") == "west"
}

test "as sites fail, a visitor gets the next closest, and at last the emergency site" {
  expect with_working(["central", "west"]).site_name("10.1.0.1") == "central"
  expect with_working(["west"]).site_name("10.1.0.1") == "west"
  expect with_working(["unknown"]).site_name("10.1.0.1") == "emergency"
}

test "maintenance shortens only its own site's answers, and moves its visitors while it lasts" {
  var steering = new(sample_inputs(), noon)
  window = Window { site: "east", start: noon + 30s, end: noon + 1h }
  steering.update(:maintenance(maintenance.new([window], steering.inputs.topology)))
  boston = network_of("10.1.0.1")
  expect steering.choose(common_group, boston) == Choice { site: 0, ttl: 25 }
  expect steering.choose(common_group, network_of("10.2.0.1")) == Choice { site: 2, ttl: 60 }

  steering.set_time(noon + 25s)
  expect steering.choose(common_group, boston) == Choice { site: 1, ttl: 60 }
  steering.set_time(noon + 1h)
  expect steering.choose(common_group, boston) == Choice { site: 0, ttl: 60 }
  steering.set_time(noon + 30m)
  expect steering.choose(common_group, boston) == Choice { site: 1, ttl: 60 }
}

test "a region's networks are divided as its demand is" {
  expect with_capacity([500, 600, 1000], [1000, 300, 0]).boston_percents() == [50, 30, 20]
}

test "IPv6 networks are divided as evenly, whether they're neighbors or far apart" {
  steering = with_capacity([300, 500, 1000], [0, 1000, 0])
  step = each(1 << 16, 1 << 32)
  sites = List.filled_by(
    10_000,
    i => steering.choose(common_group, network.of(:v6(u64((0x2400 << 48) + i * step), 0))).site,
  )
  expect percents(sites) == [30, 50, 20]
}

test "a surge beyond all capacity is shared out, and nobody gets the emergency site" {
  expect with_capacity([10, 20, 10], [4000, 0, 0]).boston_percents() == [25, 50, 25]
}

// The sites are virginia, kansas and oregon, and the regions are northeast, midwest and west.
fn example_shares(sites: List<Rate>, demand: List<Rate>) -> Shares {
  places = json.decode_strict<topology.File>(example.topology_json)
  inputs = Inputs {
    ..sample_inputs(),
    topology: topology.new(places, read_zone(example.zone_json)),
    health: health.new(health.decode(example.health_json)),
    capacity: common_capacity(sites, demand),
  }

  new(inputs, noon).divisions[common_group].shares
}

test "with small figures, no site is overloaded while another has room" {
  expect example_shares([6, 8, 5], [13, 4, 3]) == [[6, 5, 2], [0, 4, 0], [0, 0, 3]]
  expect example_shares([1, 1, 1], [3, 1, 0]) == [[2, 0, 1], [0, 1, 0], [0, 0, 0]]
}

test "a small change in the forecast moves few networks" {
  before = with_capacity([500, 1000, 1000], [1000, 0, 0]).boston_sites()
  after = with_capacity([500, 1000, 1000], [1010, 0, 0]).boston_sites()
  moved = List.filled_by(before.size, i => before[i] != after[i]).count(has_moved => has_moved)
  expect 0 < moved < 100
}

test "a region with no expected demand gets its nearest open site" {
  expect with_capacity([1, 1, 1], [0, 0, 0]).site_name("10.2.0.1") == "west"
  expect with_capacity([1, 1, 0], [0, 0, 0]).site_name("10.2.0.1") == "central"
  expect with_capacity([0, 0, 0], [0, 5, 0]).site_name("10.2.0.1") == "emergency"
}
