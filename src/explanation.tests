import ./health { Health }
import ./inputs { Inputs }
import ./maintenance { Window }
import ./samples { common_capacity, network_of, noon, sample_inputs, tax_inputs }
import ./topology { common_group }

// The whole explanation, a line for each string, without the separators.
fn why(inputs: Inputs, address: Str = "10.1.0.1", group: Size = common_group) -> Text {
  strings =
    explain(steering.new(inputs, noon), StaleFiles(), group, network_of(address), room: 1000)
  strings.join("\n").replace("; \n", "\n")
}

test "the usual choice" {
  expect why(sample_inputs(), "10.9.8.7") == """
    site central: 192.0.2.2 2001:db8::2
    network 10.9.8.0/24 is in region chicago (the default)
    at 704 km it takes units 1 to 300 of the region's 300, and the network hashes to 289
    ttl 60
    """
}

test "a spill past a full site and a failed one, shortly before maintenance" {
  var inputs = sample_inputs()
  inputs.capacity.groups[common_group].sites[0] = 10
  inputs.health = Health { working: Set.of(["east", "west"]) }
  windows = [
    Window { site: "west", start: noon + 50s, end: noon + 1h },
    Window { site: "west", start: noon - 2h, end: noon - 1h },
    Window { site: "west", start: noon + 20s, end: noon + 30s },
  ]
  inputs.maintenance = maintenance.new(windows, inputs.topology)
  expect why(inputs) == """
    site west: 192.0.2.3
    network 10.1.0.0/24 is in region boston (listed in 10.1.0.0/16)
    at 3857 km it takes units 11 to 400 of the region's 400, and the network hashes to 268
    ttl 15, down from 60 for maintenance at 2027-03-01T12:00:20.000Z
    closer: east, 624 km, is full, with 10 from this region
    closer: central, 2043 km, has failed
    """
}

test "the emergency site, with what's wrong at each of the others" {
  var inputs = sample_inputs()
  inputs.capacity.groups[common_group].sites[0] = 0
  inputs.health = Health { working: Set.of(["east", "west"]) }
  inputs.maintenance =
    maintenance.new([Window { site: "west", start: noon, end: noon + 1h }], inputs.topology)
  expect why(inputs) == """
    emergency site: 192.0.2.99 2001:db8::99
    network 10.1.0.0/24 is in region boston (listed in 10.1.0.0/16)
    no site is open
    ttl 60
    closer: east, 624 km, has no capacity
    closer: central, 2043 km, has failed
    closer: west, 3857 km, is out for maintenance until 2027-03-01T13:00:00.000Z
    """
}

test "a site is out until the last of the windows that follow one another" {
  var inputs = sample_inputs()
  windows = [
    Window { site: "east", start: noon + 5h, end: noon + 6h },
    Window { site: "east", start: noon + 1h, end: noon + 3h },
    Window { site: "east", start: noon - 1h, end: noon + each(1h, 2h, 1h - 5s) },
  ]
  inputs.maintenance = maintenance.new(windows, inputs.topology)
  expect why(inputs).ends_with("is out for maintenance until 2027-03-01T15:00:00.000Z")
}

test "an overload, and a region with no expected demand" {
  text = why(Inputs { ..sample_inputs(), capacity: common_capacity([1, 2, 3], [0, 7, 0]) })
  expect text.contains("it's the closest open site, and the region has no expected demand")
  expect text.contains("share a demand of 7 in proportion to their capacity of 6")
}

fn why_for_tax(inputs: Inputs) -> List<Text> {
  why(inputs, group: 1).lines().map(line => Text(line))
}

test "a closer site is passed for the first reason that applies to the service" {
  var inputs = tax_inputs()
  window = Window { site: "central", service: "tax", start: noon, end: noon + 1h }
  inputs.capacity.groups[1].sites[1] = 0
  expect why_for_tax(inputs).last() == "closer: central, 2043 km, has no capacity"
  inputs.maintenance = maintenance.new([window], inputs.topology)
  expect why_for_tax(inputs).last()
    == "closer: central, 2043 km, is out for maintenance until 2027-03-01T13:00:00.000Z"
  _ = inputs.health.working.swap_remove("central/tax")
  expect why_for_tax(inputs).last() == "closer: central, 2043 km, has failed for tax"

  inputs.health.working = Set.of(["east/tax", "west/tax"])
  expect why_for_tax(inputs).join("\n") == """
    emergency site: 192.0.2.98
    service tax
    network 10.1.0.0/24 is in region boston (listed in 10.1.0.0/16)
    no site is open
    ttl 60
    closer: east, 624 km, doesn't run tax
    closer: central, 2043 km, has failed
    closer: west, 3857 km, has failed
    """
}

test "an explanation only names a window that covers its host" {
  var inputs = tax_inputs()
  windows = [
    Window { site: "central", start: noon + 40s, end: noon + 1h },
    Window { site: "central", service: "tax", start: noon + 20s, end: noon + 1h },
  ]
  inputs.maintenance = maintenance.new(windows, inputs.topology)
  expect why_for_tax(inputs).has("ttl 15, down from 60 for maintenance at 2027-03-01T12:00:20.000Z")
  expect why(inputs, "10.9.0.1")
    .ends_with("ttl 35, down from 60 for maintenance at 2027-03-01T12:00:40.000Z")
}

test "a long explanation loses its end, and says so" {
  lines: List<Text> = ["a".repeat(19), "b".repeat(19), "c".repeat(19)]
  expect shorten(lines, 1, 60) == lines
  expect shorten(lines, 1, 59) == [lines[0], lines[1], "and 1 more line"]
  expect shorten(lines, 1, 55) == [lines[0], "and 2 more lines"]
  expect shorten(lines, 2, each(55, 39)) == lines[..2]
}

expect separated(["a", "b", "c"]).join("") == "a; b; c"
