import ./samples { network_of, noon, sample_inputs }

fn Steering.site_for(self, address: Str) -> Text {
  site = @choose(network_of(address), 60).site else return "emergency"
  @inputs.topology.sites[site].name
}

fn with_working(sites: [Text]) -> Steering {
  new(Inputs { ..sample_inputs(), health: Health { working: Set.of(sites) } }, noon)
}

test "each region gets its nearest site" {
  steering = new(sample_inputs(), noon)
  expect steering.site_for("10.1.0.1") == "east"
  expect steering.site_for("10.9.0.1") == "central"
  expect steering.site_for("10.2.0.1") == "west"
}

test "as sites fail, a visitor gets the next closest, and at last the emergency site" {
  expect with_working(["central", "west"]).site_for("10.1.0.1") == "central"
  expect with_working(["west"]).site_for("10.1.0.1") == "west"
  expect with_working(["unknown"]).site_for("10.1.0.1") == "emergency"
}

test "maintenance shortens only its own site's answers, and moves its visitors while it lasts" {
  var steering = new(sample_inputs(), noon)
  window = Window { site: "east", start: noon + 30s, end: noon + 1h }
  steering.update(:maintenance(maintenance.new([window], steering.inputs.topology)))
  boston = network_of("10.1.0.1")
  expect steering.choose(boston, 60) == Choice { site: 0, ttl: 25 }
  expect steering.choose(network_of("10.2.0.1"), 60) == Choice { site: 2, ttl: 60 }

  steering.set_time(noon + 25s)
  expect steering.choose(boston, 60) == Choice { site: 1, ttl: 60 }
  steering.set_time(noon + 1h)
  expect steering.choose(boston, 60) == Choice { site: 0, ttl: 60 }
  steering.set_time(noon + 30m)
  expect steering.choose(boston, 60) == Choice { site: 1, ttl: 60 }
}
