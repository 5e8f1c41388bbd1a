import ./samples { network_of, sample_inputs }

fn Steering.site_for(self, address: Str) -> Text {
  site = @choose(network_of(address)) else return "emergency"
  @inputs.topology.sites[site].name
}

fn with_working(sites: [Text]) -> Steering {
  new(Inputs { ..sample_inputs(), health: Health { working: Set.of(sites) } })
}

test "each region gets its nearest site" {
  steering = new(sample_inputs())
  expect steering.site_for("10.1.0.1") == "east"
  expect steering.site_for("10.9.0.1") == "central"
  expect steering.site_for("10.2.0.1") == "west"
}

test "as sites fail, a visitor gets the next closest, and at last the emergency site" {
  expect with_working(["central", "west"]).site_for("10.1.0.1") == "central"
  expect with_working(["west"]).site_for("10.1.0.1") == "west"
  expect with_working(["unknown"]).site_for("10.1.0.1") == "emergency"
}
