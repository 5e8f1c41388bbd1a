// Tries the rules for services on the bytes that go out, after any series of changes to the inputs.
import json
import ./capacity { Capacity, Figures }
import ./direct { exchange }
import ./health { Health }
import ./inputs { Inputs }
import ./maintenance { Window }
import ./resolver { question, with_edns }
import ./samples { noon, read_topology, read_zone, with_services }
import ./steering { Steering }
import ./steps { Minimum, Step, site_names }
import ./topology { ServiceName, Topology }
import ./zone { Zone }

// The hosts in no service, and then the two services, which share the site central.
table Team | service: ServiceName? | host: Str               | runs_at: [Bool; 3]  | emergency: Str {
  common   | none                  | "www.agency.test"       | [true, true, true]  | "192.0.2.99"
  tax      | "tax"                 | "forms.tax.agency.test" | [false, true, true] | "192.0.2.98"
  pay      | "pay"                 | "pay.agency.test"       | [true, true, false] | "192.0.2.99"
}

const services_json = `
  [
    {"name": "tax", "hosts": ["forms.tax.agency.test", "refund.agency.test"],
      "sites": ["west", "central"], "emergency": {"ipv4": "192.0.2.98"}},
    {"name": "pay", "hosts": ["pay.agency.test"], "sites": ["east", "central"]}
  ]
  `

fn served_zone(minimum: Minimum) -> Zone {
  file = samples.with_minimum(samples.zone_json, "{minimum}")
  read_zone(file.replace(`["www`, `["pay.agency.test", "refund.agency.test", "www`))
}

// What the operator has said so far, by team.
type Model {
  zone: Zone,
  now: Moment = noon,
  is_up: [[Bool; 3]; 3] = [[true; 3]; 3],
  figures: List<Figures> = List.filled(3, Figures { sites: [1, 1, 1], demand: [1, 1, 1] }),
  windows: List<Window> = [],
}

// The common team's reports and windows are for the whole site.
fn Model.apply(edit self, team: Team, step: Step) {
  match step {
    :report(is_up) => @is_up[Int(team)] = is_up
    :schedule(site, starts_in, length) => if team.runs_at[site] {
      start = @now + 1s * starts_in
      end = start + 1s * length
      @windows.push(Window { site: site_names[site], service: team.service, start, end })
    }
    :cancel_windows => @windows.retain(window => window.service != team.service)
    :forecast(capacity, demand) => @figures[Int(team)] = Figures {
      sites: capacity.map(n => u32(n)),
      demand: demand.map(n => u32(n)),
    }
    :move_clock(seconds, ms) => @now += 1s * seconds + 1ms * ms
  }
}

// It also reports on services at sites where they don't run.
fn Model.inputs(self, places: Topology) -> Inputs {
  var working = Set<Text>()
  for team in Team.all {
    for site, name in site_names {
      if not @is_up[Int(team)][site] { continue }
      working.add(if team == :common { name } else { "{name}/{team.name}" })
    }
  }

  Inputs {
    zone: @zone,
    topology: places,
    health: Health { working },
    maintenance: maintenance.new(@windows, places),
    capacity: Capacity { groups: @figures },
  }
}

// The inputs of a server that has no services, and is only told what concerns this team.
fn Model.alone(self, team: Team) -> Inputs {
  places = read_topology(samples.topology_json.replace("192.0.2.99", team.emergency))
  working = [0, 1, 2]
    .filter(site => team.runs_at[site] and @is_up[0][site] and @is_up[Int(team)][site])
    .map(site => site_names[site])
  windows = @windows
    .filter(window => window.service is none or window.service == team.service)
    .map(window => Window { ..window, service: none })
  Inputs {
    zone: @zone,
    topology: places,
    health: Health { working: Set.of(working) },
    maintenance: maintenance.new(windows, places),
    capacity: Capacity { groups: [@figures[Int(team)]] },
  }
}

fn ask(state: Steering, host: Str, subnet: Str) -> Text {
  exchange(state, with_edns(question(host, :a), subnet)).answer_for(host)
}

test "each group is steered as if it had a server to itself, whatever came before" (
  steps: List<(Team, Step)>,
  second: u8,
  third: u8,
  minimum: Minimum?,
) {
  served = served_zone(minimum else 0)
  file = json.decode_strict<topology.File>(with_services(samples.topology_json, services_json))
  places = topology.new(file, served)
  var model = Model { zone: served }, state = steering.new(model.inputs(places), noon)
  subnet = "10.{second % 4}.{third}.0/24"
  for (changed, step) in steps {
    model.apply(changed, step)
    inputs = model.inputs(places)
    match step {
      :report(_) => state.update(:health(inputs.health))
      :schedule(_, _, _) | :cancel_windows => state.update(:maintenance(inputs.maintenance))
      :forecast(_, _) => state.update(:capacity(inputs.capacity))
      :move_clock(_, _) => state.set_time(model.now)
    }

    for team in Team.all {
      alone = steering.new(model.alone(team), model.now)
      expect ask(state, team.host, subnet) == ask(alone, team.host, subnet)
    }

    expect ask(state, "refund.agency.test", subnet) == ask(state, Team.tax.host, subnet)
  }
}
