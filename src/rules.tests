// Tries the rules in NOTES.md on the bytes that go out, after any series of changes to the inputs.
import ./direct { exchange, reply_to }
import ./health { Health }
import ./inputs { Inputs }
import ./maintenance { Window }
import ./resolver { question, with_edns }
import ./samples { common_capacity, noon, read_zone, sample_inputs }
import ./steering { Steering }
import ./steps { Minimum, Site, Small, Step, site_names }

const host = "www.agency.test"
const emergency = "192.0.2.99"

// What the operator has said so far.
type Model {
  min_ttl: Minimum,
  now: Moment = noon,
  is_up: [Bool; 3] = [true; 3],
  capacity: [Small; 3] = [1; 3],
  windows: List<Window> = [],
}

fn Model.is_busy(self, site: Site, until: Moment) -> Bool {
  @windows.any(
    window => window.site == site_names[site] and window.start <= until and @now < window.end
  )
}

// An answer of the minimum lifetime may end exactly 5 seconds before a window.
fn Model.is_usable(self, site: Site) -> Bool {
  @is_up[site]
    and @capacity[site] > 0
    and not @is_busy(site, @now + 5s)
    and not @is_busy(site, @now + 1s * @min_ttl + 5s - 1us)
}

fn take_step(edit model: Model, edit state: Steering, step: Step) {
  match step {
    :report(is_up) => {
      model.is_up = is_up
      var working = Set<Text>()
      for site, name in site_names {
        if is_up[site] { working.add(name) }
      }

      state.update(:health(Health { working }))
    }
    :schedule(site, starts_in, length) => {
      start = model.now + 1s * starts_in
      model.windows.push(Window { site: site_names[site], start, end: start + 1s * length })
      state.update(:maintenance(maintenance.new(model.windows, state.inputs.topology)))
    }
    :cancel_windows => {
      model.windows.clear()
      state.update(:maintenance(maintenance.new([], state.inputs.topology)))
    }
    :forecast(capacity, demand) => {
      model.capacity = capacity
      state.update(:capacity(common_capacity(capacity.map(n => u32(n)), demand.map(n => u32(n)))))
    }
    :move_clock(seconds, ms) => {
      model.now += 1s * seconds + 1ms * ms
      state.set_time(model.now)
    }
  }
}

fn ask(state: Steering, subnet: Str, kind: resolver.Kind = :a) -> Text {
  exchange(state, with_edns(question(host, kind), subnet)).answer_for(host)
}

test "every answer keeps the rules, whatever came before" (
  steps: List<Step>,
  second: u8,
  third: u8,
  minimum: Minimum?,
) {
  var model = Model { min_ttl: minimum else 0 }
  zone = read_zone(samples.with_minimum(samples.zone_json, "{model.min_ttl}"))
  var state = steering.new(Inputs { ..sample_inputs(), zone }, noon)
  prefix = "10.{second % 4}.{third}"
  for step in steps {
    take_step(edit model, edit state, step)
    record = ask(state, "{prefix}.0/24")
    [ttl, "A", address] = record.words().list() else panic("not an address")
    seconds = ttl.to_int() else panic("not a lifetime")
    expect model.min_ttl <= seconds <= 60
    expect (address == emergency) == [0, 1, 2].all(site => not model.is_usable(site))
    if address != emergency {
      site = Site((address.trim_prefix("192.0.2.").to_int() else panic("not a site")) - 1)
      expect model.is_usable(site)
      expect not model.is_busy(site, model.now + 1s * seconds)
    }

    // A neighbor gets the same from a server that has just started, and the explanation agrees.
    expect ask(steering.new(state.inputs, model.now), "{prefix}.77/32") == record
    expect ask(state, "{prefix}.0/24", :txt).replace(";", " ").contains(": {address} ")
  }
}

test "a damaged query gets a well-formed reply or none" (
  kind: resolver.Kind,
  damage: List<(u8, u8)>,
) {
  var bytes = with_edns(question(host, kind), "10.2.3.0/24")
  for (at, byte) in damage.first_items(3) { bytes[2 + at % (bytes.size - 2)] = byte }
  reply = reply_to(steering.new(sample_inputs(), noon), bytes) else return
  expect reply.size <= 512
  _ = resolver.decode(reply)
}
