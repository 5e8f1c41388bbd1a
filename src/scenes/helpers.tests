// What a resolver and an operator do to the server that `with_server` runs.
import json
import time
import server/scenarios { checkpoint, move_clock, reload_config, wait, write_bytes, write_file }
import ../maintenance { Window }
import ../resolver { Kind, Response, question }
import ../samples { noon }

// The hosts of example/.
pub const www = "www.web.agency.example"
pub const forms = "forms.tax.web.agency.example"

// A subnet in each of its regions.
pub const from_northeast = "198.51.100.0/24"
pub const from_midwest = "198.18.0.0/24"
pub const from_west = "203.0.113.0/24"

// What `given` returns for each of its sites, at the usual lifetime.
pub const virginia = "60 A 192.0.2.10"
pub const kansas = "60 A 192.0.2.20"
pub const oregon = "60 A 192.0.2.30"

// Returns the reply, which is empty if there was none.
pub fn send(bytes: [u8]) -> List<u8> { write_bytes("resolver", bytes, 100ms).bytes() }

pub fn ask(host: Str, kind: Kind) -> Response { resolver.decode(send(question(host, kind))) }

// The address that the sender gets from a server with `samples.files`.
pub fn address() -> Text {
  record = ask("www.agency.test", :a).answer_for("www.agency.test")
  record.cut_last(' ').1 else panic("a record ends with its value")
}

pub fn ask_from(subnet: Str, host: Str, kind: Kind) -> Response {
  resolver.decode(send(resolver.with_edns(question(host, kind), subnet)))
}

pub fn given(subnet: Str, host: Str, kind: Kind = :a) -> Text {
  ask_from(subnet, host, kind).answer_for(host)
}

// Returns the lines of the explanation.
pub fn explained(subnet: Str, host: Str) -> List<Text> {
  given(subnet, host, :txt).trim_prefix("0 TXT ").split_text("; |").map(line => Text(line))
}

// The files that the example's explanations call stale.
pub fn stale_files() -> List<Text> {
  explained(from_west, www).filter_map(line => Text((try line.strip_prefix("stale: ")).cut(' ').0))
}

pub fn stale_time(line: Str, file: Str) -> Moment {
  written = line.strip_prefix("stale: {file} has been unusable since ")
    else panic("{line} isn't the stale line of {file}")
  read_time(written)
}

fn read_time(written: Str) -> Moment {
  moment = time.parse(written) else panic("{written} isn't a time")
  expect written == "{moment}" and written.size == "{noon}".size
  moment
}

pub fn server_time() -> Moment { Moment.from_ms(checkpoint().at) }

// Writes a file, and gives the server a second to notice.
pub fn supply(file: Str, contents: Str) {
  write_file("in/{file}", contents)
  wait(1s)
}

pub fn report_of_oregon(value: Str) -> Text {
  `{"virginia": "up", "kansas": "up", "oregon": VALUE}`.replace("VALUE", value)
}

pub fn window(site: Str, start: Duration, end: Duration) -> Window {
  Window { site, start: noon + start, end: noon + end }
}

pub fn tax_window(site: Str, start: Duration, end: Duration) -> Window {
  Window { ..window(site, start, end), service: "tax" }
}

// Has the server take in a schedule in the 10 ms up to `now`, since reading takes a few. Checks how
// each short-notice line ends, and returns the rest of it.
pub fn schedule_at(now: Moment, windows: List<Window>, needed: Duration = 65s) -> List<Text> {
  since = checkpoint()
  move_clock(now - 10ms - server_time())
  reload_config([("in/maintenance.json", json.encode(windows))])
  wait(now + 990ms - server_time())
  since.log_lines().filter(line => line.contains("short notice")).map(line => {
    (warning, ending) = line.cut_text(", but answers may live until ")
    expect ending is some(clear) and now + needed - 10ms <= read_time(clear) <= now + needed
    Text(warning)
  })
}

pub fn short_notice(site: Str, start: Str) -> Text {
  "short notice: {site} starts maintenance at 2027-03-01T{start}.000Z"
}
