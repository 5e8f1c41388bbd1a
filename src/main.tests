// A scene runs the real main on a simulated network and clock. Those here are about starting and
// stopping, and scenes/ has a file for each other subject.
import server/scenarios {
  checkpoint, kill, remove_file, run_command, send_sigterm, start, udp_connect_to, write_file,
}
import ./example
import ./samples
import ./scenes/helpers { from_west, given, oregon, www }

with scenarios

const arguments: [Str] = ["--listen", "127.0.0.1:8090", "--inputs", "in"]

// Runs the scene against a server that has started with these files.
pub fn with_server(files: [(Str, [u8])], scene: fn()) {
  scenarios.run(main, settings: arguments, files: files, () => {
    udp_connect_to("resolver", 8090)
    scene()
  })
}

// Starts the server again, with these new contents for some of its files.
pub fn restart(changes: [(Str, Text)] = []) {
  kill()
  for (file, contents) in changes { write_file("in/{file}", contents) }
  start([])
}

// Checks that the server won't start again with its files as they are, and returns what it says.
pub fn refused_start() -> Text {
  kill()
  ended = run_command(arguments.join(" "))
  expect ended.exit_code == 2
  ended.stderr
}

test "the server doesn't guess at a file that's broken or missing when it starts" {
  with_server(samples.files, () => {
    file = each("topology.json", "health.json", "maintenance.json", "capacity.json")
    if each(true, false) { write_file("in/{file}", "[oops") } else { remove_file("in/{file}") }
    expect refused_start().contains(file)
  })
}

test "the server doesn't start with a bad zone" {
  with_server(samples.files, () => {
    write_file("in/zone.json", samples.zone_json.replace("www.agency.test", "www.other.test"))
    expect refused_start().contains("zone.json: the host www.other.test is outside the origin")
  })
}

test "of several bad files, the server names health.json, and else maintenance.json" {
  with_server(samples.files, () => {
    in_turn: [Str] = ["health.json", "maintenance.json", "capacity.json"]
    bad = in_turn[each(0, 1)..]
    for file in bad { write_file("in/{file}", "[oops") }
    expect refused_start().contains(bad[0])
  })
}

test "a second server needs an address of its own, and leaves the first alone" {
  with_server(example.files, () => {
    same_address = run_command(arguments.join(" "))
    expect same_address.exit_code == 1 and same_address.stderr.contains("already in use")
    no_address = run_command("--inputs in")
    expect no_address.exit_code == 2 and no_address.stderr.contains("--listen")
    expect given(from_west, www) == oregon
  })
}

test "a shutdown is prompt and clean" {
  with_server(samples.files, () => {
    since = checkpoint()
    send_sigterm()
    expect since.exit_codes() == [0] and checkpoint().at - since.at < 1000
  })
}
