// These tests run the real main on a simulated network and clock.
import server/scenarios {
  checkpoint, run_command, send_sigterm, udp_connect_to, write_bytes, write_file,
}
import ./resolver { Kind, Response, question }
import ./samples

with scenarios

const arguments: [Str] = ["--listen", "127.0.0.1:8090", "--inputs", "in"]

const files: [(Str, [u8])] = [
  ("in/zone.json", samples.zone_json),
  ("in/topology.json", samples.topology_json),
  ("in/health.json", samples.health_json),
]

fn with_server(scene: fn()) {
  scenarios.run(main, settings: arguments, files: files, () => {
    udp_connect_to("resolver", 8090)
    scene()
  })
}

// Returns the reply, which is empty if there was none.
fn send(bytes: [u8]) -> List<u8> { write_bytes("resolver", bytes, 100ms).bytes() }

fn ask(host: Str, kind: Kind) -> Response { resolver.decode(send(question(host, kind))) }

test "the sender gets its nearest site" {
  with_server(() => {
    expect ask("www.agency.test", :a).answers == ["www.agency.test 60 A 192.0.2.1"]
  })
}

test "the server is the authority for its zone" {
  with_server(() => {
    response = ask("agency.test", :ns)
    expect response.is_authoritative
    expect response.answers == ["agency.test 60 NS ns1.example", "agency.test 60 NS ns2.example"]
  })
}

test "the server doesn't start with a bad zone" {
  scenarios.run(main, autostart: false, files: files, () => {
    write_file("in/zone.json", samples.zone_json.replace("www.agency.test", "www.other.test"))
    ended = run_command(arguments.join(" "))
    expect ended.exit_code == 2
    expect ended.stderr.contains("zone.json: the host www.other.test is outside the origin")
  })
}

test "a query about someone else's name is refused" {
  with_server(() => {
    asked = question("Www.Elsewhere.example", :a)
    expect send(asked) == concat([[0x12, 0x34, 0x81, 5], asked[4..]])
  })
}

test "a malformed query or another operation gets only a header" {
  with_server(() => {
    var asked = question("www.elsewhere.example", :a)
    expect send(asked[..20]) == [0x12, 0x34, 0x81, 1, 0, 0, 0, 0, 0, 0, 0, 0]
    asked[2] = 5 << 3  // an update
    expect send(asked) == [0x12, 0x34, 0xa8, 4, 0, 0, 0, 0, 0, 0, 0, 0]
  })
}

test "a reply or a scrap gets no answer, and the server carries on" {
  with_server(() => {
    reply = send(question("www.elsewhere.example", :a))
    expect send(reply).is_empty()
    expect send([1, 2, 3]).is_empty()
    expect send(question("www.elsewhere.example", :a)) == reply
  })
}

test "a shutdown is prompt and clean" {
  with_server(() => {
    since = checkpoint()
    send_sigterm()
    expect since.exit_codes() == [0] and checkpoint().at - since.at < 1000
  })
}
