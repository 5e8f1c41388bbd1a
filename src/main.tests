// These tests run the real main on a simulated network and clock.
import server/scenarios { checkpoint, send_sigterm, udp_connect_to, write_bytes }
import ./resolver { question }

with scenarios

fn with_server(scene: fn()) {
  scenarios.run(main, settings: ["--listen", "127.0.0.1:8090"], () => {
    udp_connect_to("resolver", 8090)
    scene()
  })
}

// Returns the reply, which is empty if there was none.
fn send(bytes: [u8]) -> List<u8> { write_bytes("resolver", bytes, 100ms).bytes() }

test "a query about someone else's name is refused" {
  with_server(() => {
    asked = question("Www.Elsewhere.example", :a)
    expect send(asked) == concat([[0x12, 0x34, 0x81, 5], asked[4..]])
  })
}

test "a malformed query or another operation gets only a header" {
  with_server(() => {
    var asked = question("www.elsewhere.example", :a)
    expect send(asked[..20]) == [0x12, 0x34, 0x81, 1, 0, 0, 0, 0, 0, 0, 0, 0]
    asked[2] = 5 << 3  // an update
    expect send(asked) == [0x12, 0x34, 0xa8, 4, 0, 0, 0, 0, 0, 0, 0, 0]
  })
}

test "a reply or a scrap gets no answer, and the server carries on" {
  with_server(() => {
    reply = send(question("www.elsewhere.example", :a))
    expect send(reply).is_empty()
    expect send([1, 2, 3]).is_empty()
    expect send(question("www.elsewhere.example", :a)) == reply
  })
}

test "a shutdown is prompt and clean" {
  with_server(() => {
    since = checkpoint()
    send_sigterm()
    expect since.exit_codes() == [0] and checkpoint().at - since.at < 1000
  })
}
