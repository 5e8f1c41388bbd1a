// What the server replies to each kind of datagram.
import tasks
import server/scenarios { udp_connect_to, wait, write_bytes }
import ../example
import ../main { restart, with_server }
import ../resolver { question }
import ../samples
import ./helpers { ask, ask_from, explained, from_west, given, kansas, oregon, send, www }

with scenarios

test "the sender gets its nearest site" {
  with_server(samples.files, () => {
    expect ask("www.agency.test", :a).answers == ["www.agency.test 60 A 192.0.2.1"]
  })
}

test "README.md's first example runs as shown" {
  with_server(example.files, () => {
    expect given(from_west, www) == oregon
    expect ask(www, :txt).answer_for(www).split('|').list() == [
      "0 TXT site kansas: 192.0.2.20 2001:db8::20; ",
      "network 127.0.0.0/24 is in region northeast (listed in 127.0.0.0/8); ",
      "at 1764 km it takes units 6001 to 9000 of the region's 9000, and the network hashes to 6217; ",
      "ttl 60; ",
      "closer: virginia, 350 km, is full, with 6000 from this region",
    ]
  })
}

test "a third host is served too" {
  with_server(example.files, () => {
    last = `tax.web.agency.example"`
    restart([("zone.json", example.zone_json.replace(last, last + `, "pay.web.agency.example"`))])
    expect given(from_west, "pay.web.agency.example") == oregon
  })
}

test "a subnet that's larger than a /24 is steered as its first /24" {
  with_server(example.files, () => {
    subnet = "203.0.112.0/23"
    response = ask_from(subnet, www, :a)
    expect response.answer_for(www) == kansas
    expect response.options is some(option) and option[7] == 24
    expect explained(subnet, www)[1] == "network 203.0.112.0/24 is in region midwest (the default)"
  })
}

test "a private subnet is steered like any other, in place of the sender" {
  with_server(example.files, () => {
    expect explained("10.1.2.0/24", www)[1]
      == "network 10.1.2.0/24 is in region midwest (the default)"
  })
}

test "an IPv4 subnet that's written as IPv6 gets the same site and explanation" {
  with_server(example.files, () => {
    (subnet, length, tail): (Str, u8, List<u8>) =
      each(("::ffff:203.0.113.0/120", 120, []), ("::ffff:203.0.113.7/128", 128, [7]))
    option = concat([
      [0, 8, 0, u8(19 + tail.size), 0, 2, length, 120],
      [0, 0, 0, 0, 0, 0, 0, 0, 0, 0, 0xff, 0xff, 203, 0, 113],
      tail,
    ])
    (response, text) = (ask_from(subnet, www, :a), ask_from(subnet, www, :txt))
    expect response.answer_for(www) == oregon and response.options == option
    expect text.answers == ask_from(from_west, www, :txt).answers and text.options == option
  })
}

test "a subnet that's steered as ::/48 gets a scope of 128, and others keep theirs" {
  with_server(example.files, () => {
    (subnet, expected, scope) = each(
      ("::1/128", kansas, 128),
      ("::/32", kansas, 128),
      ("::ffff:203.0.113.0/120", oregon, 120),
      ("2001:db8:3000::/48", oregon, 48),
    )
    response = ask_from(subnet, www, :a)
    expect response.answer_for(www) == expected
    expect response.options is some(option) and option[7] == scope
  })
}

test "the server is the authority for its zone" {
  with_server(samples.files, () => {
    response = ask("agency.test", :ns)
    expect response.is_authoritative
    expect response.answers == ["agency.test 60 NS ns1.example", "agency.test 60 NS ns2.example"]
  })
}

test "a flood of text queries gets short replies, and doesn't affect addresses" {
  with_server(samples.files, () => {
    texts = tasks.map_index(210, i => {
      udp_connect_to("flood-{i}", 8090)
      reply = write_bytes("flood-{i}", question("www.agency.test", :txt), 1s)
      expect resolver.decode(
        write_bytes("flood-{i}", question("www.agency.test", :a), 1s).bytes()
      ).answers == ["www.agency.test 60 A 192.0.2.1"]
      resolver.decode(reply.bytes()).answers[0]
    })

    // The flood takes 5 ms to arrive, in which the quota gains one more.
    expect texts.count(text => text.contains("site east")) == 201
    expect texts.count(text => text == "www.agency.test 0 TXT busy, ask again") == 9
    wait(1s)
    expect ask("www.agency.test", :txt).answers[0].contains("site east")
  })
}

test "text queries that get no explanation don't use up the quota" {
  with_server(samples.files, () => {
    other = each("_dmarc.agency.test", "agency.test", "www.elsewhere.example")
    responses = tasks.map_index(220, i => {
      udp_connect_to("asker-{i}", 8090)
      asked = question(if i < 210 { other } else { "www.agency.test" }, :txt)
      resolver.decode(write_bytes("asker-{i}", asked, 1s).bytes())
    })

    for response in responses[210..] { expect response.answers[0].contains("site east") }
  })
}

test "a query about someone else's name is refused" {
  with_server(samples.files, () => {
    asked = question("Www.Elsewhere.example", :a)
    expect send(asked) == concat([[0x12, 0x34, 0x81, 5], asked[4..]])
  })
}

test "a malformed query or another operation gets only a header" {
  with_server(samples.files, () => {
    var asked = question("www.elsewhere.example", :a)
    expect send(asked[..20]) == [0x12, 0x34, 0x81, 1, 0, 0, 0, 0, 0, 0, 0, 0]
    asked[2] = 5 << 3  // an update
    expect send(asked) == [0x12, 0x34, 0xa8, 4, 0, 0, 0, 0, 0, 0, 0, 0]
  })
}

test "a reply or a scrap gets no answer, and the server carries on" {
  with_server(samples.files, () => {
    reply = send(question("www.elsewhere.example", :a))
    expect send(reply).is_empty()
    expect send([1, 2, 3]).is_empty()
    expect send(question("www.elsewhere.example", :a)) == reply
  })
}

test "a datagram of over 4,096 bytes is dropped, and the server carries on" {
  with_server(samples.files, () => {
    var padded = question("www.agency.test", :a)
    padded.grow_to(4097, 0)
    expect send(padded).is_empty()
    expect resolver.decode(send(padded[..4096])).answers == ["www.agency.test 60 A 192.0.2.1"]
  })
}
