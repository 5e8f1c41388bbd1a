fn with_subnet(value: List<u8>) -> Options {
  read(1232, 0, concat([[0, 8, 0, u8(value.size)], value])).options
}

fn subnet(text: Str) -> Options { :subnet(addr.parse_net(text) else panic("not a network")) }

test "a subnet has only the bytes that its prefix needs" {
  expect with_subnet([0, 1, 24, 0, 10, 2, 7]) == subnet("10.2.7.0/24")
  expect with_subnet([0, 1, 9, 0, 10, 128]) == subnet("10.128.0.0/9")
  expect with_subnet([0, 1, 0, 0]) == subnet("0.0.0.0/0")
  expect with_subnet([0, 2, 32, 0, 0x20, 0x01, 0x0d, 0xb8]) == subnet("2001:db8::/32")
}

test "a subnet that breaks the standard is malformed" {
  expect with_subnet([0, 1, 24]) == :malformed
  expect with_subnet([0, 1, 24, 0, 10, 2]) == :malformed
  expect with_subnet([0, 1, 24, 0, 10, 2, 7, 0]) == :malformed
  expect with_subnet([0, 1, 23, 0, 10, 2, 7]) == :malformed
  expect with_subnet([0, 1, 33, 0, 10, 2, 7, 0, 0]) == :malformed
  expect with_subnet([0, 3, 8, 0, 10]) == :malformed
}

test "other options are skipped, but a second subnet or a scrap is malformed" {
  cookie: List<u8> = [0, 10, 0, 2, 7, 7]
  ten: List<u8> = [0, 8, 0, 5, 0, 1, 8, 0, 10]
  expect read(1232, 0, cookie).options == :plain
  expect read(1232, 0, cookie + ten + cookie).options == subnet("10.0.0.0/8")
  expect read(1232, 0, ten + ten).options == :malformed
  expect read(1232, 0, ten + cookie[..5]).options == :malformed
}
