import ./resolver { question, with_edns }

const sample_header = Header { id: 0x1234, flags: 0x0100 }

test "a query's name is kept as it was spelled, and compared in lower case" {
  :ask(query) = read(question("WwW.gov", :aaaa)) else panic("the query wasn't read")
  expect query.header == sample_header
  expect query.question
    == Question { spelling: copy "\u{3}WwW\u{3}gov\0".bytes, type_code: 28, class: 1 }
  expect query.question.name() == name.parse("www.gov")
}

test "a query that's cut short is malformed, or ignored if it has no header" {
  whole = with_edns(question("www.gov", :a), subnet: "10.1.2.0/24")
  size = each(0..whole.size)
  expect read(whole[..size]) == if size < 12 { none } else { Request.malformed(sample_header) }
}

test "a name may have 255 bytes and a label 63, and no more" {
  expect read(question("{"a.".repeat(126)}b", :a)) is :ask(_)
  expect read(question("{"a.".repeat(126)}bb", :a)) is :malformed(_)
  expect read(question("a".repeat(63), :a)) is :ask(_)
  expect read(question("a".repeat(64), :a)) is :malformed(_)
}

test "a name that points to itself is malformed" {
  expect read([0x12, 0x34, 1, 0, 0, 1, 0, 0, 0, 0, 0, 0, 0xc0, 12, 0, 1, 0, 1]) is :malformed(_)
}

test "a query has exactly one question" {
  var bytes = question("www.gov", :a)
  bytes[5] = each(0, 2)
  expect read(bytes) is :malformed(_)
}

test "an OPT record is found after other records, and there may be only one" {
  var bytes = question("www.gov", :a)
  bytes.extend([1, 'a', 0xc0, 12, 0, 1, 0, 1, 0, 0, 0, 0, 0, 4, 1, 2, 3, 4])
  bytes[9] = 1
  expect read(with_edns(bytes, size: 900)) is :ask(query) and query.edns?.reply_size == 900
  expect read(with_edns(with_edns(bytes))) is :malformed(_)
}
