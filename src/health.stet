// Which sites are working, from health.json.
import json

// Gives each site's name a value. Anything may stand there, so that one odd entry can't get a
// report of a failure thrown away.
pub type File = Map<Text, json.RawJson>

// A monitor may write NaN, or pass on a failed site's own bytes, though JSON allows neither.
pub fn decode(bytes: [u8]) -> File {
  json.decode<File>(json.make_strict(bytes.utf8_lossy(), :null))
}

pub data Health { working: Set<Text> }

pub spec fn says_up(file: File, site: Text) -> Bool {
  file.get(site) is some(value) and json.try_decode<Text>(value.text()) == "up"
}

// A site has failed unless the file says that it's "up".
pub fn new(file: File) -> Health {
  claim every site: Text { result.working.has(site) == says_up(file, site) }

  var working = Set<Text>()
  for site, value in file {
    if json.try_decode<Text>(value.text()) == "up" { working.add(site) }
  }

  Health { working }
}

test "only the word up makes a site work" {
  text = `{"a": "up", "b": "failed", "c": "UP", "d": null, "e": true, "f": ["up"], "g": "u\u0070"}`
  expect new(decode(text)).working == Set.of(["a", "g"])
}

test "a report that's cut short is refused" {
  text = `{"a": "up", "b": {"latency": NaN}, "c": "up",}`
  expect new(decode(text)).working == Set.of(["a", "c"])
  expect decode(text[..each(0..text.size)]) fails _
}
