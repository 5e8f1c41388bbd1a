// Which sites are working, from health.json.
import json
import ./loose_json

// Any value may stand here, so that one odd entry can't get a report of a failure thrown away.
pub data Entry { site: Text, value: json.RawJson }

// A site may have several entries.
pub type File = List<Entry>

// A monitor may write a bare word, or pass on a site's own bytes, though JSON allows neither.
pub fn decode(bytes: [u8]) -> File {
  options = json.Options { allow_duplicates: true, keep_deeper_raw: true }
  report = json.parse_with(loose_json.to_strict(bytes), options)
  report.root().entries().map(member => Entry { site: member.name, value: member.value.raw() })
}

pub data Health { working: Set<Text> }

spec fn Entry.is_up(self) -> Bool { json.try_decode<Text>(@value.text()) == "up" }

// The site has an entry, and all of its entries are "up".
pub spec fn says_up(file: [Entry], site: Text) -> Bool {
  file.any(entry => entry.site == site) and file.all(entry => entry.site != site or entry.is_up())
}

// A site has failed unless the file says that it's "up".
pub fn new(file: File) -> Health {
  claim every site: Text { result.working.has(site) == says_up(file, site) }

  var working = Set.of(file.map(entry => Text(entry.site)))
  for at, entry in file {
    invariant every site: Text {
      working.has(site)
        == (file.any(each => each.site == site)
          and file[..at].all(done => done.site != site or done.is_up()))
    }

    if json.try_decode<Text>(entry.value.text()) != "up" { working.swap_remove(entry.site) }
  }

  Health { working }
}

test "only the word up makes a site work" {
  text = `{"a": "up", "b": "failed", "c": "UP", "d": null, "e": true, "f": ["up"], "g": "u\u0070"}`
  expect new(decode(text)).working == Set.of(["a", "g"])
}

test "a report that's cut short is refused" {
  text = `{"a": "up", "b": {"latency": NaN}, "c": "up",}`
  expect new(decode(text)).working == Set.of(["a", "c"])
  expect decode(text[..each(0..text.size)]) fails _
}

expect decode(each("[]", `"up"`, "null", `{"a": "up"} {"a": "down"}`)) fails _
expect decode(each(`{a: "up"}`, `{"a": not up}`, `{"a": not_up}`, `{"a": "C:\"}`)) fails _
