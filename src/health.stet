// Which sites are working, from health.json.
import json

// Gives each site's name a value. Anything may stand there, so that one odd entry can't get a
// report of a failure thrown away.
pub type File = Map<Text, json.Tree>

pub data Health { working: Set<Text> }

pub spec fn says_up(file: File, site: Text) -> Bool {
  file.get(site) is some(:text(word)) and word == "up"
}

// A site has failed unless the file says that it's "up".
pub fn new(file: File) -> Health {
  claim every site: Text { result.working.has(site) == says_up(file, site) }

  var working = Set<Text>()
  for site, value in file {
    if value.as_text() == "up" { working.add(site) }
  }

  Health { working }
}

test "only the word up makes a site work" {
  text = `{"a": "up", "b": "failed", "c": "UP", "d": null, "e": true, "f": ["up"]}`
  expect new(json.decode<File>(text)).working == Set.of(["a"])
}
