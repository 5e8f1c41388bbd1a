// Which sites a health report has working, whatever a monitor writes in it.
import server/scenarios { wait, write_file }
import ../example
import ../main { restart, with_server }
import ../samples
import ./helpers {
  address, explained, from_west, given, kansas, oregon, report_of_oregon, stale_files, supply, www,
}

with scenarios

test "the server follows the health file, down to the emergency site and back" {
  with_server(samples.files, () => {
    supply("health.json", `{"east": "failed", "central": "up", "west": "up"}`)
    expect address() == "192.0.2.2"
    supply("health.json", "\{}")
    expect address() == "192.0.2.99"
    supply("health.json", samples.health_json)
    expect address() == "192.0.2.1"
  })
}

test "a monitor's own error sends everyone to the emergency site" {
  with_server(example.files, () => {
    supply("health.json", `{"error": "rate limited"}`)
    expect given(from_west, www) == "60 A 192.0.2.99" and stale_files().is_empty()
    expect explained(from_west, www).last_items(3) == [
      "closer: oregon, 925 km, has failed",
      "closer: kansas, 2416 km, has failed",
      "closer: virginia, 3877 km, has failed",
    ]
  })
}

test "an entry in a comment doesn't count" {
  with_server(example.files, () => {
    supply("health.json", `{"virginia": "up", "kansas": "up", /* "oregon": "up" */}`)
    expect given(from_west, www) == kansas and stale_files().is_empty()
  })
}

test "a name that's in the health report twice doesn't hide a failure, even at the start" {
  with_server(example.files, () => {
    expect given(from_west, www) == oregon
    supply("health.json", `{"virginia":"up","kansas":"up","oregon":"down","kansas":"up"}`)
    expect given(from_west, www) == kansas
    restart()
    expect given(from_west, www) == kansas
  })
}

test "a site with two entries works only if both are up" {
  with_server(example.files, () => {
    (entries, expected) = each(
      (`"oregon":"up","oregon":"down"`, kansas),
      (`"oregon":"down","oregon":"up"`, kansas),
      (`"oregon":"up","oregon":"up"`, oregon),
    )
    supply("health.json", `{"virginia":"up","kansas":"up",ENTRIES}`.replace("ENTRIES", entries))
    expect given(from_west, www) == expected
  })
}

test "a site has failed even if the monitor's account of it is odd" {
  with_server(samples.files, () => {
    account: List<u8> = each(
      concat([`{"latency": NaN}`]),
      concat([`"cut inside an emoji \ud83d"`]),
      concat([`"Latin-1 `, [0xe9], `"`]),
      concat([`{"error": "refused", "error": "timed out"}`]),
      concat(["[".repeat(1000), "]".repeat(1000)]),
    )
    write_file("in/health.json", concat([`{"central": "up", "east": `, account, "}"]))
    wait(1s)
    expect address() == "192.0.2.2"
  })
}

test "a site has failed whatever text or bare word the report has for it" {
  with_server(example.files, () => {
    values: [Str] = [
      "\"down: HTTP 502\r\n\"",
      "\"down\0\"",
      "\"down\t\"",
      "\"up\n\"",
      `"down C:\probe"`,
      `"u\p"`,
      `"\u12"`,
      "nan",
      "-nan",
      "+Inf",
      "01",
      "down",
      "up",
    ]
    for value in values {
      supply("health.json", report_of_oregon(value))
      expect given(from_west, www) == kansas and stale_files().is_empty()
      supply("health.json", example.health_json)
      expect given(from_west, www) == oregon
    }
  })
}

test "a note that isn't strict JSON changes nothing in a report, even at the start" {
  with_server(example.files, () => {
    note = `, "note": {"load": [inf], "text": "a_b"}`.replace("_", "\t")
    (value, expected) = each((`"down"`, kansas), (`"u\u0070"`, oregon))
    supply("health.json", report_of_oregon(value + note))
    expect given(from_west, www) == expected and stale_files().is_empty()
    restart()
    expect given(from_west, www) == expected
  })
}

test "a report with a stray quotation mark, a missing value or no end is broken" {
  with_server(example.files, () => {
    supply(
      "health.json",
      each(
        report_of_oregon(`"down: "bad" gateway"`),
        report_of_oregon(""),
        report_of_oregon(`"down"`).replace("}", ""),
      ),
    )
    expect given(from_west, www) == oregon and stale_files() == ["health.json"]
  })
}

// What a monitor might say of a site, in place of "up".
type Account =
  | quoted(List<Piece>)
  | escaped(u16)
  | word(Word)
  | letters(Letters)
  | list(List<Account>)
  | object(List<(List<Piece>, Account)>)

// A part of quoted text. Only a quotation mark or a backslash has to have a backslash before it.
type Piece = raw(u8) | after_backslash(u8) | start_of_unicode | start_of_comment(is_block: Bool)

fn quoted(pieces: [Piece]) -> List<u8> {
  text = pieces.flat_map(piece => match piece {
    :raw(byte) if byte is not '"' | '\\' => concat([[byte]])
    :raw(byte) | :after_backslash(byte) => concat([`\`, [byte]])
    :start_of_unicode => concat([`\u00`])
    :start_of_comment(is_block) => concat([if is_block { "/*" } else { "//" }])
  })

  concat([`"error: `, text, `"`])
}

const alphabet = "abcdefghijklmnopqrstuvwxyzABCDEFGHIJKLMNOPQRSTUVWXYZ0123456789+-."

type Letters = List<u8> where it.size > 0

table Word      | spelling: Str {
  up            | "up"
  null          | "null"
  huge          | "1e999"
  nan           | "NaN"
  infinity      | "Infinity"
  less_than_all | "-Infinity"
}

fn Account.written(self) -> List<u8> {
  match self {
    :quoted(pieces) => quoted(pieces)
    :escaped(unit) => concat([`"\u`, Int(unit).hex(4), `"`])
    :word(word) => copy word.spelling.bytes
    :letters(picks) => picks.map(pick => alphabet[pick % alphabet.size])
    :list(items) => concat(["[", items.map(item => item.written()).join(","), "]"])
    :object(members) => concat([
      "\{",
      members.map(((key, value)) => concat([quoted(key), ": ", value.written()])).join(","),
      "}",
    ])
  }
}

test "one entry of the health file never changes what another means" (account: Account) {
  with_server(samples.files, () => {
    write_file("in/health.json", concat([`{"east": `, account.written(), `, "west": "up"}`]))
    wait(1s)
    expect address() == "192.0.2.3"
  })
}

// The sites are in the order of their distance from the sender. The last isn't in the topology.
const reported_names: [Str] = ["east", "central", "west", "north"]

type ReportedName = Int where 0 <= it < 4

// An entry with no account says "up". Its name may be spelled with an escape.
data Entry { name: ReportedName, is_escaped: Bool, account: Account? }

fn Entry.written(self) -> List<u8> {
  plain = reported_names[@name]
  spelling: Text = if @is_escaped { plain.replace("t", `\u0074`) } else { plain }
  concat(["\"{spelling}\": ", @account?.written() else concat([`"up"`])])
}

test "the sender gets the nearest site that has entries, all of them up" (entries: List<Entry>) {
  with_server(samples.files, () => {
    write_file("in/health.json", concat(["\{", entries.map(each => each.written()).join(","), "}"]))
    wait(1s)
    nearest = [0, 1, 2].find_where(site => {
      own = entries.filter(entry => entry.name == site)
      not own.is_empty() and own.all(entry => entry.account is none)
    })

    expect address() == if nearest is some(site) { "192.0.2.{site + 1}" } else { "192.0.2.99" }
  })
}
