// How the server follows the three files that may change, and what it does while one is broken.
import json
import tasks
import server/scenarios {
  checkpoint, reload_config, remove_file, udp_connect_to, wait, write_bytes, write_file,
}
import ../example
import ../inputs { LiveFile }
import ../main { refused_start, restart, with_server }
import ../maintenance { Window }
import ../resolver { question }
import ../samples
import ./helpers {
  address, ask, explained, from_west, given, kansas, oregon, report_of_oregon, server_time,
  stale_files, stale_time, supply, www,
}

with scenarios

test "a failure is noticed while the monitor rewrites its file ten times a second" {
  with_server(samples.files, () => {
    for round in 0..100 {
      write_file("in/health.json", `{"central": "up", "round": N}`.replace("N", "{round}"))
      wait(100ms)
    }

    expect address() == "192.0.2.2"
  })
}

type Pause = Int where 20 <= it <= 600  // in milliseconds
type Rewrite = opens_east | closes_east | half_written
type Rewrites = List<(Rewrite, Pause)> where it.size <= 10

fn rewrite(file: LiveFile, kind: Rewrite, pause: Pause) {
  (open, closed): (Text, Text) = match file {
    :health => (samples.health_json, samples.health_json.replace("east", "gone"))
    :maintenance =>
      ("[]", `[{"site": "east", "start": "1970-01-01T00:00:00Z", "end": "2999-01-01T00:00:00Z"}]`)
    :capacity =>
      (samples.capacity_json, samples.capacity_json.replace(`"east": 1000`, `"east":    0`))
  }

  write_file("in/{file.name}.json", match kind {
    :opens_east => open
    :closes_east => closed
    :half_written => closed[..closed.size / 2]
  })

  wait(1ms * pause)
}

test "what a file has said for a second is in force, however it was written" (
  file: LiveFile,
  earlier: Rewrites,
  closes_east: Bool,
  pause: Pause,
) {
  with_server(samples.files, () => {
    for (kind, gap) in earlier { rewrite(file, kind, gap) }
    for _ in 0..1000.ceil_div(pause) {
      rewrite(file, if closes_east { :closes_east } else { :opens_east }, pause)
    }

    expect address() == if closes_east { "192.0.2.2" } else { "192.0.2.1" }
  })
}

test "SIGHUP has the files read at once" {
  with_server(samples.files, () => {
    reload_config([("in/health.json", `{"west": "up"}`)])
    wait(10ms)
    expect address() == "192.0.2.3"
  })
}

test "resolvers that ask during an update each get a site that one of the reports has up" {
  with_server(samples.files, () => {
    simulate(only: [], () => {
      _ = tasks.all(
        () => supply("health.json", `{"west": "up"}`),
        () => {
          _ = tasks.map_index(3, i => {
            udp_connect_to("resolver-{i}", 8090)
            var seen = List<Text>()
            for _ in 0..4 {
              reply = write_bytes("resolver-{i}", question("www.agency.test", :a), 1s)
              seen.append(resolver.decode(reply.bytes()).answers)
              wait(300ms)
            }

            // None of them goes back to the failed site.
            seen.dedup()
            expect seen == ["www.agency.test 60 A 192.0.2.1", "www.agency.test 60 A 192.0.2.3"]
          })
        },
      )
    })
  })
}

test "a broken health file leaves the last report in force, and its repair is noticed at once" {
  with_server(samples.files, () => {
    supply("health.json", `{"west": "up"}`)
    since = checkpoint()
    broken: Text? = each("", `{"east": "up", "cen`, `["east", "up"]`, none)
    if broken is some(text) {
      write_file("in/health.json", text)
    } else {
      remove_file("in/health.json")
    }

    wait(90s)
    expect address() == "192.0.2.3"
    expect since.was_logged("health.json")
    supply("health.json", `{"central": "up"}`)
    expect address() == "192.0.2.2"
  })
}

test "a file that stays broken or unchanged is logged once, and so is its repair" {
  with_server(samples.files, () => {
    wait(1s)
    since = checkpoint()
    supply("health.json", "[oops")
    wait(5s)
    supply("health.json", samples.health_json)
    wait(5s)
    expect since.log_lines() is [broken, repaired]
      and broken.contains("keeping the last good contents")
      and repaired.contains("is in force")
  })
}

test "a broken maintenance file doesn't hold up news of a failure" {
  with_server(samples.files, () => {
    supply("maintenance.json", "[oops")
    supply("health.json", `{"central": "up"}`)
    expect address() == "192.0.2.2"
  })
}

// Central's answers count down to its maintenance, and east has too little room for the sender.
fn supply_plans() {
  start = server_time() + 47500ms
  supply("maintenance.json", json.encode([Window { site: "central", start, end: start + 1h }]))
  supply("capacity.json", samples.capacity_json.replace(`"east": 1000`, `"east": 1`))
  expect ask("www.agency.test", :a).answers == ["www.agency.test 40 A 192.0.2.2"]
}

test "a bad schedule or forecast leaves the last one in force, and can't hold up news of a failure" {
  with_server(samples.files, () => {
    supply_plans()
    since = checkpoint()
    (file, text): (Str, Text) = each(
      ("maintenance.json", "["),
      (
        "maintenance.json",
        `[{"site": "eats", "start": "2027-03-01T00:00:00Z", "end": "2027-03-02T00:00:00Z"}]`,
      ),
      ("capacity.json", "[".repeat(10_000)),
      ("capacity.json", samples.capacity_json.replace(`"east": 1000, `, "")),
      ("capacity.json", samples.capacity_json.replace(`"boston"`, `"rome": 1, "boston"`)),
    )
    supply(file, text)
    expect since.was_logged(file)
    expect ask("www.agency.test", :a).answers == ["www.agency.test 39 A 192.0.2.2"]
    supply("health.json", `{"west": "up"}`)
    expect address() == "192.0.2.3"
  })
}

test "a restarted server keeps to all three files from its first answer" {
  with_server(samples.files, () => {
    supply("health.json", `{"central": "up", "west": "up"}`)
    supply_plans()
    restart()
    expect ask("www.agency.test", :a).answers == ["www.agency.test 40 A 192.0.2.2"]
  })
}

test "an explanation says which files are stale, until they're repaired" {
  with_server(example.files, () => {
    usual = explained(from_west, www)
    removed_at = server_time()
    remove_file("in/health.json")
    wait(1s)
    expect given(from_west, www) == oregon
    one_stale = explained(from_west, www)
    expect removed_at <= stale_time(one_stale[1], "health.json") <= removed_at + 1s
    expect one_stale[..1] + one_stale[2..] == usual

    supply("health.json", `{"oregon":`)
    expect explained(from_west, www) == one_stale

    broken_at = server_time()
    supply("maintenance.json", "[")
    two_stale = explained(from_west, www)
    expect broken_at <= stale_time(two_stale[2], "maintenance.json") <= broken_at + 1s
    expect two_stale[..2] + two_stale[3..] == one_stale

    write_file("in/health.json", example.health_json)
    supply("maintenance.json", example.maintenance_json)
    expect explained(from_west, www) == usual
  })
}

// Each has a second good version, which changes nothing for the visitor.
table ExampleFile | text: Str                | part: Str | other_part: Str {
  health          | example.health_json      | "}"       | `, "nevada": "up" }`
  capacity        | example.capacity_json    | "5000"    | "5001"
  maintenance     | example.maintenance_json | "T09"     | "T10"
}

type Condition = as_at_first | changed | cut_short | empty | missing
type Conditions = List<(ExampleFile, Condition)> where it.size <= 12

test "the stale lines are for just the files that are unusable, since they last were good" (
  steps: Conditions,
) {
  with_server(example.files, () => {
    usual = explained(from_west, www)
    var spoiled_at = Map<ExampleFile, Moment>()
    for (file, condition) in steps {
      if condition is :as_at_first | :changed {
        _ = spoiled_at.swap_remove(file)
      } else if not spoiled_at.has(file) {
        spoiled_at[file] = server_time()
      }

      path = "in/{file.name}.json"
      match condition {
        :as_at_first => write_file(path, file.text)
        :changed => write_file(path, file.text.replace(file.part, file.other_part))
        :cut_short => write_file(path, file.text[..20])
        :empty => write_file(path, "")
        :missing => remove_file(path)
      }

      wait(1s)
      var lines = explained(from_west, www)
      for each in ExampleFile.all {
        at = spoiled_at.get(each) else continue
        expect at <= stale_time(lines.remove(1), "{each.name}.json") < at + 1s
      }

      expect lines == usual
    }
  })
}

fn closing_oregon(file: LiveFile, size: Int) -> Text {
  text: Text = match file {
    :health => report_of_oregon(`"down"`)
    :capacity => example.capacity_json.replace("5000", "0")
    :maintenance =>
      `[{"site": "oregon", "start": "1970-01-01T00:00:00Z", "end": "2999-01-01T00:00:00Z"}]`
  }

  text + " ".repeat(size - text.size)
}

test "a changing file may have 16 MiB" {
  with_server(example.files, () => {
    file = each(LiveFile.all)
    supply("{file.name}.json", closing_oregon(file, 16_777_216))
    expect given(from_west, www) == kansas and stale_files().is_empty()
  })
}

test "a changing file of over 16 MiB is broken, whatever it holds" {
  with_server(example.files, () => {
    file = each(LiveFile.all)
    (name, since) = ("{file.name}.json", checkpoint())
    supply(name, closing_oregon(file, 16_777_217))
    expect given(from_west, www) == oregon and stale_files() == [name]
    supply(name, closing_oregon(file, 16_777_218))
    expect since.log_lines().count(line => line.contains(name) and line.contains("too large")) == 1

    message = refused_start()
    expect message.contains(name) and message.contains("too large")
  })
}
