// The figures in capacity.json, and how they may be written.
import server/scenarios { checkpoint }
import ../example
import ../main { restart, with_server }
import ../samples
import ./helpers {
  address, explained, from_northeast, from_west, given, kansas, oregon, stale_files, supply, www,
}

with scenarios

test "the server follows the capacity file, and gives the same site after a restart" {
  with_server(samples.files, () => {
    supply("capacity.json", samples.capacity_json.replace(`"east": 1000`, `"east": 1`))
    expect address() == "192.0.2.2"
    restart()
    expect address() == "192.0.2.2"
  })
}

test "an overload with small figures is shared in proportion" {
  with_server(example.files, () => {
    supply("capacity.json", example.capacity_json.replace("9000", "13").replace("000", ""))
    expect given(from_northeast, www) == kansas
    expect explained(from_northeast, www)[2..] == [
      "at 1764 km it takes units 7 to 11 of the region's 13, and the network hashes to 7",
      "ttl 60",
      "overloaded: the open sites share a demand of 20 in proportion to their capacity of 19",
      "closer: virginia, 350 km, is full, with 6 from this region",
    ]
  })
}

fn drain_oregon(west_demand: Str) {
  supply("capacity.json", example.capacity_json.replace("5000", "0").replace("3000", west_demand))
}

test "a whole figure may have a point or an exponent" {
  with_server(example.files, () => {
    drain_oregon(each("3000.0", "3e3", "3.0E+3"))
    expect given(from_west, www) == kansas
    lines = explained(from_west, www)
    drain_oregon("3000")
    expect explained(from_west, www) == lines
  })
}

test "any other figure gets the file refused, and the log names its region" {
  with_server(example.files, () => {
    since = checkpoint()
    drain_oregon(each("3000.5", "-1", `"3000"`, "5e9", "null", "NaN", "-inf", "03000"))
    expect given(from_west, www) == oregon and stale_files() == ["capacity.json"]
    expect since.was_logged("the region west")
  })
}

fn supply_oregon_capacity(written: Str) {
  supply("capacity.json", example.capacity_json.replace("5000", written))
}

test "a trailing comma, a comment or a repeated name gets the file refused" {
  with_server(example.files, () => {
    supply_oregon_capacity(each("0,", "0 /* drained */", `0, "oregon": 0`))
    expect given(from_west, www) == oregon and stale_files() == ["capacity.json"]
    supply_oregon_capacity("0.0")
    expect given(from_west, www) == kansas
    expect explained(from_west, www).last() == "closer: oregon, 925 km, has no capacity"
  })
}
