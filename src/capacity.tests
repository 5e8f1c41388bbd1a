import ./samples { capacity_json, read_capacity }

test "figures are matched by name, in any order" {
  text = `{"capacity": {"west": 3, "east": 1, "central": 2}, "demand": {"seattle": 6, "chicago": 0, "boston": 4}}`
  expect read_capacity(text) == Capacity { sites: [1, 2, 3], demand: [4, 0, 6] }
}

test "a figure that's missing, misnamed or out of range is refused" {
  (from, to, reason) = each(
    (`"east": 1000, `, "", "the site east has no figure"),
    (`"boston": 400, `, "", "the region boston has no figure"),
    ("east", "eats", "no site named eats"),
    ("400", "-1", "line 3\": must be 0 to 4294967295"),
    ("400", "4294967296", "line 3\": must be 0 to 4294967295"),
  )
  expect read_capacity(capacity_json.replace(from, to)) fails e and "{e}".contains(reason)
}
