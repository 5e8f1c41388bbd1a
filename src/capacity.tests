import ./samples { capacity_json, read_capacity, tax_figures_json, tax_topology, with_services }

test "figures are matched by name, in any order" {
  text = `{"capacity": {"west": 3, "east": 1, "central": 2}, "demand": {"seattle": 6, "chicago": 0, "boston": 4}}`
  expect read_capacity(text).groups == [Figures { sites: [1, 2, 3], demand: [4, 0, 6] }]
}

test "a figure that's missing, misnamed or out of range is refused" {
  (from, to, reason) = each(
    (`"east": 1000, `, "", "the site east has no figure"),
    (`"boston": 400, `, "", "the region boston has no figure"),
    ("east", "eats", "no site named eats"),
    ("400", "-1", "line 3\": must be 0 to 4294967295"),
    ("400", "4294967296", "line 3\": must be 0 to 4294967295"),
  )
  expect read_capacity(capacity_json.replace(from, to)) fails e and "{e}".contains(reason)
}

test "a service has its own figures" {
  expect read_capacity(with_services(capacity_json, tax_figures_json), tax_topology()).groups == [
    Figures { sites: [1000, 1000, 1000], demand: [400, 300, 200] },
    Figures { sites: [0, 70, 50], demand: [40, 30, 20] },
  ]
}

test "a service's figures have to name just its sites, and every region" {
  (from, to, reason) = each(
    (`"west": 50, `, "", "for the service tax, the site west has no figure"),
    (`"west"`, `"east": 0, "west"`, "for the service tax, there's no site named east"),
    (`"boston": 40, `, "", "for the service tax, the region boston has no figure"),
    (`"boston"`, `"rome": 1, "boston"`, "for the service tax, there's no region named rome"),
    ("tax", "Tax", "no service named Tax"),
    ("50", "4294967296", "must be 0 to 4294967295"),
  )
  text = with_services(capacity_json, tax_figures_json.replace(from, to))
  expect read_capacity(text, tax_topology()) fails e and "{e}".contains(reason)
}

test "there have to be figures for each service, and for no others" {
  with_none = each(Text(capacity_json), with_services(capacity_json, "\{}"))
  expect read_capacity(with_none).groups.size == 1
  expect read_capacity(with_none, tax_topology()) fails e
    and "{e}".contains("the service tax has no figures")
  expect read_capacity(with_services(capacity_json, tax_figures_json)) fails e
    and "{e}".contains("no service named tax")
}
