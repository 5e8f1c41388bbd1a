import ./samples { capacity_json, read_capacity, tax_figures_json, tax_topology, with_services }

test "figures are matched by name, in any order" {
  text = `{"capacity": {"west": 3, "east": 1, "central": 2}, "demand": {"seattle": 6, "chicago": 0, "boston": 4}}`
  expect read_capacity(text).groups == [Figures { sites: [1, 2, 3], demand: [4, 0, 6] }]
}

test "a figure that's missing, misnamed or out of range is refused" {
  (from, to, reason) = each(
    (`"east": 1000, `, "", "the site east has no figure"),
    (`"boston": 400, `, "", "the region boston has no figure"),
    ("east", "eats", "no site named eats"),
    ("400", `"400.0000000000000000"`, "the region boston needs a whole number"),
    ("400", "-1", "the region boston needs a whole number from 0 to 4294967295"),
    ("400", "4294967296", "the region boston needs a whole number from 0 to 4294967295"),
  )
  expect read_capacity(capacity_json.replace(from, to)) fails e and "{e}".contains(reason)
}

test "a service has its own figures" {
  expect read_capacity(with_services(capacity_json, tax_figures_json), tax_topology()).groups == [
    Figures { sites: [1000, 1000, 1000], demand: [400, 300, 200] },
    Figures { sites: [0, 70, 50], demand: [40, 30, 20] },
  ]
}

test "a service's figures have to name just its sites, and every region" {
  (from, to, reason) = each(
    (`"west": 50, `, "", "for the service tax, the site west has no figure"),
    (`"west"`, `"east": 0, "west"`, "for the service tax, there's no site named east"),
    (`"boston": 40, `, "", "for the service tax, the region boston has no figure"),
    (`"boston"`, `"rome": 1, "boston"`, "for the service tax, there's no region named rome"),
    ("tax", "Tax", "no service named Tax"),
    ("50", "4294967296", "tax, the site west needs a whole number from 0 to 4294967295"),
  )
  text = with_services(capacity_json, tax_figures_json.replace(from, to))
  expect read_capacity(text, tax_topology()) fails e and "{e}".contains(reason)
}

test "there have to be figures for each service, and for no others" {
  with_none = each(Text(capacity_json), with_services(capacity_json, "\{}"))
  expect read_capacity(with_none).groups.size == 1
  expect read_capacity(with_none, tax_topology()) fails e
    and "{e}".contains("the service tax has no figures")
  expect read_capacity(with_services(capacity_json, tax_figures_json)) fails e
    and "{e}".contains("no service named tax")
}

// One figure of each kind in the sample, and what a message has to call it.
table Slot       | part: Str        | called: Str {
  site           | `"east": 1000,`  | "the site east"
  region         | `"boston": 400,` | "the region boston"
  service_site   | `"west": 50,`    | "for the service tax, the site west"
  service_region | `"boston": 40,`  | "for the service tax, the region boston"
}

fn read_with(slot: Slot, written: Str) -> Capacity {
  (name, _) = slot.part.cut(':')
  text = with_services(capacity_json, tax_figures_json)
  read_capacity(text.replace(slot.part, "{name}: {written},"), tax_topology())
}

// The digits get zeros after them, and then a point anywhere, which the exponent makes up for.
data Spelling { zeros: u8, places: u8, is_capital: Bool }

fn Spelling.write(self, number: Int, fraction: Str = "") -> Text {
  extra = "0".repeat(@zeros) + fraction
  unpadded: Text = if number == 0 { fraction } else { "{number}{extra}" }
  digits = unpadded.pad_start(Int(@places) + 1, '0')
  (point, power) = (digits.size - @places, @places - extra.size)
  var text = Text(digits[..point])
  if @places > 0 { text.add(".{digits[point..]}") }
  if power != 0 {
    text.add(if @is_capital { "E{power}" } else { "e{power}" })
  }

  text
}

test "a figure means the same however it's written" (slot: Slot, rate: Rate, spelling: Spelling) {
  expect read_with(slot, spelling.write(rate)) == read_with(slot, "{rate}")
}

test "a figure that isn't whole and in range is refused by name" (
  slot: Slot,
  rate: Rate,
  spelling: Spelling,
) {
  wrong: List<Text> = [
    spelling.write(rate, fraction: "1"),
    spelling.write(Int(rate) + (1 << 32)),
    "-{spelling.write(Int(rate) + 1)}",
    "\"{spelling.write(rate)}\"",
    "[{rate}]",
  ]
  for written in wrong {
    expect read_with(slot, written) fails e and "{e}".contains(slot.called)
  }
}
