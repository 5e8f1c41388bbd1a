// Decides what to reply to each request.
import addr { Addr, Net }
import ./explanation
import ./inputs { is_clear, is_open }
import ./name { Name }
import ./network { Network }
import ./query { Query, Request, internet_class }
import ./reply { Line, Outcome, Record, Reply }
import ./stale { StaleFiles }
import ./steering { Steering }
import ./topology { Family }
import ./zone { Ttl, Zone }

// `may_explain` is false when the server has given too many explanations lately.
pub data Caller { address: Addr, may_explain: Bool = true }

pub fn wants_explanation(zone: Zone, request: Request) -> Bool {
  :ask(query) = request else return false
  if query.question.record_type() != :txt { return false }
  asked = query.question.name()
  zone.hosts.has(asked) and refusal(zone, query, asked) is none
}

// An address is that of a site that's open for the host's group, and expires before its maintenance
// there. Or else it's the group's emergency address, and no site is open for it.
pub spec fn is_safe(state: Steering, record: Record) -> Bool {
  :address(address) = record.value else return true
  (inputs, now) = (state.inputs, state.now)
  group = inputs.topology.group_of(record.owner)
  (sites, emergency) = (inputs.topology.sites, inputs.topology.groups[group].emergency)
  if every site in 0..sites.size { not is_open(inputs, group, site, now) } {
    return address == emergency.ipv4 or address == emergency.ipv6
  }

  any site in 0..sites.size {
    (address == sites[site].ipv4 or address == sites[site].ipv6)
      and is_open(inputs, group, site, now)
      and is_clear(inputs, group, site, now, record.ttl)
  }
}

// The kind of address that's wanted, if it's a well-formed A, ANY or AAAA query for one of the
// zone's hosts. It's only for claims.
pub fn wanted_family(zone: Zone, query: Query) -> Family? {
  if not zone.hosts.has(query.question.name()) or query.question.class != 1 { return none }
  if query.edns?.options is some(:malformed | :unknown_version) { return none }
  match query.question.type_code {
    1 | 255 => :ipv4
    28 => :ipv6
    else => none
  }
}

// The subnet that the resolver passes on, unless it has no bits.
pub spec fn visitor_subnet(query: Query) -> Net? {
  if query.edns?.options is some(:subnet(subnet)) and subnet.prefix_length > 0 {
    subnet
  } else {
    none
  }
}

// Whether it's an IPv4 address that's written as IPv6, within ::ffff:0:0/96.
pub spec fn is_mapped(address: Addr) -> Bool { address is :v6(0, low) and low >> 32 == 0xffff }

// ::ffff:0:0/96 spells 0.0.0.0/0, so it names nobody either.
pub spec fn visitor_address(query: Query, caller: Caller) -> Addr {
  subnet = visitor_subnet(query) else return caller.address
  if is_mapped(subnet.first) and subnet.prefix_length <= 96 { caller.address } else { subnet.first }
}

// The position of the group that the query's host is in.
pub spec fn asked_group(state: Steering, query: Query) -> Size {
  state.inputs.topology.group_of(query.question.name())
}

pub fn respond(steering: Steering, stale: StaleFiles, caller: Caller, request: Request) -> Reply {
  spec zone = steering.inputs.zone
  claim every record in result.answers { is_safe(steering, record) }
  claim every record in result.authorities { record.value is not :address(_) }

  // Every address is the one that was chosen for the host's group and the visitor's network, with
  // its lifetime.
  claim every record in result.answers {
    if record.value is :address(address) and request is :ask(query) {
      choice = steering.choose(asked_group(steering, query), visitor_network(query, caller))
      family: Family = if address is :v4(_) { :ipv4 } else { :ipv6 }
      address == steering.inputs.topology.address(asked_group(steering, query), choice.site, family)
        and record.ttl == choice.ttl
    }
  }

  // A host always has an IPv4 address, whatever has failed.
  claim if request is :ask(query) and wanted_family(zone, query) == :ipv4 {
    result.answers.size == 1 and result.answers[0].value is :address(:v4(_))
  }

  // An address query succeeds. It gets the chosen site's address of that kind, if there's one.
  claim if request is :ask(query) and wanted_family(zone, query) is some(family) {
    choice = steering.choose(asked_group(steering, query), visitor_network(query, caller))
    result.outcome == :no_error
      and match steering.inputs.topology.address(
        asked_group(steering, query),
        choice.site,
        family,
      ) {
        some(address) => result.authorities.is_empty()
          and result.answers
            == [Record { owner: query.question.name(), ttl: choice.ttl, value: :address(address) }]
        none => result.answers.is_empty()
      }
  }

  // Nothing in the reply outlasts the choice. An empty answer is kept as long as its SOA record.
  claim if request is :ask(query) and wanted_family(zone, query) is not none {
    choice = steering.choose(asked_group(steering, query), visitor_network(query, caller))
    every record in result.answers + result.authorities { record.ttl == choice.ttl }
  }

  // A resolver that names a subnet is told to reuse the answer only within that /24 or /48, as
  // it was written. In the rest of ::/48, it may not reuse it for any other address.
  claim if request is :ask(query) and wanted_family(zone, query) is not none {
    result.scope == match visitor_subnet(query) {
      some(subnet) => if subnet.first is :v4(_) {
        24
      } else if is_mapped(subnet.first) {
        120
      } else if network.are_neighbors(subnet.first, :v6(0, 0)) {
        128
      } else {
        48
      }
      none => 0
    }
  }

  claim if request is :ask(query) {
    result.header == query.header
      and result.question == query.question
      and result.edns == query.edns
  }

  // The quota is charged for just the requests that get a text.
  claim wants_explanation(zone, request) == result.answers.any(record => record.value is :text(_))

  // Nothing else gets an address.
  claim if result.answers.any(record => record.value is :address(_)) {
    request is :ask(query) and wanted_family(zone, query) is not none
  }

  match request {
    :malformed(header) => Reply { header, outcome: :format_error }
    :unsupported(header) => Reply { header, outcome: :not_implemented }
    :ask(query) => answer(steering, stale, caller, query)
  }
}

fn answer(steering: Steering, stale: StaleFiles, caller: Caller, query: Query) -> Reply {
  zone = steering.inputs.zone
  var reply = Reply {
    header: query.header,
    outcome: :no_error,
    question: query.question,
    edns: query.edns,
  }

  asked = query.question.name()
  if refusal(zone, query, asked) is some(outcome) { return Reply { ..reply, outcome } }

  visitor = visitor_network(query, caller)
  wanted = query.question.record_type()
  (is_host, is_origin) = (zone.hosts.has(asked), asked == zone.origin)

  // A query for everything gets one type of record (RFC 8482).
  reply.answers = match wanted {
    some(:a | :everything) if is_host => address_records(steering, asked, visitor, :ipv4)
    some(:aaaa) if is_host => address_records(steering, asked, visitor, :ipv6)
    some(:txt) if is_host and not caller.may_explain => [busy_record(asked)]
    some(:txt) if is_host => [text_record(steering, stale, asked, visitor, reply.room())]
    some(:soa | :everything) if is_origin => [authority_record(zone, zone.ttl)]
    some(:ns) if is_origin => name_server_records(zone)
    else => []
  }

  // This stops a resolver from giving one network's answer to another.
  if is_host
      and wanted is some(:a | :aaaa | :txt | :everything)
      and named_subnet(query) is some(subnet) {
    reply.scope = network.scope(subnet.first)
  }

  // This tells a resolver how long it may remember that there's nothing. A host only lacks an IPv6
  // address while the visitor keeps its site.
  if reply.answers.is_empty() {
    ttl = if is_host and wanted is some(:aaaa) {
      steering.choose(steering.inputs.topology.group_of(asked), visitor).ttl
    } else {
      zone.ttl
    }

    reply.authorities = [authority_record(zone, ttl)]
  }

  if not zone.has(asked) { reply.outcome = :no_such_name }
  reply
}

fn refusal(zone: Zone, query: Query, asked: Name) -> Outcome? {
  match query.edns?.options {
    some(:unknown_version) => return :unknown_version
    some(:malformed) => return :format_error
    some(:plain | :subnet(_)) | none => {}
  }

  is_ours = query.question.class == internet_class and asked.is_within(zone.origin)
  is_transfer = query.question.record_type() is some(:transfer | :incremental_transfer)
  if is_ours and not is_transfer { none } else { :refused }
}

fn visitor_network(query: Query, caller: Caller) -> Network {
  claim result == network.of(visitor_address(query, caller))

  subnet = named_subnet(query) else return network.of(caller.address)
  is_all_padding = subnet.prefix_length <= network.padding_length(subnet.first)
  network.of(if is_all_padding { caller.address } else { subnet.first })
}

// A subnet with no bits means that the visitor has asked not to be named.
fn named_subnet(query: Query) -> Net? {
  :subnet(subnet) = try query.edns?.options else return none
  if subnet.prefix_length == 0 { none } else { subnet }
}

// The site is chosen before the family, so that both of a visitor's addresses lead to one site.
fn address_records(
  steering: Steering,
  host: Name,
  visitor: Network,
  family: Family,
) -> List<Record> {
  claim never panics

  group = steering.inputs.topology.group_of(host)
  choice = steering.choose(group, visitor)
  address = steering.inputs.topology.address(group, choice.site, family) else return []
  [Record { owner: host, ttl: choice.ttl, value: :address(address) }]
}

// It's one record, since a resolver may reorder several. It's never cached, as it's about this
// moment. The names in the topology are short enough that every line fits in a string.
fn text_record(
  steering: Steering,
  stale: StaleFiles,
  host: Name,
  visitor: Network,
  room: Int,
) -> Record {
  group = steering.inputs.topology.group_of(host)

  // If even the essential lines don't fit, the reply is truncated.
  lines = explanation.explain(steering, stale, group, visitor, room)
  Record { owner: host, ttl: 0, value: :text(lines.map(line => Line(line))) }
}

// An error would make a resolver avoid this server for address queries too.
fn busy_record(host: Name) -> Record {
  Record { owner: host, ttl: 0, value: :text(["busy, ask again"]) }
}

fn name_server_records(zone: Zone) -> List<Record> {
  zone.name_servers.map(server => Record {
    owner: zone.origin,
    ttl: zone.ttl,
    value: :name_server(server),
  })
}

fn authority_record(zone: Zone, ttl: Ttl) -> Record {
  Record { owner: zone.origin, ttl, value: :authority(zone.name_servers[0], zone.contact) }
}
