// Decides what to reply to each request.
import addr { Addr }
import ./name { Name }
import ./network { Network }
import ./query { Query, RecordType, Request, internet_class }
import ./reply { Record, Reply }
import ./steering { Steering }
import ./topology { Family }
import ./zone { Zone }

pub fn respond(zone: Zone, steering: Steering, sender: Addr, request: Request) -> Reply {
  match request {
    :malformed(header) => Reply { header, outcome: :format_error }
    :unsupported(header) => Reply { header, outcome: :not_implemented }
    :ask(query) => answer(zone, steering, sender, query)
  }
}

fn answer(zone: Zone, steering: Steering, sender: Addr, query: Query) -> Reply {
  asked = query.question.name()
  wanted = query.question.record_type()
  var reply = Reply { header: query.header, outcome: :refused, question: query.question }
  if query.question.class != internet_class or not asked.is_within(zone.origin) { return reply }
  if wanted is some(:transfer | :incremental_transfer) { return reply }

  reply.outcome = if zone.has(asked) { :no_error } else { :no_such_name }
  visitor = network.of(sender)
  (is_host, is_origin) = (zone.hosts.has(asked), asked == zone.origin)

  // A query for everything gets one type of record (RFC 8482).
  reply.answers = match wanted {
    some(:a | :everything) if is_host => address_records(zone, steering, asked, visitor, :ipv4)
    some(:aaaa) if is_host => address_records(zone, steering, asked, visitor, :ipv6)
    some(:soa | :everything) if is_origin => [authority_record(zone)]
    some(:ns) if is_origin => name_server_records(zone)
    else => []
  }

  // This tells a resolver how long it may remember that there's nothing.
  if reply.answers.is_empty() { reply.authorities = [authority_record(zone)] }
  reply
}

// The site is chosen before the family, so that both of a visitor's addresses lead to one site.
fn address_records(
  zone: Zone,
  steering: Steering,
  host: Name,
  visitor: Network,
  family: Family,
) -> List<Record> {
  choice = steering.choose(visitor, zone.ttl)
  address = steering.inputs.topology.address(choice.site, family) else return []
  [Record { owner: host, ttl: choice.ttl, value: :address(address) }]
}

fn name_server_records(zone: Zone) -> List<Record> {
  zone.name_servers.map(server => Record {
    owner: zone.origin,
    ttl: zone.ttl,
    value: :name_server(server),
  })
}

fn authority_record(zone: Zone) -> Record {
  Record {
    owner: zone.origin,
    ttl: zone.ttl,
    value: :authority(zone.name_servers[0], zone.contact),
  }
}
