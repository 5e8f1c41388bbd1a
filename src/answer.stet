// Decides what to reply to each request.
import ./query { Query, RecordType, Request, internet_class }
import ./reply { Record, Reply }
import ./zone { Zone }

pub fn respond(zone: Zone, request: Request) -> Reply {
  match request {
    :malformed(header) => Reply { header, outcome: :format_error }
    :unsupported(header) => Reply { header, outcome: :not_implemented }
    :ask(query) => answer(zone, query)
  }
}

fn answer(zone: Zone, query: Query) -> Reply {
  asked = query.question.name()
  wanted = query.question.record_type()
  var reply = Reply { header: query.header, outcome: :refused, question: query.question }
  if query.question.class != internet_class or not asked.is_within(zone.origin) { return reply }
  if wanted is some(:transfer | :incremental_transfer) { return reply }

  reply.outcome = if zone.has(asked) { :no_error } else { :no_such_name }
  if asked == zone.origin and wanted is some(record_type) {
    reply.answers = origin_records(zone, record_type)
  }

  // This tells a resolver how long it may remember that there's nothing.
  if reply.answers.is_empty() { reply.authorities = [authority_record(zone)] }
  reply
}

fn origin_records(zone: Zone, wanted: RecordType) -> List<Record> {
  match wanted {
    :soa | :everything => [authority_record(zone)]
    :ns => zone.name_servers.map(server => {
      Record { owner: zone.origin, ttl: zone.ttl, value: :name_server(server) }
    })
    :a | :aaaa | :txt | :transfer | :incremental_transfer => []
  }
}

fn authority_record(zone: Zone) -> Record {
  Record {
    owner: zone.origin,
    ttl: zone.ttl,
    value: :authority(zone.name_servers[0], zone.contact),
  }
}
