// The spec's rules, and those for services, proved from the input files to the bytes that go out.
//
// Nothing calls these lemmas. They join the other modules' claims, so that a gap between two of
// those can't go unnoticed.
import addr { Addr }
import ./answer {
  Caller, asked_group, is_mapped, is_safe, respond, visitor_address, visitor_subnet, wanted_family,
}
import ./health
import ./inputs { Inputs, is_clear, is_open, planned }
import ./layout
import ./maintenance
import ./network { Network }
import ./query { Query }
import ./reply { Record }
import ./stale { StaleFiles }
import ./steering { Steering }
import ./topology { Group, ServiceName, leads_to, service_at }

// Whether a visitor who gets this record ends up at the site, whichever site the server meant.
spec fn sends_to(state: Steering, record: Record, site: Int) -> Bool {
  record.value is :address(address)
    and state.inputs.topology.sites.get(site) is some(entry)
    and leads_to(address, entry)
}

spec fn group_for(state: Steering, record: Record) -> Group {
  state.inputs.topology.groups[state.inputs.topology.group_of(record.owner)]
}

// So what the rules below say of a reply's records is true of its bytes.
pub proof fn the_bytes_give_what_the_records_do(
  state: Steering,
  stale: StaleFiles,
  caller: Caller,
  query: Query,
) {
  require wanted_family(state.inputs.zone, query) is not none

  claim if respond(state, stale, caller, :ask(query)) returns reply
      and reply.encode() returns bytes {
    if reply.answers is [record] and record.value is :address(address) {
      bytes == layout.address_reply(query, address, record.ttl, reply.scope)
    } else {
      reply.answers.is_empty() and layout.has_no_answers(bytes)
    }
  }
}

// This rule and the one on maintenance cover every answer, since `respond` claims that each is
// safe.
pub proof fn a_failed_site_is_never_returned(
  report: health.File,
  state: Steering,
  record: Record,
  site: Size,
) {
  require is_safe(state, record), sends_to(state, record, site)
  require state.inputs.health == health.new(report)

  spec (name, group) = (state.inputs.topology.sites[site].name, group_for(state, record))
  claim health.says_up(report, name)

  // Nor is one where the host's service doesn't run, or has failed.
  claim group.sites.has(name)
  claim if group.service is some(service) { health.says_up(report, service_at(name, service)) }

  only_the_chosen_site_has_the_address(state, record, site)
}

pub proof fn the_emergency_address_is_given_just_when_no_site_is_open(
  state: Steering,
  stale: StaleFiles,
  caller: Caller,
  query: Query,
) {
  require wanted_family(state.inputs.zone, query) == :ipv4

  claim if respond(state, stale, caller, :ask(query)) returns reply {
    (topology, group) = (state.inputs.topology, asked_group(state, query))
    (reply.answers is [record] and record.value == :address(topology.groups[group].emergency.ipv4))
      == every site in 0..topology.sites.size { not is_open(state.inputs, group, site, state.now) }
  }
}

pub proof fn no_answer_lasts_into_maintenance(
  schedule: maintenance.File,
  state: Steering,
  record: Record,
  site: Size,
) {
  require is_safe(state, record), sends_to(state, record, site)
  require maintenance.new(schedule, state.inputs.topology) returns grouped
    and grouped == state.inputs.maintenance

  claim every window in schedule {
    if window.site == state.inputs.topology.sites[site].name
        and (window.service is none or window.service == group_for(state, record).service)
        and state.now < window.end {
      state.now.micros() + (record.ttl + 5) * 1_000_000 <= window.start.micros()
    }
  }

  only_the_chosen_site_has_the_address(state, record, site)
}

// The two may ask about different hosts of one group, through different resolvers, and of different
// servers.
pub proof fn neighbors_get_the_same_address(
  a: Steering,
  b: Steering,
  stale: (StaleFiles, StaleFiles),
  first: (Caller, Query),
  second: (Caller, Query),
  group: Size,
) {
  require identical(a.inputs.topology, b.inputs.topology)
  require asked_group(a, first.1) == group, asked_group(b, second.1) == group
  require a.inputs.capacity.groups[group] == b.inputs.capacity.groups[group]
  require every site in 0..a.inputs.topology.sites.size {
    is_open(a.inputs, group, site, a.now) == is_open(b.inputs, group, site, b.now)
  }

  require wanted_family(a.inputs.zone, first.1) is some(family)
    and wanted_family(b.inputs.zone, second.1) == family
  require network.are_neighbors(
    visitor_address(first.1, first.0),
    visitor_address(second.1, second.0),
  )

  claim if respond(a, stale.0, first.0, :ask(first.1)) returns one {
    if respond(b, stale.1, second.0, :ask(second.1)) returns other {
      one.answers.map(record => record.value) == other.answers.map(record => record.value)
    }
  }

  network.neighbors_and_no_others_share_a_network(
    visitor_address(first.1, first.0),
    visitor_address(second.1, second.0),
  )
  steering.same_inputs_give_the_same_site(
    a,
    b,
    group,
    network.of(visitor_address(first.1, first.0)),
  )
}

// The inputs are the same, apart from this service's health entries, figures and windows.
spec fn differ_only_for(service: ServiceName, a: Inputs, b: Inputs) -> Bool {
  identical(a.zone, b.zone)
    and identical(a.topology, b.topology)
    and a.topology.groups.any(group => group.service == service)
    and (every name: Text {
      a.health.working.has(name) == b.health.working.has(name)
        or a.topology.sites.any(site => name.bytes == site.name.bytes + ['/'] + service.bytes)
    })
    and (every at, group in a.topology.groups {
      group.service == service or a.capacity.groups[at] == b.capacity.groups[at]
    })
    and every site in 0..a.topology.sites.size {
      (every window in planned(a, site) {
        window.service == service or planned(b, site).has(window)
      })
        and every window in planned(b, site) {
          window.service == service or planned(a, site).has(window)
        }
    }
}

// An outside host gets the same records, with the same lifetimes, even if its answer is empty.
pub proof fn a_service_never_affects_an_outside_host(
  service: ServiceName,
  a: Steering,
  b: Steering,
  stale: (StaleFiles, StaleFiles),
  caller: Caller,
  query: Query,
) {
  require differ_only_for(service, a.inputs, b.inputs), a.now == b.now
  require wanted_family(a.inputs.zone, query) is not none
  require a.inputs.topology.groups[asked_group(a, query)].service != service

  claim if respond(a, stale.0, caller, :ask(query)) returns one {
    if respond(b, stale.1, caller, :ask(query)) returns other {
      one.answers == other.answers and every first in one.authorities {
        every second in other.authorities { first.ttl == second.ttl }
      }
    }
  }

  an_outside_group_gets_the_same_choice(
    service,
    a,
    b,
    asked_group(a, query),
    network.of(visitor_address(query, caller)),
  )
}

proof fn an_outside_group_gets_the_same_choice(
  service: ServiceName,
  a: Steering,
  b: Steering,
  group: Size,
  visitor: Network,
) {
  require differ_only_for(service, a.inputs, b.inputs), a.now == b.now
  require group < a.inputs.topology.groups.size, a.inputs.topology.groups[group].service != service

  claim if a.choose(group, visitor) returns first {
    if b.choose(group, visitor) returns second { first == second }
  }

  prove every site in 0..a.inputs.topology.sites.size {
    is_open(a.inputs, group, site, a.now) == is_open(b.inputs, group, site, b.now)
  } by {
    an_outside_group_finds_a_site_the_same(service, a.inputs, b.inputs, group, site, a.now)
  }

  steering.same_inputs_give_the_same_site(a, b, group, visitor)
}

proof fn an_outside_group_finds_a_site_the_same(
  service: ServiceName,
  a: Inputs,
  b: Inputs,
  group: Size,
  site: Size,
  now: Moment,
) {
  require differ_only_for(service, a, b), site < a.topology.sites.size
  require group < a.topology.groups.size, a.topology.groups[group].service != service

  claim is_open(a, group, site, now) == is_open(b, group, site, now)

  // No site's name has a slash, so the group's own health entry isn't one of that service's.
  spec name = a.topology.sites[site].name
  if a.topology.groups[group].service is some(own) {
    prove every other in a.topology.sites {
      name.bytes + ['/'] + own.bytes != other.name.bytes + ['/'] + service.bytes
    }
  }
}

// A resolver may reuse an answer for any address that shares the scope's bits with its subnet.
pub proof fn a_cached_answer_only_reaches_neighbors(
  state: Steering,
  stale: StaleFiles,
  caller: Caller,
  query: Query,
  later: Addr,
) {
  require wanted_family(state.inputs.zone, query) is not none

  claim if visitor_subnet(query) is some(subnet)
      and respond(state, stale, caller, :ask(query)) returns reply {
    addr.shares_prefix(subnet.first, reply.scope, later)
      == if network.are_neighbors(subnet.first, :v6(0, 0)) {
        later == subnet.first
      } else {
        is_mapped(subnet.first) == is_mapped(later) and network.are_neighbors(subnet.first, later)
      }
  }
}

proof fn only_the_chosen_site_has_the_address(state: Steering, record: Record, site: Size) {
  require is_safe(state, record), sends_to(state, record, site)

  spec group = state.inputs.topology.group_of(record.owner)
  claim is_open(state.inputs, group, site, state.now)
  claim is_clear(state.inputs, group, site, state.now, record.ttl)
}
