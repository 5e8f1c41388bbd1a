// The names that the server answers for, from zone.json.
import json { Json }
import settings
import ./name { Name }

// A lifetime in seconds. RFC 2181 gives the range.
pub type Ttl = Int where 0 <= it < 1 << 31

pub data File is Json {
  origin: Text,
  hosts: List<Text>,
  name_servers: List<Text>,
  contact: Text,
  ttl_seconds: Ttl,
  min_ttl_seconds: Ttl = 0,
}

pub type Zone {
  pub readonly origin: Name,
  pub readonly hosts: Set<Name>,
  pub readonly name_servers: List<Name>,
  pub readonly contact: Name,
  pub readonly ttl: Ttl,
  pub readonly min_ttl: Ttl,
  // The hosts, the origin and the names between them. A resolver that's told that one of these
  // doesn't exist may take it that nothing below it does (RFC 8020).
  existing: Set<Name>,
} where not name_servers.is_empty()
  // So a query for a host is neither refused nor told that there's no such name.
  claim every host in @hosts { host.is_within(@origin) and @existing.has(host) }
  claim @min_ttl <= @ttl

pub fn Zone.has(self, wanted: Name) -> Bool { @existing.has(wanted) }

pub fn new(file: File) -> Zone fails settings.Invalid {
  // The hosts are all of the listed ones, and no others.
  claim if succeeds {
    every host: Name {
      result.hosts.has(host) == file.hosts.any(text => name.parse(text) == host)
    }
  }

  claim if succeeds {
    result.ttl == file.ttl_seconds and result.min_ttl == file.min_ttl_seconds
  }

  (ttl, min_ttl) = (file.ttl_seconds, file.min_ttl_seconds)
  if min_ttl > ttl {
    fail invalid("min_ttl_seconds can't be more than ttl_seconds, which is {ttl}")
  }

  origin = parse_name(file.origin)
  var hosts = Set<Name>(), existing = Set.of([origin]), name_servers = List<Name>()
  for at, text in file.hosts {
    invariant every known: Name {
      hosts.has(known) == file.hosts[..at].any(done => name.parse(done) == known)
    }

    invariant every known in hosts { known.is_within(origin) and existing.has(known) }

    var host = parse_name(text)
    if not host.is_within(origin) { fail invalid("the host {text} is outside the origin") }
    hosts.add(host)
    while existing.add(host) {
      invariant every known in hosts { existing.has(known) or known == host }

      host = host.parent() else panic("the origin is above every host")
    }
  }

  for text in file.name_servers {
    server = parse_name(text)

    // The zone has no fixed addresses, so nobody could look this one up.
    if server.is_within(origin) { fail invalid("the name server {text} is inside the origin") }
    name_servers.push_unique(server)
  }

  if name_servers.is_empty() { fail invalid("there has to be a name server") }
  contact = parse_name(file.contact)
  Zone { origin, hosts, name_servers, contact, ttl, min_ttl, existing }
}

fn parse_name(text: Str) -> Name {
  name.parse(text) else fail invalid("{text} isn't a domain name")
}

fn invalid(reason: LogLine) -> settings.Invalid { settings.invalid("zone.json", reason) }
