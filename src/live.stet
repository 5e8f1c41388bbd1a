// The running server's state. Queries are answered on one core and the files are followed on
// another, and both lock it, so slow work doesn't belong here.
import rate_limit { Bucket, BucketLimit }
import ./answer { Caller }
import ./inputs { Inputs }
import ./maintenance { ShortNotice }
import ./query { Request }
import ./reply { Reply }
import ./steering { LiveFile, Steering, Update }

// An explanation is many times the size of its query, whose sender may be forged. This quota keeps
// the server from being used to flood someone else. It's for everyone together, since a forger can
// name any number of senders.
const explanation_quota = BucketLimit { n: 200, per: 1s, burst: 200 }

// Each reply comes from one call, so it never mixes old inputs with new ones.
pub locked port Live = Server {
  respond,
  set_time,
  wants_explanation,
  spend_explanation,
  update,
  mark_stale,
}

pub type Server { steering: Steering, explanations: Bucket }

pub fn new(inputs: Inputs) -> Server {
  Server {
    steering: steering.new(inputs, Clock.now()),
    explanations: Bucket.full(explanation_quota, Clock.monotonic()),
  }
}

fn Server.respond(self, caller: Caller, request: Request) -> Reply {
  claim result == answer.respond(@steering, caller, request)

  // No reply to an address query is below the zone's minimum, even if it has no address.
  spec served = @steering.inputs.zone
  claim if request is :ask(query) and answer.wanted_family(served, query) is not none {
    records = result.answers + result.authorities
    not records.is_empty()
      and every record in records { served.min_ttl <= record.ttl <= served.ttl }
  }

  answer.respond(@steering, caller, request)
}

fn Server.set_time(edit self, now: Moment) {
  claim @steering.now == now and identical(@steering.inputs, old @steering.inputs)

  @steering.set_time(now)
}

fn Server.wants_explanation(self, request: Request) -> Bool {
  answer.wants_explanation(@steering.inputs.zone, request)
}

fn Server.spend_explanation(edit self, now: MonotonicTime) -> Bool {
  @explanations.try_take(explanation_quota, now) is :allowed
}

// Returns the warnings about a new schedule, as against the one that was in force.
fn Server.update(edit self, take update: Update) -> List<ShortNotice> {
  // The clock is read under the lock, so that no answer from the old schedule comes after it.
  now = time_to_report()
  var notices = List<ShortNotice>()
  if update is :maintenance(schedule) {
    for site, windows in schedule.by_site {
      previous = @steering.inputs.maintenance.windows(site)
      notices.append(maintenance.short_notices(windows, previous, now, @steering.inputs.zone.ttl))
    }
  }

  // allow(slow-guard): It compares two sizes for each group, and only when a file has changed.
  @steering.update(update)
  notices
}

fn Server.mark_stale(edit self, file: LiveFile, now: Moment) { @steering.mark_stale(file, now) }

// The clock has microseconds, which would be written as three more digits than other times have.
pub fn time_to_report() -> Moment { Moment.from_ms(Clock.now().ms()) }
