// The running server's state. Queries are answered on one core and the files are followed on
// another, and both lock it, so slow work doesn't belong here.
import rate_limit { Bucket, BucketLimit }
import ./answer { Caller }
import ./inputs { Inputs, LiveFile, Update }
import ./maintenance { ShortNotice }
import ./query { Request }
import ./reply { Reply }
import ./stale { StaleFiles }
import ./steering { Steering }

// An explanation is many times the size of its query, whose sender may be forged. This quota keeps
// the server from being used to flood someone else. It's for everyone together, since a forger can
// name any number of senders.
const explanation_quota = BucketLimit { n: 200, per: 1s, burst: 200 }

// Each reply comes from one call, so it never mixes old inputs with new ones.
pub locked port Live = Server {
  respond,
  set_time,
  wants_explanation,
  spend_explanation,
  update,
  mark_stale,
}

pub type Server { steering: Steering, stale: StaleFiles, explanations: Bucket }

pub fn new(inputs: Inputs) -> Server {
  claim result.stale.since.is_empty()

  Server {
    steering: steering.new(inputs, Clock.now()),
    stale: StaleFiles(),
    explanations: Bucket.full(explanation_quota, Clock.monotonic()),
  }
}

fn Server.respond(self, caller: Caller, request: Request) -> Reply {
  claim result == answer.respond(@steering, @stale, caller, request)

  // No reply to an address query is below the zone's minimum, even if it has no address.
  spec served = @steering.inputs.zone
  claim if request is :ask(query) and answer.wanted_family(served, query) is not none {
    records = result.answers + result.authorities
    not records.is_empty()
      and every record in records { served.min_ttl <= record.ttl <= served.ttl }
  }

  answer.respond(@steering, @stale, caller, request)
}

fn Server.set_time(edit self, now: Moment) {
  claim @steering.now == now and identical(@steering.inputs, old @steering.inputs)
  claim @stale.since == old @stale.since

  @steering.set_time(now)
}

fn Server.wants_explanation(self, request: Request) -> Bool {
  answer.wants_explanation(@steering.inputs.zone, request)
}

fn Server.spend_explanation(edit self, now: MonotonicTime) -> Bool {
  claim @stale.since == old @stale.since

  @explanations.try_take(explanation_quota, now) is :allowed
}

// Returns the warnings about a new schedule, as against the one that was in force.
fn Server.update(edit self, take update: Update) -> List<ShortNotice> {
  // That file is no longer stale, and the others are as they were.
  claim every file: LiveFile {
    @stale.since.get(file)
      == if file == (old update).file() { none } else { (old @stale.since).get(file) }
  }

  // The clock is read under the lock, so that no answer from the old schedule comes after it.
  now = time_to_report()
  notices: List<ShortNotice> = if update is :maintenance(schedule) {
    schedule.notices_against(@steering.inputs.maintenance, now, @steering.inputs.zone.ttl)
  } else {
    []
  }

  @stale.remove(update.file())

  // allow(slow-guard): It compares two sizes for each group, and only when a file has changed.
  @steering.update(update)
  notices
}

// Notes that a file is missing or broken. Its last good contents stay in force.
fn Server.mark_stale(edit self, file: LiveFile, now: Moment) {
  claim never panics
  claim identical(self, Server { ..old self, stale: @stale })
  claim every each: LiveFile {
    since = (old @stale.since).get(each)
    @stale.since.get(each) == if each == file and since is none { now } else { since }
  }

  @stale.add(file, now)
}

// The clock has microseconds, which would be written as three more digits than other times have.
pub fn time_to_report() -> Moment { Moment.from_ms(Clock.now().ms()) }
