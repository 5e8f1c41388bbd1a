// steer --listen HOST:PORT --inputs FOLDER
//
// A DNS server that chooses a hosting site for each visitor's network.

import cli
import cores
import io
import json
import net
import rate_limit { Bucket, BucketLimit }
import serving
import settings
import tasks
import ./answer { Caller }
import ./capacity { Capacity }
import ./health { Health }
import ./inputs { Inputs }
import ./loose_json
import ./maintenance { Maintenance, ShortNotice }
import ./query { Request }
import ./reply { Reply }
import ./steering { LiveFile, Steering, Update }
import ./topology { Topology }
import ./zone

// A longer datagram is dropped. Real queries are a few hundred bytes at most.
const max_query_size = 4096

// A larger health report, capacity file or schedule is broken, and isn't read.
const max_live_file_size = 16 << 20

// How often the files that may change are read.
const check_interval = 250ms

// A reply that waited long for room in the socket would use up `maintenance.margin`.
const send_timeout = 1s

// An explanation is many times the size of its query, whose sender may be forged. This quota keeps
// the server from being used to flood someone else. It's for everyone together, since a forger can
// name any number of senders.
const explanation_quota = BucketLimit { n: 200, per: 1s, burst: 200 }

// So the claims on `handle_datagram` cover all that the server sends.
claim never uses Udp.reply except [handle_datagram]

data Options is cli.Cli {
  listen: net.Address,  // where to receive queries, over UDP
  inputs: cli.File,     // the folder of JSON files that README.md describes
}

// Each reply comes from one call, so it never mixes old inputs with new ones.
locked port Live = Server {
  respond,
  set_time,
  wants_explanation,
  spend_explanation,
  update,
  mark_stale,
}

type Server { steering: Steering, explanations: Bucket }

fn Server.respond(self, caller: Caller, request: Request) -> Reply {
  claim result == answer.respond(@steering, caller, request)

  // No reply to an address query is below the zone's minimum, even if it has no address.
  spec served = @steering.inputs.zone
  claim if request is :ask(query) and answer.wanted_family(served, query) is not none {
    records = result.answers + result.authorities
    not records.is_empty()
      and every record in records { served.min_ttl <= record.ttl <= served.ttl }
  }

  answer.respond(@steering, caller, request)
}

fn Server.set_time(edit self, now: Moment) {
  claim @steering.now == now and identical(@steering.inputs, old @steering.inputs)

  @steering.set_time(now)
}

fn Server.wants_explanation(self, request: Request) -> Bool {
  answer.wants_explanation(@steering.inputs.zone, request)
}

fn Server.spend_explanation(edit self, now: MonotonicTime) -> Bool {
  @explanations.try_take(explanation_quota, now) is :allowed
}

// Returns the warnings about a new schedule, as against the one that was in force.
fn Server.update(edit self, take update: Update) -> List<ShortNotice> {
  // The clock is read under the lock, so that no answer from the old schedule comes after it.
  now = time_to_report()
  var notices = List<ShortNotice>()
  if update is :maintenance(schedule) {
    for site, windows in schedule.by_site {
      previous = @steering.inputs.maintenance.windows(site)
      notices.append(maintenance.short_notices(windows, previous, now, @steering.inputs.zone.ttl))
    }
  }

  // allow(slow-guard): It compares two sizes for each group, and only when a file has changed.
  @steering.update(update)
  notices
}

fn Server.mark_stale(edit self, file: LiveFile, now: Moment) { @steering.mark_stale(file, now) }

data Datagram { sender: net.Peer, bytes: List<u8> }

fn next_datagram(socket: net.Socket) -> tasks.Next<Datagram> {
  var bytes = List<u8>()
  match Udp.receive(socket, edit bytes, max_query_size) {
    :ok(_, sender) => :ok(Datagram { sender, bytes })
    :refused | :timed_out => :not_yet
    :closed | :canceled | :malformed => :done
  }
}

fn handle_datagram(socket: net.Socket, datagram: Datagram) {
  // A reply is for this datagram and its sender, and is chosen by the time that the clock just
  // gave.
  claim before Live.respond(caller, asked) {
    query.read(datagram.bytes) == asked and datagram.sender.endpoint()?.address == caller.address
  }

  claim before Live.respond(_, _) {
    last Clock.now() returned now and last Live.set_time(told) returned _ and told == now
  }

  // That reply is what's sent, and every query gets one.
  claim before Udp.reply(_, to, bytes) {
    to == datagram.sender and last Live.respond(_, _) returned chosen and bytes == chosen.encode()
  }

  claim Udp.reply.calls.size == if query.read(datagram.bytes) is none { 0 } else { 1 }

  request = query.read(datagram.bytes) else return
  sender = datagram.sender.endpoint() else panic("a UDP sender has an address")
  may_explain = Live.wants_explanation(request) and Live.spend_explanation(Clock.monotonic())
  Live.set_time(Clock.now())
  reply = Live.respond(Caller { address: sender.address, may_explain }, request)

  // If the reply can't be sent, the resolver asks again.
  _ = tasks.limit_waits(send_timeout, () => Udp.reply(socket, datagram.sender, reply.encode()))
}

type SocketFailed {}

// Returns when it's canceled.
fn serve(address: net.Address) {
  socket = net.listen_udp(address.host, address.port)
  Console.line("listening on {address}")
  tasks.workers<Datagram>(
    limits: tasks.request_limits,
    () => next_datagram(socket),
    datagram => handle_datagram(socket, datagram),
  )
  if not tasks.is_canceled() { fail SocketFailed {} }
}

fn read_health(file: Path) -> Health {
  report = health.decode(io.read(file, max_live_file_size)) catch e {
    fail settings.invalid("health.json", "{e}")
  }

  health.new(report)
}

fn read_maintenance(file: Path, places: Topology) -> Maintenance {
  maintenance.new(settings.json_file<maintenance.File>(file, max_live_file_size), places)
}

fn read_capacity(file: Path, places: Topology) -> Capacity {
  figures = settings.json_file<capacity.File>(file, max_live_file_size) catch e {
    fail wrong_figure(file, places) else e
  }

  capacity.new(figures, places)
}

// A figure such as NaN isn't JSON, and a syntax error doesn't say whose it is. So a file that's
// been refused is read again loosely, only to find a better message.
fn wrong_figure(file: Path, places: Topology) -> settings.Invalid? {
  figures = json.decode_strict<capacity.File>(
    loose_json.to_strict(io.read(file, max_live_file_size))
  ) catch _ {
    return none
  }

  _ = capacity.new(figures, places) catch e { return e }
  none
}

fn read_inputs(folder: Path) -> Inputs {
  served = zone.new(settings.json_file<zone.File>("{folder}/zone.json"))
  places = topology.new(settings.json_file<topology.File>("{folder}/topology.json"), served)
  Inputs {
    zone: served,
    topology: places,
    health: read_health("{folder}/health.json"),
    maintenance: read_maintenance("{folder}/maintenance.json", places),
    capacity: read_capacity("{folder}/capacity.json", places),
  }
}

// Reads the file at every check, and doesn't wait for it to stop changing, which it may never do.
// That's safe because JSON that's cut short isn't valid. If the file can't be read, that's logged,
// and its last good contents stay in force, marked as stale.
fn follow(folder: Path, file: LiveFile, places: Topology) {
  path: Path = "{folder}/{file.name}.json"
  var in_force: Update? = none, problem: Text? = none, hangups = 0
  while wait_for_check(edit hangups) {
    update = read_again(path, file, places) catch e {
      if tasks.is_canceled() { return }
      Live.mark_stale(file, time_to_report())
      if problem != "{e}" { Log.line("keeping the last good contents: {e}") }
      problem = "{e}"
      continue
    }

    if update == in_force and problem is none { continue }
    notices = Live.update(update)
    Log.line("{path} is in force")
    for notice in notices { log_short_notice(notice) }
    (in_force, problem) = (update, none)
  }
}

// The clock has microseconds, which would be written as three more digits than other times have.
fn time_to_report() -> Moment { Moment.from_ms(Clock.now().ms()) }

fn log_short_notice(notice: ShortNotice) {
  ShortNotice { site, service, start, clear } = notice

  // The two names are logged apart, since the log quotes any one value of over 63 bytes.
  subject: LogLine = if service is some(name) {
    "short notice: {site}/{name}"
  } else {
    "short notice: {site}"
  }

  Log.line("{subject} starts maintenance at {start}, but answers may live until {clear}")
}

fn read_again(path: Path, file: LiveFile, places: Topology) -> Update {
  // Reading a pipe could wait forever, and then no later file of that name would be noticed.
  if io.stat(path)?.kind == :pipe { fail settings.invalid("--inputs", "{path} is a pipe") }
  match file {
    :health => :health(read_health(path))
    :capacity => :capacity(read_capacity(path, places))
    :maintenance => :maintenance(read_maintenance(path, places))
  }
}

// SIGHUP brings a check forward. Returns false if it was canceled.
fn wait_for_check(edit hangups: Int) -> Bool {
  if tasks.limit_waits(check_interval, () => Reload.wait(hangups)) is :again(total) {
    hangups = total
  }

  not tasks.is_canceled()
}

// Each file is followed by itself, so that a mistake in another can't hold up news of a failure.
fn follow_inputs(folder: Path, places: Topology) {
  _ = tasks.map(LiveFile.all, file => follow(folder, file, places))
}

// The exit code is 2 for a bad option or input file, and 1 for any other failure.
fn main() -> u8 {
  options = cli.read<Options>("steer") catch e { return cli.report(e) }
  folder = options.inputs.path()
  inputs = read_inputs(folder)
  server = Server {
    steering: steering.new(inputs, Clock.now()),
    explanations: Bucket.full(explanation_quota, Clock.monotonic()),
  }

  _serving = serving.begin()
  with Live = take server {
    // The files get a core of their own, since decoding a large one would hold up the queries.
    tasks.cancel_when(
      () => cores.each(2, core => {
        if core == 0 { serve(options.listen) } else { follow_inputs(folder, inputs.topology) }
      }),
      () => { _ = Signal.wait_for_term() },
    ) catch SocketFailed(_) {
      return io.report(1, "steer: the socket failed")
    }
  }

  0
}
