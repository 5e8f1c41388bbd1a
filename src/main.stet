// steer --listen HOST:PORT --inputs FOLDER
//
// A DNS server that chooses a hosting site for each visitor's network.

import cli
import cores
import io
import net
import serving
import settings
import tasks
import ./capacity { Capacity }
import ./health { Health }
import ./inputs { Inputs, LiveFile, Update }
import ./live { Live }
import ./maintenance { Maintenance, ShortNotice }
import ./topology { Topology }
import ./udp
import ./zone

// A larger health report, capacity file or schedule is broken, and isn't read.
const max_live_file_size = 16 << 20

// How often the files that may change are read.
const check_interval = 250ms

// So the claims on `handle_datagram` cover all that the server sends.
claim never uses Udp.reply except [udp.handle_datagram]

data Options is cli.Cli {
  listen: net.Address,  // where to receive queries, over UDP
  inputs: cli.File,     // the folder of JSON files that README.md describes
}

fn read_health(file: Path) -> Health {
  report = health.decode(io.read(file, max_live_file_size)) catch e {
    fail settings.invalid("health.json", "{e}")
  }

  health.new(report)
}

fn read_maintenance(file: Path, places: Topology) -> Maintenance {
  maintenance.new(settings.json_file<maintenance.File>(file, max_live_file_size), places)
}

fn read_capacity(file: Path, places: Topology) -> Capacity {
  figures = settings.json_file<capacity.File>(file, max_live_file_size) catch e {
    // It's read again only to find a better message.
    bytes = io.read(file, max_live_file_size) catch _ { fail e }
    fail capacity.wrong_figure(bytes, places) else e
  }

  capacity.new(figures, places)
}

fn read_inputs(folder: Path) -> Inputs {
  served = zone.new(settings.json_file<zone.File>("{folder}/zone.json"))
  places = topology.new(settings.json_file<topology.File>("{folder}/topology.json"), served)
  Inputs {
    zone: served,
    topology: places,
    health: read_health("{folder}/health.json"),
    maintenance: read_maintenance("{folder}/maintenance.json", places),
    capacity: read_capacity("{folder}/capacity.json", places),
  }
}

// Reads the file at every check, and doesn't wait for it to stop changing, which it may never do.
// That's safe because JSON that's cut short isn't valid. If the file can't be read, that's logged,
// and its last good contents stay in force, marked as stale.
fn follow(folder: Path, file: LiveFile, places: Topology) {
  path: Path = "{folder}/{file.name}.json"
  var in_force: Update? = none, problem: Text? = none, hangups = 0
  while wait_for_check(edit hangups) {
    update = read_again(path, file, places) catch e {
      if tasks.is_canceled() { return }
      Live.mark_stale(file, live.time_to_report())
      if problem != "{e}" { Log.line("keeping the last good contents: {e}") }
      problem = "{e}"
      continue
    }

    if update == in_force and problem is none { continue }
    notices = Live.update(update)
    Log.line("{path} is in force")
    for notice in notices { log_short_notice(notice) }
    (in_force, problem) = (update, none)
  }
}

fn log_short_notice(notice: ShortNotice) {
  ShortNotice { site, service, start, clear } = notice

  // The two names are logged apart, since the log quotes any one value of over 63 bytes.
  subject: LogLine = if service is some(name) {
    "short notice: {site}/{name}"
  } else {
    "short notice: {site}"
  }

  Log.line("{subject} starts maintenance at {start}, but answers may live until {clear}")
}

fn read_again(path: Path, file: LiveFile, places: Topology) -> Update {
  // Reading a pipe could wait forever, and then no later file of that name would be noticed.
  if io.stat(path)?.kind == :pipe { fail settings.invalid("--inputs", "{path} is a pipe") }
  match file {
    :health => :health(read_health(path))
    :capacity => :capacity(read_capacity(path, places))
    :maintenance => :maintenance(read_maintenance(path, places))
  }
}

// SIGHUP brings a check forward. Returns false if it was canceled.
fn wait_for_check(edit hangups: Int) -> Bool {
  if tasks.limit_waits(check_interval, () => Reload.wait(hangups)) is :again(total) {
    hangups = total
  }

  not tasks.is_canceled()
}

// Each file is followed by itself, so that a mistake in another can't hold up news of a failure.
fn follow_inputs(folder: Path, places: Topology) {
  _ = tasks.map(LiveFile.all, file => follow(folder, file, places))
}

// The exit code is 2 for a bad option or input file, and 1 for any other failure.
fn main() -> u8 {
  options = cli.read<Options>("steer") catch e { return cli.report(e) }
  folder = options.inputs.path()
  inputs = read_inputs(folder)
  server = live.new(inputs)
  _serving = serving.begin()
  with Live = take server {
    // The files get a core of their own, since decoding a large one would hold up the queries.
    tasks.cancel_when(
      () => cores.each(2, core => {
        if core == 0 { udp.serve(options.listen) } else { follow_inputs(folder, inputs.topology) }
      }),
      () => { _ = Signal.wait_for_term() },
    ) catch udp.SocketFailed(_) {
      return io.report(1, "steer: the socket failed")
    }
  }

  0
}
