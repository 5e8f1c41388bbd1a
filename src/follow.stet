// Keeps the running server up to date with the files that may change, and logs what it finds.
import io
import settings
import tasks
import ./input_files
import ./inputs { LiveFile, Update }
import ./live { Live }
import ./maintenance { ShortNotice }
import ./topology { Topology }

// How often the files that may change are read.
const check_interval = 250ms

// Each file is followed by itself, so that a mistake in another can't hold up news of a failure.
pub fn live_files(folder: Path, places: Topology) {
  _ = tasks.map(LiveFile.all, file => follow_file(folder, file, places))
}

// Reads the file at every check, and doesn't wait for it to stop changing, which it may never do.
// That's safe because JSON that's cut short isn't valid. If the file can't be read, that's logged,
// and its last good contents stay in force, marked as stale.
fn follow_file(folder: Path, file: LiveFile, places: Topology) {
  // Unlike `path_in`, this has the name as data, so the log explains a link that leads out of the
  // folder once an hour.
  path: Path = "{folder}/{file.file_name()}"
  var in_force: Update? = none, problem: Text? = none, hangups = 0
  while wait_for_check(edit hangups) {
    update = read_again(path, file, places) catch e {
      if tasks.is_canceled() { return }
      Live.mark_stale(file, live.time_to_report())
      if problem != "{e}" { Log.line("keeping the last good contents: {e}") }
      problem = "{e}"
      continue
    }

    if update == in_force and problem is none { continue }
    notices = Live.update(update)
    Log.line("{path} is in force")
    for notice in notices { log_short_notice(notice) }
    (in_force, problem) = (update, none)
  }
}

// SIGHUP brings a check forward. Returns false if it was canceled.
fn wait_for_check(edit hangups: Int) -> Bool {
  if tasks.limit_waits(check_interval, () => Reload.wait(hangups)) is :again(total) {
    hangups = total
  }

  not tasks.is_canceled()
}

fn read_again(path: Path, file: LiveFile, places: Topology) -> Update {
  // Reading a pipe could wait forever, and then no later file of that name would be noticed.
  if io.stat(path)?.kind == :pipe { fail settings.invalid("--inputs", "{path} is a pipe") }
  input_files.read_live(path, file, places)
}

fn log_short_notice(notice: ShortNotice) {
  ShortNotice { site, service, start, clear } = notice

  // The two names are logged apart, since the log quotes any one value of over 63 bytes.
  subject: LogLine = if service is some(name) {
    "short notice: {site}/{name}"
  } else {
    "short notice: {site}"
  }

  Log.line("{subject} starts maintenance at {start}, but answers may live until {clear}")
}
