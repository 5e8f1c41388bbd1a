// When each site, or a service at a site, is planned to be down, from maintenance.json.
import json { Json }
import settings
import ./topology { ServiceName, Topology }
import ./zone { Ttl }

// A resolver counts an answer's lifetime from when it arrives, and clocks differ a little. So every
// answer runs out this long before maintenance starts, and from then on the site isn't given.
const margin = 5s

// How long before a window starts its site closes. An answer needs more than no time, and exactly
// the minimum lifetime is enough, so the site closes at the clock's next tick after that.
fn closing_lead(min_ttl: Ttl) -> Duration {
  if min_ttl == 0 { margin } else { margin + 1s * min_ttl - 1us }
}

// The margin that README.md promises. Claims use this one, so that they'd notice a change to the
// code's.
pub const promised_micros = 5_000_000

pub data Window is Json { site: Text, service: ServiceName? = none, start: Moment, end: Moment }
  where start < end, "must end after it starts"

// A window for the whole site covers every host. `service` is none for the hosts in no service.
pub fn Window.covers(self, service: ServiceName?) -> Bool {
  @service is none or @service == service
}

pub type File = List<Window>

// A site's windows are in no order, and may overlap.
pub data Maintenance { by_site: Map<Text, List<Window>> = Map() }

pub fn new(file: File, topology: Topology) -> Maintenance fails settings.Invalid {
  // Only a window for an unknown site, or for a service that doesn't run there, gets it refused.
  claim succeeds == every window in file {
    topology.sites.any(site => site.name == window.site)
      and (window.service is none
        or topology.groups.any(
          group => group.service == window.service and group.sites.has(window.site)
        ))
  }

  // Each site has all of the file's windows that name it, and no others.
  claim if succeeds {
    every site in topology.sites {
      result.by_site.get(site.name) == file.filter(window => window.site == site.name)
    }
  }

  var by_site = Map.of(topology.sites, site => (Text(site.name), List<Window>()))
  for at, window in file {
    // Each site has its windows from the part that's been read.
    invariant every site in topology.sites {
      by_site.get(site.name) == file[..at].filter(each => each.site == site.name)
    }

    edit windows = by_site.get(window.site) else fail invalid("there's no site named {window.site}")
    if window.service is some(service) and not topology.runs(service, window.site) {
      fail invalid("there's no service named {service} at the site {window.site}")
    }

    windows.push(window)
  }

  Maintenance { by_site }
}

pub fn Maintenance.windows(self, site: Str) -> [Window] { @by_site.get(site) else [] }

// Whether no window becomes due or ends between these moments, which may be in either order.
pub fn Maintenance.is_steady(self, from: Moment, to: Moment, min_ttl: Ttl) -> Bool {
  (early, late) = (min(from, to).micros(), max(from, to).micros())
  lead = closing_lead(min_ttl).micros()
  @by_site.all((_, windows) => windows.all(window => {
    due = window.start.micros() - lead
    not (early < due <= late or early < window.end.micros() <= late)
  }))
}

// How long an answer for its site may still live.
fn Window.time_left(self, now: Moment) -> Duration { @start - now - margin }

pub fn is_due(windows: [Window], service: ServiceName?, now: Moment, min_ttl: Ttl) -> Bool {
  claim if min_ttl == 0 {
    result == any window in windows {
      window.covers(service)
        and window.start.micros() - promised_micros <= now.micros() < window.end.micros()
    }
  }

  claim if min_ttl > 0 { result != is_clear(windows, service, now, min_ttl) }

  lead = closing_lead(min_ttl)
  windows.any(window => now < window.end and window.start - now <= lead and window.covers(service))
}

// Returns the first moment from `now` on at which these windows let the service use their site.
pub fn next_free(windows: [Window], service: ServiceName?, now: Moment, min_ttl: Ttl) -> Moment {
  claim now <= result and not is_due(windows, service, result, min_ttl)
  claim every moment: Moment {
    if now <= moment < result { is_due(windows, service, moment, min_ttl) }
  }

  var free = now
  in_order = windows.sorted_by(window => window.start)
  for at, window in in_order {
    // The windows that have been passed are all over by then.
    invariant every done in in_order[..at] { done.end <= free or not done.covers(service) }

    if window.start - free > closing_lead(min_ttl) { break }
    if window.covers(service) { free = max(free, window.end) }
  }

  free
}

// Returns the lifetime of an answer that's given now, for a site with these windows.
pub fn lifetime(windows: [Window], service: ServiceName?, now: Moment, usual: Ttl) -> Ttl {
  require not is_due(windows, service, now, min_ttl: 0)

  claim result <= usual
  claim is_clear(windows, service, now, result)

  // It's no shorter than it has to be.
  claim result == usual or not is_clear(windows, service, now, result + 1)

  var seconds = usual
  for window in windows {
    if now < window.end and window.covers(service) {
      seconds = min(seconds, window.time_left(now).seconds())
    }
  }

  seconds
}

// No window that covers the service touches the time from `now` until `seconds` and the margin have
// passed.
pub spec fn is_clear(windows: [Window], service: ServiceName?, now: Moment, seconds: Int) -> Bool {
  every window in windows {
    not window.covers(service)
      or window.end <= now
      or now.micros() + seconds * 1_000_000 + promised_micros <= window.start.micros()
  }
}

// A new window that starts before `clear`, until when answers that were already given may live.
pub data ShortNotice { site: Text, service: ServiceName? = none, start: Moment, clear: Moment }

// Returns the warnings for this schedule, which takes the place of `previous` at `now`.
pub fn Maintenance.notices_against(
  self,
  previous: Maintenance,
  now: Moment,
  usual: Ttl,
) -> List<ShortNotice> {
  var notices = List<ShortNotice>()
  for site, windows in @by_site {
    notices.append(short_notices(windows, previous.windows(site), now, usual))
  }

  notices
}

// Returns the warnings for these windows of one site, which take the place of `previous` at `now`.
fn short_notices(
  windows: [Window],
  previous: [Window],
  now: Moment,
  usual: Ttl,
) -> List<ShortNotice> {
  claim never panics

  // There's one for each new window that an answer of the usual lifetime would touch. It's new
  // unless a previous one with its start, for the whole site or the same service, hasn't ended.
  claim result.map(notice => (notice.site, notice.service, notice.start))
    == windows
      .filter(
        window => not previous.any(
          old_one => old_one.start == window.start
            and now < old_one.end
            and old_one.covers(window.service)
        ) and not is_clear([window], window.service, now, usual)
      )
      .map(window => (window.site, window.service, window.start))
  claim every notice in result { notice.clear == now + (1s * usual + 1us * promised_micros) }

  // Without a warning, no answer that the previous windows allowed can last into one of these.
  claim every window in windows {
    every given: Moment {
      every ttl in 0..=usual {
        if given <= now < window.end
            and is_clear(previous, window.service, given, ttl)
            and not is_clear([window], window.service, given, ttl) {
          result.any(notice => notice.service == window.service and notice.start == window.start)
        }
      }
    }
  }

  clear = now + 1s * usual + margin
  unfinished = previous.filter(window => now < window.end)
  known = Set.of(unfinished.map(window => (window.start, window.service)))
  prove every start: Moment {
    every service: ServiceName? {
      known.has((start, service)) == any old_one in previous {
        old_one.start == start and old_one.service == service and now < old_one.end
      }
    }
  }

  windows
    .filter(
      window => now < window.end
        and window.start < clear
        and not known.has((window.start, none))
        and not known.has((window.start, window.service))
    )
    .map(window => ShortNotice {
      site: window.site,
      service: window.service,
      start: window.start,
      clear,
    })
}

fn invalid(reason: LogLine) -> settings.Invalid { settings.invalid("maintenance.json", reason) }
