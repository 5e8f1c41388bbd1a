// Reads and decodes the files of the input folder.
import io
import settings
import ./capacity { Capacity }
import ./health { Health }
import ./inputs { Inputs, LiveFile, Update }
import ./maintenance { Maintenance }
import ./topology { Topology }
import ./zone

// A larger health report, capacity file or schedule is broken, and isn't read.
const max_live_file_size = 16 << 20

// Fails at the first bad file.
pub fn read_all(folder: Path) -> Inputs {
  served = zone.new(settings.json_file<zone.File>("{folder}/zone.json"))
  places = topology.new(settings.json_file<topology.File>("{folder}/topology.json"), served)
  var inputs = Inputs.without_live_files(served, places)
  for file in [LiveFile.health, :maintenance, :capacity] {
    // allow(slow-guard): It compares two sizes for each group, once.
    inputs.apply(read_live(file.path_in(folder), file, inputs.topology))
  }

  inputs
}

pub fn read_live(path: Path, file: LiveFile, places: Topology) -> Update {
  match file {
    :health => :health(read_health(path))
    :capacity => :capacity(read_capacity(path, places))
    :maintenance => :maintenance(read_maintenance(path, places))
  }
}

fn read_health(path: Path) -> Health {
  report = health.decode(io.read(path, max_live_file_size)) catch e {
    fail settings.invalid("health.json", "{e}")
  }

  health.new(report)
}

fn read_capacity(path: Path, places: Topology) -> Capacity {
  figures = settings.json_file<capacity.File>(path, max_live_file_size) catch e {
    // It's read again only to find a better message.
    bytes = io.read(path, max_live_file_size) catch _ { fail e }
    fail capacity.wrong_figure(bytes, places) else e
  }

  capacity.new(figures, places)
}

fn read_maintenance(path: Path, places: Topology) -> Maintenance {
  maintenance.new(settings.json_file<maintenance.File>(path, max_live_file_size), places)
}
