// Which files are missing or broken, so that their last good contents are standing in for them.
import ./inputs { LiveFile }

// `since` has the time when each was first found unusable.
pub type StaleFiles { pub readonly since: Map<LiveFile, Moment> }

pub fn StaleFiles.new() -> StaleFiles { StaleFiles { since: Map() } }

pub fn StaleFiles.add(edit self, file: LiveFile, now: Moment) {
  claim never panics

  if not @since.has(file) { @since[file] = now }
}

pub fn StaleFiles.remove(edit self, file: LiveFile) {
  claim never panics

  _ = @since.swap_remove(file)
}
