// The changes that rules.tests and services.tests draw, for the sites and regions of samples.tests.

pub const site_names: List<Text> = ["east", "central", "west"]

pub type Site = Int where 0 <= it < 3
pub type Small = u32 where it <= 4
pub type Seconds = Int where -90 <= it <= 90
pub type Length = Int where 1 <= it <= 90
pub type Minimum = Int where 0 <= it <= 60

pub type Step =
  | report(is_up: [Bool; 3])
  | schedule(site: Site, starts_in: Seconds, length: Length)
  | cancel_windows
  | forecast(capacity: [Small; 3], demand: [Small; 3])
  | move_clock(seconds: Seconds, ms: u8)
