// The zone that the office goes by. It's read for each request, since it may be put right while the
// server is running.
import system
import zone { Zone }

pub shared port LocalZone = LastZone { update }

// `source` is what `time_zone` was parsed from.
pub type LastZone { source: List<u8>, time_zone: Zone, is_lost: Bool = false }

pub fn LastZone.at_start() -> LastZone {
  source = system.time_zone()
  LastZone { time_zone: zone.local(source), source }
}

// Returns the machine's zone, or the one in TZ. If that can't be read, it's the last one that was.
pub fn current() -> Zone { LocalZone.update(system.time_zone()) }

pub fn LastZone.update(edit self, source: [u8]) -> Zone {
  if source == @source {
    @is_lost = false
  } else if parse_file(source) is some(time_zone) {
    self = LastZone { source, time_zone }
  } else if not @is_lost {
    @is_lost = true
    Log.line("the machine's zone can't be read, so the last one that was read is still in use")
  }

  @time_zone
}

// TZ can't change, so a new zone has to come from a file. For one that's missing, the library gives
// a rule for UTC, which could begin a new day.
fn parse_file(source: [u8]) -> Zone? {
  if source.starts_with("TZif") { zone.parse_tzif(source) } else { none }
}
