// Draws changes to the machine's zone and clock, and compares the server with a TestOffice after
// each.
import sim
import tzdata
import server/scenarios { close, move_clock, remove_file, write_file }
import ../helpers { TestOffice }
import ../parties { Number }
import ./machine { rubbish, set_zone, zone_file }
import ./server { connect_reception, expect_replies }

// Their dates differ for much of the day, and some change their clocks in March or April.
const zone_names = [
  "UTC", "Australia/Sydney", "America/Los_Angeles", "Europe/Berlin", "Asia/Kolkata",
]

// Changes the machine's zone or clock, or neither. `office` is given the zone if it can be read.
fn disturb_machine(edit office: TestOffice) {
  name = sim.one_of(zone_names)
  match Sim.below(12) {
    0..=2 => {
      set_zone(name)
      office.time_zone = tzdata.load(name) else panic("not a zone")
    }
    3 => remove_file(zone_file)
    4 => write_file(zone_file, sim.one_of(rubbish))
    5 => {
      whole = tzdata.tzif(name) else panic("not a zone")
      write_file(zone_file, whole[..Sim.below(whole.size)])  // It's still being copied.
    }
    6 => move_clock(sim.one_of([-1h, 20m, 1h, 5h, 24h * 30]))
    7..=8 => move_clock(1s * (Sim.below(120) - 70))
    else => {}
  }
}

// Returns a request that depends on the date or the time, and whether it's a clerk's.
fn some_timed_request(office: TestOffice) -> (Text, Bool) {
  today = office.time_zone.format("%F", Clock.now())
  soon = office.time_zone.format("%H:%M", Clock.now() + sim.one_of([-15m, 0m, 5m, 1h]))
  number = 1 + Sim.below(office.state.last_number + 1)
  held = office.state.party_at(1)?.0 else Number(number)
  if Sim.below(3) == 0 {
    return (sim.one_of(["SIGNIN 1 lost", "CALL", "DEFER {held} photo"]), true)
  }

  line = sim.one_of([
    "WALKIN lost",
    "APPOINTMENT {soon} lost",
    "BOOK B{number} {today} {soon} lost",
    "ARRIVE B{number}",
    "RETURN {number}",
    "NEWDAY {today}",
    "QUEUE",
    "BOOKINGS",
    "WHY {number}",
    "WAIT {number}",
  ])
  (line, false)
}

// Disturbs the machine, and then sends one request to both the server and `office`.
pub fn take_disturbed_step(edit office: TestOffice) {
  if Sim.below(8) == 0 {
    close("desk")
    connect_reception("desk")
  }

  disturb_machine(edit office)
  (line, is_clerks) = some_timed_request(office)
  office.now = Clock.now()
  expected = if is_clerks { office.clerk("ann", line) } else { office.reception(line) }
  expect_replies([(if is_clerks { "ann" } else { "desk" }, line, expected)])
}
