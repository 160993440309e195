// The machine's zone, which can change or go missing while the server runs.
import server/scenarios { checkpoint, move_clock, remove_file, send_sigterm, start, write_file }
import ../helpers { TestOffice }
import ./disturbances { take_disturbed_step }
import ./machine { rubbish, set_clock, set_date, set_zone, zone_file }
import ./server {
  connect_clerk, connect_reception, expect_accepted, expect_replies, send, with_server,
}

with scenarios

// ## A zone that changes

test "putting the machine's zone right ends ERR date, without a restart" {
  with_server(() => {
    set_clock("2027-03-01T22:00")  // It's 09:00 on the 2nd in Sydney.
    set_zone("Australia/Sydney")
    start([])
    connect_reception("before")
    expect send("before", "WALKIN lost") == "OK 1"

    set_zone("UTC")
    start([])
    connect_reception("desk")
    expect send("desk", "WALKIN lost") == "ERR date"

    set_zone("Australia/Sydney")
    expect_replies([
      ("desk", "NEWDAY 2027-03-01", "ERR not_behind"),
      ("desk", "WALKIN lost", "OK 2"),
      ("desk", "QUEUE", "OK 2\n1 waiting walk_in lost\n2 waiting walk_in lost"),
    ])
  })
}

test "appointments and deadlines go by the machine's new zone, unless TZ chooses one" {
  (settings, called, deadline): (List<Text>, Int, Str) = each(
    ([], 2, "10:31"),
    (["TZ=:/etc/localtime"], 2, "10:31"),
    (["TZ=/etc/localtime"], 2, "10:31"),
    (["TZ=UTC"], 1, "09:31"),
    (["TZ=:"], 1, "09:31"),
    (["TZ=TEST1"], 1, "08:31"),
  )
  with_server(() => {
    set_clock("2027-03-02T09:01")
    set_zone("UTC")
    start(settings)
    set_zone("Europe/Berlin")
    connect_reception("desk")
    connect_clerk("ann", "ann")
    expect_replies([
      ("desk", "WALKIN lost", "OK 1"),
      ("desk", "APPOINTMENT 10:00 lost", "OK 2"),
      ("ann", "SIGNIN 1 lost", "OK free"),
      ("ann", "CALL", "OK {called} lost"),
      ("ann", "DEFER {called} photo", "OK {deadline}"),
    ])
  })
}

test "an appointment keeps its instant when the zone is put right, until it's checked in again" {
  check_in = each("APPOINTMENT 11:00 lost", "ARRIVE A")
  with_server(() => {
    set_clock("2027-03-02T09:00")
    set_zone("Europe/Berlin")
    start([])
    connect_reception("desk")
    expect_replies([("desk", "BOOK A 2027-03-02 11:00 lost", "OK"), ("desk", check_in, "OK 1")])

    set_zone("UTC")
    expect send("desk", "WHY 1").contains("their 10:00 appointment")
    expect_replies([("desk", "LEAVE 1", "OK"), ("desk", check_in, "OK 2")])
    expect send("desk", "WHY 2").contains("their 11:00 appointment")
  })
}

test "a party can be deferred even if a change of zone has put its appointment after midnight" {
  with_server(() => {
    connect_reception("desk")
    expect send("desk", "APPOINTMENT 23:00 renewal") == "OK 1"
    start(["TZ=TEST-3"])
    connect_clerk("ann", "ann")
    expect_accepted("ann", ["SIGNIN 1 renewal", "CALL"])
    expect send("ann", "DEFER 1 photo") == "OK 23:59"
  })
}

test "a booking is for the office's date and time, and is listed as booked if the clocks skip it" {
  with_server(() => {
    set_date("2027-10-02")
    move_clock(6h)  // It's now 01:00 on the 3rd in Sydney, whose clocks go from 02:00 to 03:00.
    start(["TZ=AEST-10AEDT,M10.1.0,M4.1.0/3"])
    connect_reception("desk")
    connect_clerk("ann", "ann")
    expect send("ann", "SIGNIN 1 urgent+collection") == "OK free"
    expect_replies([
      ("desk", "BOOK A 2027-10-02 23:00 collection", "ERR past"),
      ("desk", "BOOK A 2027-10-03 02:50 collection", "OK"),
      ("desk", "BOOK B 2027-10-03 03:00 collection", "OK"),
      ("desk", "BOOKINGS", "OK 2\nA 02:50 expected collection\nB 03:00 expected collection"),
      ("desk", "WALKIN urgent urgent urgent urgent", "OK 1"),
      ("desk", "WALKIN urgent", "OK 2"),
      ("desk", "WAIT 2", "OK 83"),  // B comes within the 80 minutes, but A is read as 03:50.
    ])
  })
}

// A TestOffice remembers nothing but what's saved, so it's like a server that has just started.
test "however the zone and clock change, a running server replies as one that has just started" {
  set_time_limit(120s)
  with_server(() => simulate(only: [], () => {
    var office = TestOffice {}
    connect_reception("desk")
    connect_clerk("ann", "ann")
    for _ in 0..40 { take_disturbed_step(edit office) }
  }))
}

// ## A zone that can't be read

fn times_logged(since: scenarios.Checkpoint, text: Str) -> Int {
  since.log_lines().count(line => line.contains(text))
}

test "a zone that can't be read leaves the last one in use, and is logged once each time it goes" {
  contents = each([none] + rubbish.map(text => some(text)))
  with_server(() => {
    set_clock("2027-03-03T01:00")  // It's 17:00 on the 2nd in Los Angeles.
    set_zone("America/Los_Angeles")
    start([])
    connect_reception("desk")
    expect send("desk", "WALKIN lost") == "OK 1"

    for number in 2..=3 {
      since = checkpoint()
      if contents is some(text) { write_file(zone_file, text) } else { remove_file(zone_file) }
      expect send("desk", "WALKIN lost") == "OK {number}"
      connect_reception("desk-{number}")
      expect send("desk-{number}", "WHY {number}").contains("Walked in at 17:00.")

      set_zone("America/Los_Angeles")
      expect send("desk", "WHY 1").contains("Walked in at 17:00.")
      expect times_logged(since, "zone can't be read") == 1
    }
  })
}

test "a machine that has never had a zone stays in UTC, and nothing is logged" {
  with_server(() => {
    since = checkpoint()
    connect_reception("desk")
    expect send("desk", "WALKIN lost") == "OK 1"
    expect send("desk", "WHY 1").contains("Walked in at 09:00.")
    expect not since.was_logged("zone")
  })
}

test "a server doesn't start with a damaged zone, and with none takes UTC, even on a later date" {
  with_server(() => {
    set_clock("2027-03-03T01:00")  // It's 17:00 on the 2nd in Los Angeles.
    set_zone("America/Los_Angeles")
    start([])
    connect_reception("desk")
    expect send("desk", "WALKIN lost") == "OK 1"

    send_sigterm()
    write_file(zone_file, "rubbish")
    since = checkpoint()
    start([])
    expect since.exit_codes() == [1]

    remove_file(zone_file)
    start([])
    connect_reception("after")
    expect_replies([("after", "QUEUE", "OK 0"), ("after", "WALKIN first", "OK 1")])
    expect since.was_logged("the queue's date was 2027-03-02, and the machine's was 2027-03-03")
    expect since.was_logged("removed party 1, lost, a walk-in from 01:00")
  })
}
