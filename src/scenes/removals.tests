// What the log says of those who are removed when the office is emptied.
import tasks
import server/scenarios { checkpoint, move_clock, set_disk_fault, start }
import ../helpers { TestOffice }
import ../state { State }
import ./disturbances { take_disturbed_step }
import ./machine { set_clock, set_date, set_zone }
import ./server {
  begin_busy_morning, begin_with_a_book, connect_clerk, connect_reception, expect_accepted,
  expect_replies, hangs_up, send, whereabouts, with_server,
}

with scenarios

// Returns the lines that say that the office was emptied, or who was in it.
fn removals_logged(since: scenarios.Checkpoint) -> List<Text> {
  since.log_lines().filter(line => line.contains("emptied") or line.contains("party"))
}

// Returns what the log has to say, once a request has left `office` as it is. Everyone needs
// `lost`.
fn removals_due(before: State, office: TestOffice) -> List<Text> {
  if office.state.day == before.day or before.entries().is_empty() { return [] }
  today = office.time_zone.format("%F", office.now)
  heading = "emptied the office: the queue's date was {before.day}, and the machine's was {today}"
  [heading] + before.entries().map(((number, party)) => {
    (words, moment) = match party.priority {
      :appointment(booked) => ("with an appointment at", booked)
      :walk_in(_, joined) => ("a walk-in from", joined)
    }

    "removed party {number}, lost, {words} {office.time_zone.format("%H:%M", moment)}"
  })
}

const busy_morning_removals: List<Text> = [
  "removed party 1, lost, a walk-in from 09:00",
  "removed party 2, lost, a walk-in from 09:00",
  "removed party 3, lost, a walk-in from 09:00",
]

// ## What empties the office

test "a date that jumps ahead logs who was removed, once a command has emptied the office" {
  with_server(() => {
    set_date("2027-01-07")
    connect_reception("desk")
    connect_clerk("ann", "ann")
    since = checkpoint()
    expect send("desk", "WALKIN lost") == "OK 1"
    expect send("desk", "APPOINTMENT 09:30 renewal child") == "OK 2"

    set_date("2027-01-08")
    expect_replies([("desk", "QUEUE", "OK 0"), ("ann", "CALL", "ERR closed")])
    expect removals_logged(since) == []
    expect send("ann", "SIGNIN 1 lost") == "OK free"
    expect removals_logged(since) == [
      "emptied the office: the queue's date was 2027-01-07, and the machine's was 2027-01-08",
      "removed party 1, lost, a walk-in from 09:00",
      `removed party 2, "renewal child", with an appointment at 09:30`,
    ]

    // This closes Ann's counter, but removes nobody. A restart doesn't repeat the lines.
    later = checkpoint()
    set_date("2027-01-07")
    expect send("desk", "NEWDAY 2027-01-07") == "OK"
    start([])
    connect_reception("after")
    expect whereabouts("after") == ""
    expect removals_logged(later) == []
  })
}

test "NEWDAY logs who was removed" {
  with_server(() => {
    set_date("2027-01-08")
    connect_reception("desk")
    expect send("desk", "WALKIN urgent") == "OK 1"

    set_date("2027-01-07")
    since = checkpoint()
    expect send("desk", "NEWDAY 2027-01-07") == "OK"
    expect removals_logged(since) == [
      "emptied the office: the queue's date was 2027-01-08, and the machine's was 2027-01-07",
      "removed party 1, urgent, a walk-in from 09:00",
    ]
  })
}

test "putting the zone right empties the office if that makes the date later" {
  with_server(() => {
    set_clock("2027-03-01T22:00")
    connect_reception("desk")
    expect send("desk", "WALKIN lost") == "OK 1"

    set_zone("Australia/Sydney")
    since = checkpoint()
    expect send("desk", "WALKIN first") == "OK 1"
    expect removals_logged(since) == [
      "emptied the office: the queue's date was 2027-03-01, and the machine's was 2027-03-02",
      "removed party 1, lost, a walk-in from 09:00",
    ]
  })
}

test "the log names every kind of party, by number" {
  with_server(() => {
    begin_with_a_book()
    connect_clerk("ann", "ann")
    expect_accepted("desk", ["WALKIN first", "WALKIN first+urgent child", "ARRIVE B2 renewal"])
    expect_accepted("ann", ["SIGNIN 1 first+renewal", "CALL", "DEFER 1 photo", "CALL"])

    move_clock(40m)
    expect_replies([("desk", "ARRIVE C3", "OK 4 late"), ("desk", "RETURN 1", "OK late")])
    set_date("2027-01-09")
    since = checkpoint()
    expect send("desk", "CANCEL B2") == "OK"
    expect removals_logged(since) == [
      "emptied the office: the queue's date was 2027-01-07, and the machine's was 2027-01-09",
      "removed party 1, first, a walk-in from 09:40",
      `removed party 2, "first+urgent child", a walk-in from 09:00`,
      "removed party 3, renewal, with an appointment at 09:30",
      "removed party 4, lost, a walk-in from 09:40",
    ]
  })
}

test "however the date changes, the log names just those who were removed, by the reply" {
  set_time_limit(120s)
  with_server(() => simulate(only: [], () => {
    var office = TestOffice {}
    connect_reception("desk")
    connect_clerk("ann", "ann")
    for _ in 0..40 {
      (before, since) = (copy office.state, checkpoint())
      take_disturbed_step(edit office)
      expect removals_logged(since) == removals_due(before, office)
    }
  }))
}

// ## Races and faults

test "when several requests begin a new day at once, each party is logged once" {
  with_server(() => {
    set_date("2027-01-07")
    begin_busy_morning()
    set_date("2027-01-08")
    since = checkpoint()
    requests = [("desk", "WALKIN first"), ("ann", "SIGNIN 1 lost"), ("bob", "SIGNIN 2 lost")]
    replies = simulate(only: [], () => tasks.map(requests, ((who, line)) => send(who, line)))
    expect replies == ["OK 1", "OK free", "OK free"]
    expect removals_logged(since).get(0)?.starts_with("emptied") == true
    expect removals_logged(since)[1..] == busy_morning_removals
  })
}

test "whatever fails, the log names everyone if the office was emptied, and nobody if it wasn't" {
  set_time_limit(120s)
  (date, line) = each(("2027-01-08", "WALKIN first"), ("2027-01-06", "NEWDAY 2027-01-06"))
  with_server(() => {
    set_date("2027-01-07")
    begin_busy_morning()
    set_date(date)
    since = checkpoint()
    _ = simulate(() => send("desk", line))

    set_date("2027-01-06")  // So that QUEUE lists whoever is saved.
    connect_reception("after")
    if whereabouts("after") == "2 serving, 3 waiting, 1 away" {
      expect removals_logged(since) == []
    } else {
      // A fault can have the lines written twice.
      heading = "emptied the office: the queue's date was 2027-01-07, and the machine's was {date}"
      expect Set.of(removals_logged(since)).keys() == [heading] + busy_morning_removals
    }
  })
}

test "a NEWDAY that isn't saved logs nobody, and one that's sent again logs everyone" {
  fault: scenarios.DiskFault = each(scenarios.DiskFault.full, scenarios.DiskFault.error)
  with_server(() => {
    set_date("2027-01-07")
    begin_busy_morning()
    set_date("2027-01-06")
    since = checkpoint()
    set_disk_fault(fault)
    expect hangs_up("desk", "NEWDAY 2027-01-06", "ERR down")
    connect_reception("meanwhile")
    expect whereabouts("meanwhile") == "2 serving, 3 waiting, 1 away"
    expect removals_logged(since) == []

    set_disk_fault(:ok)
    expect send("meanwhile", "NEWDAY 2027-01-06") == "OK"
    expect removals_logged(since)[1..] == busy_morning_removals
  })
}

test "a disk that fails just after the office is emptied stops neither the reply nor the log" {
  with_server(() => {
    set_date("2027-01-07")
    begin_busy_morning()
    set_date("2027-01-08")
    since = checkpoint()
    set_disk_fault(:error_after(1))
    expect send("desk", "WALKIN first") == "OK 1"
    expect removals_logged(since)[1..] == busy_morning_removals
    expect send("desk", "QUEUE") == "OK 1\n1 waiting walk_in first"
  })
}
