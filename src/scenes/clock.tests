// A clock that's set back, and NEWDAY.
import tasks
import server/scenarios { checkpoint, close, move_clock, start }
import ./machine { set_clock, set_date }
import ./server {
  begin_busy_morning, connect_clerk, connect_reception, expect_replies, send, whereabouts,
  with_server,
}

with scenarios

// ## Within the same date

test "after the clock goes back a few seconds, CALL goes by the same time as QUEUE" {
  with_server(() => {
    set_clock("2027-03-02T09:55")
    move_clock(10s)
    connect_reception("desk")
    connect_clerk("ann", "ann")
    expect_replies([
      ("desk", "APPOINTMENT 10:00 lost", "OK 1"),
      ("desk", "WALKIN lost", "OK 2"),
      ("ann", "SIGNIN 1 lost", "OK free"),
    ])

    move_clock(-50s)
    expect_replies([
      ("desk", "QUEUE", "OK 2\n2 waiting walk_in lost\n1 waiting early lost"),
      ("ann", "CALL", "OK 2 lost"),
    ])
  })
}

test "a walk-in who is passed when a fast clock is put right can be called by number" {
  with_server(() => {
    connect_reception("desk")
    connect_clerk("ann", "ann")
    for number in 1..=2 { expect send("desk", "WALKIN lost") == "OK {number}" }

    move_clock(-1h)
    expect send("desk", "WALKIN lost") == "OK 3"
    connect_reception("after")
    expect whereabouts("after") == "3 waiting, 1 waiting, 2 waiting"
    expect_replies([("ann", "SIGNIN 1 lost", "OK free"), ("ann", "CALL 1", "OK 1 lost")])
  })
}

// ## To an earlier date

test "while the machine's date is behind, the office stops, and then it carries on as it was" {
  is_restarted = each(false, true)
  with_server(() => {
    set_date("2027-01-07")
    connect_reception("desk")
    connect_clerk("ann", "ann")
    expect send("desk", "APPOINTMENT 08:55 renewal") == "OK 1"
    expect send("ann", "SIGNIN 1 renewal") == "OK free"

    set_date("2027-01-06")
    if is_restarted {
      start([])
      for connection in ["desk", "ann"] { close(connection) }
      connect_reception("desk")
      connect_clerk("ann", "ann")
    }

    for (connection, line) in [
      ("desk", "APPOINTMENT 16:00 renewal"),
      ("desk", "LEAVE 1"),
      ("desk", "WAIT 1"),
      ("desk", "WHY 1"),
      ("ann", "CALL"),
      ("ann", "CALL 1"),
    ] {
      since = checkpoint()
      expect send(connection, line) == "ERR date"
      expect since.was_logged("the machine's date is 2027-01-06, but the queue's is 2027-01-07")
    }

    expect send("desk", "QUEUE") == "OK 1\n1 waiting early renewal"

    set_date("2027-01-07")
    expect send("desk", "APPOINTMENT 16:00 renewal") == "OK 2"
    expect send("ann", "CALL") == "OK 1 renewal"
  })
}

test "a clock that's set back a few seconds, to before midnight, is behind too" {
  (line, reply) = each(("WALKIN lost", "ERR date"), ("NEWDAY 2027-01-06", "OK"))
  with_server(() => {
    set_date("2027-01-07")
    move_clock(-9h + 10s)
    connect_reception("desk")
    expect send("desk", "WALKIN lost") == "OK 1"

    move_clock(-30s)
    expect send("desk", "WHY 1") == "ERR date"
    expect send("desk", line) == reply
  })
}

test "after the clock goes back a few seconds to before midnight, NEWDAY lets work go on" {
  with_server(() => {
    set_clock("2027-03-02T00:00")
    connect_reception("desk")
    expect send("desk", "WALKIN lost") == "OK 1"

    move_clock(-30s)
    expect_replies([
      ("desk", "NEWDAY 2027-03-01", "OK"),
      ("desk", "WALKIN lost", "OK 1"),
      ("desk", "WALKIN lost", "OK 2"),
    ])
  })
}

// ## NEWDAY

test "after a date that was ahead, the office stops until NEWDAY, and then days end again" {
  with_server(() => {
    set_date("2028-01-07")
    connect_reception("desk")
    connect_clerk("ann", "ann")
    expect send("desk", "WALKIN renewal") == "OK 1"
    expect send("ann", "SIGNIN 1 renewal") == "OK free"

    set_date("2027-01-07")
    expect send("desk", "WALKIN lost") == "ERR date"
    expect send("desk", "NEWDAY 2027-01-07") == "OK"
    expect send("desk", "QUEUE") == "OK 0"
    expect send("ann", "CALL") == "ERR closed"
    expect send("desk", "WALKIN lost") == "OK 1"
    expect send("desk", "NEWDAY 2027-01-07") == "ERR not_behind"

    start([])
    connect_reception("after")
    expect send("after", "QUEUE") == "OK 1\n1 waiting walk_in lost"

    set_date("2027-01-08")
    expect send("after", "QUEUE") == "OK 0"
    expect send("after", "NEWDAY 2027-01-08") == "ERR not_behind"
    expect send("after", "WALKIN first") == "OK 1"
  })
}

test "NEWDAY changes nothing unless it's from reception, and gives the machine's date" {
  with_server(() => {
    set_date("2027-01-07")
    connect_reception("desk")
    connect_clerk("ann", "ann")
    expect send("desk", "WALKIN lost") == "OK 1"

    set_date("2027-01-06")
    expect send("desk", "NEWDAY 2027-01-07") == "ERR date"
    for line in ["NEWDAY", "NEWDAY 6/1/2027", "NEWDAY 2027-02-30", "NEWDAY 2027-01-06 now"] {
      expect send("desk", line) == "ERR args"
    }

    expect send("ann", "NEWDAY 2027-01-06") == "ERR forbidden"

    set_date("2027-01-07")
    expect send("desk", "NEWDAY 2027-01-06") == "ERR not_behind"
    expect send("desk", "NEWDAY 2027-02-30") == "ERR args"
    expect send("desk", "QUEUE") == "OK 1\n1 waiting walk_in lost"
  })
}

test "when two desks send NEWDAY and check a party in at once, neither party is lost" {
  with_server(() => {
    set_date("2028-01-07")
    begin_busy_morning()
    set_date("2027-01-07")
    connect_reception("other desk")
    replies = simulate(only: [], () => tasks.map(["desk", "other desk"], desk => {
      [send(desk, "NEWDAY 2027-01-07"), send(desk, "WALKIN lost")]
    }))

    expect replies.map(pair => copy pair[0]).sorted() == ["ERR not_behind", "OK"]
    expect replies.map(pair => copy pair[1]).sorted() == ["OK 1", "OK 2"]
    connect_reception("after")
    expect whereabouts("after") == "1 waiting, 2 waiting"
  })
}

test "whatever fails, NEWDAY is saved whole or not at all" {
  with_server(() => {
    set_date("2028-01-07")
    begin_busy_morning()
    set_date("2027-01-07")
    reply = simulate(() => send("desk", "NEWDAY 2027-01-07"))
    connect_reception("after")
    outcome = (whereabouts("after"), send("after", "WALKIN lost"))
    was_dropped = outcome == ("2 serving, 3 waiting, 1 away", "ERR date")
    expect outcome == ("", "OK 1") or (was_dropped and reply != "OK")
  })
}
