// The appointment book. bookings.tests has most of its rules, with no server.
import tasks
import server/scenarios { power_loss, set_disk_fault, start, write_bytes }
import ./server {
  begin_with_a_book, book_and_queue, connect_clerk, connect_reception, expect_accepted,
  expect_replies, send, with_server,
}

with scenarios

test "a refused request about the book leaves the connection open" {
  with_server(() => {
    begin_with_a_book()
    expect_replies([
      ("desk", "BOOK B2 2027-01-06 09:30 first", "ERR booked"),
      ("desk", "BOOK E5 2027-01-06 09:30 first", "ERR past"),
      ("desk", "BOOK e5 2027-01-08 09:30 first", "ERR args"),
      ("desk", "BOOKINGS today", "ERR args"),
      ("desk", "ARRIVE", "ERR args"),
      ("desk", "CANCEL", "ERR args"),
      ("desk", "ARRIVE E5 visa", "ERR service"),
      ("desk", "ARRIVE E5", "ERR missing"),
      ("desk", "BOOK D-4 2027-01-08 09:00 urgent", "OK"),
      ("desk", "ARRIVE D-4", "ERR not_today"),
      ("desk", "CANCEL D-4", "OK"),
    ])
  })
}

test "when two desks send requests about one booking at once, it's as if one came first" {
  (lines, one_way, other_way) = each(
    (
      ["ARRIVE C3", "ARRIVE C3 first"],
      "OK 1 late / OK 1 already / C3 08:45 here 1 lost / 1 waiting walk_in lost",
      "OK 1 already / OK 1 late / C3 08:45 here 1 lost / 1 waiting walk_in first",
    ),
    (
      ["ARRIVE C3", "CANCEL C3"],
      "OK 1 late / ERR used / C3 08:45 here 1 lost / 1 waiting walk_in lost",
      "ERR missing / OK /  / ",
    ),
    (
      ["BOOK A 2027-01-07 08:00 first", "BOOK A 2027-01-07 08:10 first"],
      "OK / ERR booked / A 08:00 missed first, C3 08:45 missed lost / ",
      "ERR booked / OK / A 08:10 missed first, C3 08:45 missed lost / ",
    ),
  )
  with_server(() => {
    begin_with_a_book()
    expect send("desk", "CANCEL B2") == "OK"
    for i in 0..2 { connect_reception("desk-{i}") }
    replies = simulate(only: [], () => tasks.map_index(2, i => send("desk-{i}", lines[i])))
    connect_reception("after")
    outcome = "{replies.join(" / ")} / {book_and_queue("after")}"
    expect outcome == one_way or outcome == other_way
  })
}

// ## Restarts and faults

test "the book and who is here survive a power failure" {
  with_server(() => {
    begin_with_a_book()
    expect send("desk", "ARRIVE C3") == "OK 1 late"
    expect send("desk", "ARRIVE B2 renewal") == "OK 2"

    power_loss()
    start([])
    connect_reception("after")
    expect send("after", "ARRIVE C3") == "OK 1 already"
    expect send("after", "ARRIVE B2 first") == "OK 2 already"
    expect send("after", "CANCEL B2") == "ERR used"
    connect_reception("last")
    expect book_and_queue("last")
      == "C3 08:45 here 1 lost, B2 09:30 here 2 renewal child / "
        + "1 waiting walk_in lost, 2 waiting early renewal"
  })
}

test "whatever fails, a booking that's sent to ARRIVE again is checked in just once" {
  with_server(() => {
    begin_with_a_book()
    reply = simulate(() => send("desk", "ARRIVE B2 renewal"))
    connect_reception("after")
    again = send("after", "ARRIVE B2 renewal")
    expect again == "OK 1 already" or (again == "OK 1" and reply != "OK 1")
    connect_reception("last")
    expect book_and_queue("last")
      == "C3 08:45 missed lost, B2 09:30 here 1 renewal child / 1 waiting early renewal"
  })
}

test "whatever fails, a change to the book is saved whole or not at all" {
  set_time_limit(120s)
  (connection, line, if_saved) = each(
    (
      "desk",
      "BOOK A 2027-01-07 08:00 first",
      "A 08:00 missed first, C3 08:45 here 1 lost / 1 serving 1 lost",
    ),
    ("ann", "DONE 1", "C3 08:45 served lost / "),
  )
  with_server(() => {
    begin_with_a_book()
    connect_clerk("ann", "ann")
    expect_accepted("desk", ["CANCEL B2", "ARRIVE C3"])
    expect_accepted("ann", ["SIGNIN 1 lost", "CALL", "SERVE 1"])

    reply = simulate(() => send(connection, line))
    connect_reception("after")
    found = book_and_queue("after")
    was_dropped = found == "C3 08:45 here 1 lost / 1 serving 1 lost"
    expect found == if_saved or (was_dropped and reply != "OK")
  })
}

test "a request that's sent again isn't confirmed until the first one is on disk" {
  (line, reply, saved) = each(
    ("ARRIVE B2", "OK 1 already", "B2 09:30 here 1 renewal child"),
    ("BOOK A 2027-01-07 10:00 first", "OK", "A 10:00 expected first"),
  )
  with_server(() => {
    begin_with_a_book()
    connect_reception("other desk")
    set_disk_fault(:slow(2s))
    expect write_bytes("desk", "{line}\n", 100ms).bytes() == ""
    expect send("other desk", line) == reply

    power_loss()
    set_disk_fault(:ok)
    start([])
    connect_reception("after")
    expect book_and_queue("after").contains(saved)
  })
}
