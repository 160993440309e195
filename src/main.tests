// The queue's commands, sent to the real main on a simulated network, disk and clock. The comments
// say which tests to copy for a new command. scenes/ has the helpers, and a file for each other
// subject. A rule that needs no server is quicker to test in commands.tests.
import tasks
import server/scenarios { move_clock, power_loss, set_disk_fault, start }
import ./scenes/server {
  begin_busy_morning, connect_clerk, connect_reception, expect_accepted, expect_replies, hangs_up,
  send, whereabouts, with_server,
}

with scenarios

// ## Replies

// Copy this for a new command's replies and refusals, from both roles.
test "a call by number gets the first refusal that applies, and the connection stays open" {
  with_server(() => {
    connect_reception("desk")
    for name in ["ann", "bob"] { connect_clerk(name, name) }
    expect_replies([
      ("desk", "WALKIN renewal child", "OK 1"),
      ("desk", "WALKIN renewal", "OK 2"),
      ("ann", "CALL 9", "ERR closed"),
      ("ann", "SIGNIN 1 renewal", "OK free"),
      ("ann", "CALL 9", "ERR missing"),
      ("ann", "CALL 1", "ERR cannot_call"),
      ("ann", "CALL x", "ERR args"),
      ("ann", "CALL 1 2", "ERR args"),
      ("desk", "CALL 2", "ERR forbidden"),
      ("ann", "CALL 2", "OK 2 renewal"),
      ("ann", "CALL 2", "ERR busy"),
      ("ann", "CALL 9", "ERR busy"),
      ("bob", "SIGNIN 2 child", "OK free"),
      ("bob", "CALL 2", "ERR not_waiting"),
      ("bob", "CALL", "OK none"),
      ("ann", "RECALL 2", "OK 2"),
      ("desk", "QUEUE", "OK 2\n2 called 1 renewal\n1 waiting walk_in renewal child"),
    ])
  })
}

test "a call by number that passes a due appointment is saved, unless the party is early" {
  (arrival, reply) = each(
    ("WALKIN urgent", "OK 2 urgent"),
    ("APPOINTMENT 08:58 urgent", "OK 2 urgent"),
    ("APPOINTMENT 09:03 urgent", "ERR cannot_call"),
  )
  with_server(() => {
    connect_reception("desk")
    connect_clerk("ann", "ann")
    expect send("desk", "APPOINTMENT 08:55 renewal") == "OK 1"
    expect send("desk", arrival) == "OK 2"
    expect send("ann", "SIGNIN 1 renewal+urgent") == "OK free"
    expect send("ann", "CALL 2") == reply
  })
}

test "a party that's hours early is served, and can be deferred until after its appointment" {
  with_server(() => {
    connect_reception("desk")
    connect_clerk("ann", "ann")
    expect send("desk", "APPOINTMENT 16:00 renewal") == "OK 1"
    expect send("ann", "SIGNIN 1 renewal") == "OK free"
    expect send("ann", "CALL") == "OK 1 renewal"
    expect send("ann", "SERVE 1") == "OK"
    expect send("desk", "QUEUE") == "OK 1\n1 serving 1 renewal"
    expect send("ann", "DEFER 1 photo") == "OK 16:10"
  })
}

// ## Restarts

// Copy this to check that what a new command confirms is still there after a power failure.
test "a call by number survives a restart, and doesn't move the party up the queue" {
  with_server(() => {
    connect_reception("desk")
    connect_clerk("ann", "ann")
    expect send("ann", "SIGNIN 1 renewal") == "OK free"
    for number in 1..=3 { expect send("desk", "WALKIN renewal") == "OK {number}" }
    expect send("ann", "CALL 2") == "OK 2 renewal"
    expect send("ann", "DEFER 2 photo") == "OK 09:30"
    expect send("ann", "CALL 2") == "ERR not_waiting"
    expect send("desk", "RETURN 2") == "OK kept"
    expect send("ann", "CALL 3") == "OK 3 renewal"

    power_loss()
    start([])
    connect_reception("desk again")
    connect_clerk("ann again", "ann")
    expect send("ann again", "SIGNIN 1 renewal") == "OK called 3 renewal"
    expect send("desk again", "CLOSE 1") == "OK"
    expect send("desk again", "QUEUE") == """
      OK 3
      1 waiting walk_in renewal
      2 waiting walk_in renewal
      3 waiting walk_in renewal
      """
  })
}

test "no number is given twice, even after a power failure" {
  with_server(() => {
    connect_reception("desk")
    expect send("desk", "WALKIN renewal") == "OK 1"
    expect send("desk", "WALKIN visa") == "ERR service"
    expect send("desk", "WALKIN") == "ERR args"

    power_loss()
    start([])
    connect_reception("after")
    expect send("after", "WALKIN renewal+urgent child") == "OK 2"
  })
}

test "a deferred party's priority and deadline survive a power failure" {
  (away_for, reply, next) = each((29m, "OK kept", "OK 1 lost"), (31m, "OK late", "OK 2 first"))
  with_server(() => {
    connect_reception("desk")
    connect_clerk("ann", "ann")
    expect_accepted("desk", ["WALKIN lost", "WALKIN first"])
    expect_accepted("ann", ["SIGNIN 1 lost+first", "CALL", "DEFER 1 photo"])

    power_loss()
    move_clock(away_for)
    start([])
    connect_reception("desk again")
    connect_clerk("ann again", "ann")
    expect send("desk again", "RETURN 1") == reply
    expect send("ann again", "CALL") == next
  })
}

// ## Races
//
// With `only: []`, `simulate` runs a test many times, and only varies the order of its tasks.

// Copy this if several people could send a new command at once.
test "when clerks call at once, each party goes to just one of them" {
  with_server(() => {
    clerks = ["ann", "bob", "cy"]
    for i, name in clerks {
      connect_clerk(name, name)
      expect send(name, "SIGNIN {i + 1} lost") == "OK free"
    }

    connect_reception("desk")
    for number in 1..=2 { expect send("desk", "WALKIN lost") == "OK {number}" }
    replies = simulate(only: [], () => tasks.map(clerks, name => send(name, "CALL")))
    expect replies.sorted() == ["OK 1 lost", "OK 2 lost", "OK none"]
  })
}

test "when clerks call one number at once, just one gets it, and nobody else is called" {
  with_server(() => {
    clerks = ["ann", "bob", "cy"]
    for i, name in clerks {
      connect_clerk(name, name)
      expect send(name, "SIGNIN {i + 1} lost") == "OK free"
    }

    connect_reception("desk")
    for number in 1..=3 { expect send("desk", "WALKIN lost") == "OK {number}" }
    replies = simulate(only: [], () => tasks.map(clerks, name => send(name, "CALL 2")))
    expect replies.sorted() == ["ERR not_waiting", "ERR not_waiting", "OK 2 lost"]
    connect_reception("after")
    expect whereabouts("after") == "2 called, 1 waiting, 3 waiting"
  })
}

test "when clerks sign in to one counter at once, just one gets it" {
  with_server(() => {
    clerks = ["ann", "bob"]
    for name in clerks { connect_clerk(name, name) }
    replies = simulate(only: [], () => tasks.map(clerks, name => send(name, "SIGNIN 1 lost")))
    expect replies.sorted() == ["ERR taken", "OK free"]
  })
}

test "parties that check in at once get different numbers" {
  with_server(() => {
    for i in 0..3 { connect_reception("desk-{i}") }
    replies = simulate(only: [], () => tasks.map_index(3, i => send("desk-{i}", "WALKIN lost")))
    expect replies.sorted() == ["OK 1", "OK 2", "OK 3"]
  })
}

// Add a row here for each other command that a new one could race with.
test "when two commands about one party come at once, it's as if one came first" {
  // Each race has the two replies and the outcome, for each of the two orders.
  (first, second, one_way, other_way) = each(
    (
      ("bob", "CALL"),
      ("desk", "LEAVE 3"),
      "OK 3 lost / ERR at_counter / 2 serving, 3 called, 1 away",
      "OK none / OK / 2 serving, 1 away",
    ),
    (
      ("bob", "CALL"),
      ("desk", "RETURN 1"),
      "OK 3 lost / OK kept / 2 serving, 3 called, 1 waiting",
      "OK 1 lost / OK kept / 1 called, 2 serving, 3 waiting",
    ),
    (
      ("bob", "CALL 3"),
      ("desk", "LEAVE 3"),
      "OK 3 lost / ERR at_counter / 2 serving, 3 called, 1 away",
      "ERR missing / OK / 2 serving, 1 away",
    ),
    (
      ("bob", "CALL 1"),
      ("desk", "RETURN 1"),
      "ERR not_waiting / OK kept / 2 serving, 1 waiting, 3 waiting",
      "OK 1 lost / OK kept / 1 called, 2 serving, 3 waiting",
    ),
    (
      ("ann", "DONE 2"),
      ("desk", "CLOSE 1"),
      "OK / OK / 3 waiting, 1 away",
      "ERR closed / OK / 2 waiting, 3 waiting, 1 away",
    ),
  )
  with_server(() => {
    begin_busy_morning()
    replies = simulate(only: [], () => tasks.map([first, second], ((who, line)) => send(who, line)))
    connect_reception("after")
    outcome = "{replies.join(" / ")} / {whereabouts("after")}"
    expect outcome == one_way or outcome == other_way
  })
}

// ## Faults
//
// Here `simulate` gives each run a different fault, such as a crash, a power loss or a failed sync.

// Add a row here for a new command that changes a party.
test "whatever fails, a command is saved whole or not at all, and nobody else loses their place" {
  set_time_limit(120s)
  (connection, line, confirmation, if_saved) = each(
    ("desk", "WALKIN lost", "OK 4", "2 serving, 3 waiting, 4 waiting, 1 away"),
    ("desk", "RETURN 1", "OK kept", "2 serving, 1 waiting, 3 waiting"),
    ("desk", "LEAVE 3", "OK", "2 serving, 1 away"),
    ("desk", "CLOSE 1", "OK", "2 waiting, 3 waiting, 1 away"),
    ("ann", "DEFER 2 papers", "OK 09:30", "3 waiting, 1 away, 2 away"),
    ("ann", "DONE 2", "OK", "3 waiting, 1 away"),
    ("bob", "CALL 3", "OK 3 lost", "2 serving, 3 called, 1 away"),
  )
  with_server(() => {
    begin_busy_morning()
    reply = simulate(() => send(connection, line))
    connect_reception("after")
    found = whereabouts("after")
    was_dropped = found == "2 serving, 3 waiting, 1 away"
    expect found == if_saved or (was_dropped and reply != confirmation)
  })
}

// Copy this if QUEUE doesn't show all that a new command changes.
test "whatever fails, a party is either called or still waiting, and a confirmed call is kept" {
  with_server(() => {
    connect_reception("desk")
    expect send("desk", "WALKIN lost") == "OK 1"
    connect_clerk("before", "ann")
    expect send("before", "SIGNIN 1 lost") == "OK free"
    reply = simulate(() => send("before", "CALL"))

    for name in ["ann", "bob"] { connect_clerk(name, name) }
    expect send("bob", "SIGNIN 2 lost") == "OK free"
    outcome = (send("ann", "SIGNIN 1 lost"), send("bob", "CALL"))
    was_saved = outcome == ("OK called 1 lost", "OK none")
    was_dropped = outcome == ("OK free", "OK 1 lost")
    expect was_saved or (was_dropped and reply != "OK 1 lost")
  })
}

test "a request that can't be saved isn't confirmed, and the queue can still be read" {
  with_server(() => {
    for connection in ["first", "second"] { connect_reception(connection) }
    set_disk_fault(:full)
    expect hangs_up("first", "WALKIN lost", "ERR down")
    expect send("second", "QUEUE") == "OK 0"

    set_disk_fault(:ok)
    expect send("second", "WALKIN lost") == "OK 1"
  })
}
