// Who may use a connection, and what keeps it open or ends it.
import server/scenarios { checkpoint, close, send_sigterm, set_disk_fault, wait, write_bytes }
import ./machine { set_date }
import ./server {
  begin_busy_morning, connect_clerk, connect_reception, expect_replies, hangs_up, send, token_of,
  with_server,
}

with scenarios

// ## Who may do what

test "nothing runs without a token for the right role" {
  with_server(() => {
    expect hangs_up("no token", "WALKIN lost", "ERR auth")
    expect hangs_up("guess", "AUTH reception {token_of("eve")}\nWALKIN lost", "ERR auth")
    expect hangs_up("wrong role", "AUTH reception {token_of("ann")}\nWALKIN lost", "ERR auth")
    connect_clerk("ann", "ann")
    expect send("ann", "WALKIN lost") == "ERR forbidden"

    connect_reception("desk")
    expect send("desk", "WALKIN lost") == "OK 1"
  })
}

test "a stranger is told the same thing whoever is in the office, and a clerk can't list them" {
  is_anyone_there = each(false, true)
  with_server(() => {
    connect_reception("desk")
    if is_anyone_there { expect send("desk", "WALKIN lost") == "OK 1" }
    connect_clerk("ann", "ann")
    for line in [
      "QUEUE",
      "WHY 1",
      "WAIT 1",
      "RETURN 1",
      "LEAVE 1",
      "CLOSE 1",
      "BOOKINGS",
      "BOOK A 2027-01-07 09:00 lost",
      "ARRIVE A",
      "CANCEL A",
    ] {
      expect hangs_up("stranger's {line}", line, "ERR auth")
      expect send("ann", line) == "ERR forbidden"
    }

    expect hangs_up("no such role", "AUTH boss {token_of("rita")}", "ERR auth")
    expect hangs_up("not a clerk", "AUTH clerk {token_of("rita")}", "ERR auth")
    expect write_bytes("not text", [u8(0xff), '\n'], 10s).bytes() == "ERR auth\n"
  })
}

// The library only slows down guesses from public addresses, and a scene's clients are local.
test "wrong tokens don't lock the staff out" {
  with_server(() => {
    for i in 0..40 {
      expect hangs_up("guess-{i}", "AUTH reception guess-{i}", "ERR auth")
    }

    connect_reception("desk")
  })
}

test "a party stays with its clerk when their connection drops, and nobody else can act on it" {
  with_server(() => {
    connect_reception("desk")
    for name in ["ann", "bob"] { connect_clerk(name, name) }
    expect send("desk", "WALKIN lost") == "OK 1"
    expect send("ann", "SIGNIN 1 lost") == "OK free"
    expect send("bob", "SIGNIN 2 lost") == "OK free"
    expect send("ann", "CALL") == "OK 1 lost"

    close("ann")
    for line in ["RECALL 1", "SERVE 1", "DONE 1", "DEFER 1 photo"] {
      expect send("bob", line) == "ERR not_yours"
      expect send("desk", line) == "ERR forbidden"
    }

    connect_clerk("ann", "ann")
    expect send("ann", "SERVE 1") == "OK"
  })
}

// ## Lines that are refused

test "a line that isn't a command closes the connection, and the lines after it aren't run" {
  with_server(() => {
    for connection in ["first", "second", "third"] { connect_reception(connection) }
    expect hangs_up("first", "HELLO\nWALKIN lost", "ERR unknown")
    expect hangs_up("second", "WALKIN {"lost+".repeat(300)}lost", "ERR too_long")
    expect send("third", "WALKIN lost") == "OK 1"
  })
}

test "a command with the wrong arguments leaves staff connected, but an unknown word doesn't" {
  with_server(() => {
    for unknown in ["queue", "AUTH reception {token_of("rita")}"] {
      connect_reception("desk")
      connect_clerk("ann", "ann")
      for connection in ["desk", "ann"] {
        for line in [
          "SIGNIN", "SIGNOUT 1", "CALL 1 2", "RECALL", "SERVE", "DONE", "DEFER 1", "WALKIN",
          "APPOINTMENT", "BOOK", "BOOKINGS 1 2", "ARRIVE", "CANCEL", "RETURN", "LEAVE", "CLOSE",
          "NEWDAY", "WAIT", "WHY", "QUEUE 1",
        ] {
          expect_replies([(connection, line, "ERR args")])
        }

        expect hangs_up(connection, unknown, "ERR unknown")
        close(connection)
      }
    }
  })
}

test "an empty line leaves staff connected, but isn't a way to begin" {
  with_server(() => {
    connect_reception("desk")
    connect_clerk("ann", "ann")
    expect_replies([
      ("desk", "WALKIN lost", "OK 1"),
      ("desk", "", "ERR empty"),
      ("desk", "  \r", "ERR empty"),
      ("desk", "WALKIN lost", "OK 2"),
      ("ann", "", "ERR empty"),
    ])

    expect hangs_up("ann", "HELLO", "ERR unknown")
    expect hangs_up("stranger", "", "ERR auth")
  })
}

test "any line of spaces gets ERR empty and changes nothing, for either role and on any date" {
  date = each("2027-01-06", "2027-01-07", "2027-01-08")
  with_server(() => {
    set_date("2027-01-07")
    begin_busy_morning()
    set_date(date)
    saved = scenarios.stored_rows()
    for line in ["", " ", "  ", " \t", " ".repeat(1_024)] {
      for ending in ["", "\r"] {
        for connection in ["desk", "ann"] { expect send(connection, line + ending) == "ERR empty" }
        expect hangs_up("stranger", line + ending, "ERR auth")
        close("stranger")
      }
    }

    expect scenarios.stored_rows() == saved
  })
}

// ## Waiting

test "a reply doesn't wait for the requests that were sent after it" {
  with_server(() => {
    set_disk_fault(:slow(2s))
    requests = "AUTH reception {token_of("rita")}\nWALKIN lost\nWALKIN lost\nWALKIN lost"
    expect send("desk", requests) == "OK rita"
    for number in 1..=3 {
      expect write_bytes("desk", "", 10s).bytes() == "OK {number}\n"
    }
  })
}

test "a silent stranger is disconnected, but silent staff aren't" {
  with_server(() => {
    connect_reception("desk")
    expect not write_bytes("stranger", "", 1s).is_closed()
    wait(30m, jumps: 10)
    expect write_bytes("stranger", "", 1s).is_closed()
    expect send("desk", "WALKIN lost") == "OK 1"
  })
}

test "a shutdown doesn't wait for an idle client" {
  with_server(() => {
    connect_reception("desk")
    expect send("desk", "WALKIN lost") == "OK 1"
    since = checkpoint()
    send_sigterm()
    expect since.exit_codes() == [0]
    elapsed_ms = checkpoint().at - since.at
    expect elapsed_ms < 1000
  })
}
