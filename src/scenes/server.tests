// Runs the real main on a simulated network, disk and clock, and talks to it as the staff do. Such
// a test is called a scene. It begins with no data, a little after 09:00 UTC on 2027-03-01.
import server/scenarios { write_bytes }
import ../main
import ./machine { set_date }

pub fn with_server(scenario: fn()) {
  scenarios.run(
    main.main,
    settings: [
      "--listen",
      "127.0.0.1:8090",
      "CLERKS=ann:{token_of("ann")},bob:{token_of("bob")},cy:{token_of("cy")}",
      "RECEPTION=rita:{token_of("rita")}",
    ],
    scenario,
  )
}

pub fn token_of(name: Str) -> Text { "a-token-for-tests-{name}" }

// ## Requests and replies

pub fn connect_reception(connection: Str) {
  expect send(connection, "AUTH reception {token_of("rita")}") == "OK rita"
}

pub fn connect_clerk(connection: Str, name: Str) {
  expect send(connection, "AUTH clerk {token_of(name)}") == "OK {name}"
}

// Sends a request on the named connection, which stays open. Returns the reply, which is empty if
// there wasn't one.
pub fn send(connection: Str, request: Str) -> Text {
  write_bytes(connection, "{request}\n", 10s).bytes().utf8_lossy().trim_end()
}

// Returns whether the server answers with exactly this line, and then closes the connection.
pub fn hangs_up(connection: Str, request: Str, last_line: Str) -> Bool {
  reply = write_bytes(connection, "{request}\n", 10s)
  reply.bytes() == "{last_line}\n" and reply.is_closed()
}

// Sends each request on its connection, and checks its reply.
pub fn expect_replies(exchanges: [(Str, Str, Str)]) {
  for (connection, line, reply) in exchanges {
    expect (line, send(connection, line)) == (line, reply)
  }
}

// Sends requests that only set a test up, and checks that each is accepted.
pub fn expect_accepted(connection: Str, lines: [Str]) {
  for line in lines { expect send(connection, line).starts_with("OK") }
}

// ## Offices to begin from

// Leaves party 1 away, party 2 being served by Ann at counter 1, and party 3 waiting. Bob is free
// at counter 2.
pub fn begin_busy_morning() {
  connect_reception("desk")
  for name in ["ann", "bob"] { connect_clerk(name, name) }
  for _ in 0..3 { expect send("desk", "WALKIN lost").starts_with("OK") }
  expect_accepted("ann", ["SIGNIN 1 lost", "CALL", "DEFER 1 photo", "CALL", "SERVE 2"])
  expect send("bob", "SIGNIN 2 lost") == "OK free"
}

// Leaves B2 and C3 booked for today, which is 2027-01-07.
pub fn begin_with_a_book() {
  set_date("2027-01-07")
  connect_reception("desk")
  expect send("desk", "BOOK B2 2027-01-07 09:30 renewal child") == "OK"
  expect send("desk", "BOOK C3 2027-01-07 08:45 lost") == "OK"
}

// ## What the office holds, as a connection of reception's sees it

// Returns each party's number and where it is, in the order of QUEUE, as in "2 serving, 1 away".
pub fn whereabouts(desk: Str) -> Text {
  listing = send(desk, "QUEUE")
  listing.lines()[1..].map(line => line.words().list()[..2].join(" ")).join(", ")
}

// Returns today's BOOKINGS and then QUEUE, on one line and without their counts.
pub fn book_and_queue(desk: Str) -> Text {
  (book, queue) = (send(desk, "BOOKINGS"), send(desk, "QUEUE"))
  "{book.lines()[1..].join(", ")} / {queue.lines()[1..].join(", ")}"
}
