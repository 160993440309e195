// The options and settings that the server starts with.
import server/scenarios { checkpoint, send_sigterm, start }
import ./server { connect_clerk, connect_reception, expect_replies, send, token_of, with_server }

with scenarios

// ## Options

// The periods that a server should be using, in minutes. The defaults are those in README.md.
data Minutes { early: Int = 5, late: Int = 10, away: Int = 30, family: Int = 10 }

// A scene starts a little after 09:00. Returns the time that's this many minutes from then.
fn after_nine(minutes: Int) -> Text {
  since_midnight = 9 * 60 + minutes
  "{(since_midnight / 60).zero_pad(2)}:{(since_midnight % 60).zero_pad(2)}"
}

fn restart_with(options: Str) {
  start("--listen 127.0.0.1:8090 {options}".words().map(word => copy word))
}

test "each option sets its own period, and leaves the others at their defaults" {
  (options, minutes) = each(
    ("", Minutes {}),
    ("--early-grace 17m", Minutes { early: 17 }),
    ("--late-grace 17m", Minutes { late: 17 }),
    ("--return-grace 17m", Minutes { away: 17 }),
    ("--family-head-start 17m", Minutes { family: 17 }),
    (
      "--early-grace 0s --late-grace 1h --return-grace 12h --family-head-start 3m",
      Minutes { early: 0, late: 60, away: 720, family: 3 },
    ),
  )
  with_server(() => {
    restart_with(options)
    connect_reception("desk")
    connect_clerk("ann", "ann")
    expect_replies([
      ("desk", "APPOINTMENT {after_nine(-minutes.late)} lost", "OK 1 late"),
      ("desk", "APPOINTMENT {after_nine(1 - minutes.late)} lost", "OK 2"),
      ("desk", "APPOINTMENT {after_nine(minutes.early)} lost", "OK 3"),
      ("desk", "APPOINTMENT {after_nine(minutes.early + 1)} lost", "OK 4"),
      ("desk", "WALKIN lost child", "OK 5"),
      ("desk", "WALKIN first", "OK 6"),
    ])

    expect send("ann", "SIGNIN 1 first") == "OK free"
    expect send("ann", "CALL") == "OK 6 first"
    expect send("ann", "DEFER 6 photo") == "OK {after_nine(minutes.away)}"
    expect send("desk", "WHY 5").contains("As a family, counts from {after_nine(-minutes.family)}.")
    expect send("desk", "QUEUE") == """
      OK 6
      2 waiting due lost
      3 waiting {if minutes.early == 0 { "due" } else { "nearly_due" }} lost
      5 waiting walk_in lost child
      1 waiting walk_in lost
      4 waiting early lost
      6 away {after_nine(minutes.away)} first
      """
  })
}

test "the server doesn't start with a period that's out of range" {
  option = each("--early-grace", "--late-grace", "--return-grace", "--family-head-start")
  with_server(() => {
    send_sigterm()
    since = checkpoint()
    restart_with("{option}={each("-1s", "721m")}")
    expect since.exit_codes() == [2]
  })
}

test "the queue is kept in the folder that --data names" {
  with_server(() => {
    for i, (options, reply) in [
      ("", "OK 1"),
      ("--data other", "OK 1"),
      ("--data data", "OK 2"),
      ("--data other", "OK 2"),
    ] {
      restart_with(options)
      connect_reception("desk-{i}")
      expect send("desk-{i}", "WALKIN lost") == reply
    }
  })
}

// ## Tokens

test "the server doesn't start if a clerk's token is also reception's" {
  with_server(() => {
    send_sigterm()
    since = checkpoint()
    start(["RECEPTION=rita:{token_of("ann")}"])
    expect since.exit_codes() == [2]
  })
}

test "the server doesn't start with a short token, and names the setting but not the token" {
  (setting, value) =
    each(("CLERKS", "ann:ann-example-token,bob:1234"), ("RECEPTION", "rita:123456789012345"))
  with_server(() => {
    send_sigterm()
    since = checkpoint()
    start(["{setting}={value}"])
    expect since.exit_codes() == [2]
    expect since.output() == ""
    expect since.was_logged("error: {setting}: ")
    expect not since.was_logged("1234")
  })
}

test "only a token's own size in bytes decides whether the server starts, however it's listed" {
  set_time_limit(120s)
  (setting, role) = each(("CLERKS", "clerk"), ("RECEPTION", "reception"))
  size = each(15, 16)

  // Each way to write eve's token, and what she then sends. They all end in `size - 4` digits.
  (form, prefix) = each(
    ("eve:abcd#", "abcd"),
    ("eve:abcd#,zed:zed-example-token", "abcd"),
    ("yan:yan-example-token,eve:a:b:#,zed:zed-example-token", "a:b:"),
    ("eve:éé#", "éé"),
    (`{"abcd#":"eve"}`, "abcd"),
    (` { "zed-example-token": "zed", "a,b:#": "eve" } `, "a,b:"),
    (`{"\u0061\u00e9\"#":"eve"}`, `aé"`),
  )
  digits = "7".repeat(size - 4)
  with_server(() => {
    send_sigterm()
    since = checkpoint()
    start(["{setting}={form.replace("#", digits)}"])
    if size < 16 {
      expect since.exit_codes() == [2]
      expect since.was_logged("error: {setting}: ")
    } else {
      expect send("eve", "AUTH {role} {prefix}{digits}") == "OK eve"
    }

    expect not since.was_logged(digits)
  })
}

test "a token of 16 bytes is enough" {
  with_server(() => {
    start(["RECEPTION=rita:1234567890123456"])
    expect send("desk", "AUTH reception 1234567890123456") == "OK rita"
  })
}
