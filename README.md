# Passport Counter Caller

A TCP server that tells passport clerks whom to call next. Reception checks parties in, each clerk
signs in with the services that their counter handles, and the server chooses among appointments,
walk-ins, families and people who were sent away to fix their papers. The queue is saved on disk.

## Running it

    stet build
    export CLERKS=ann:ann-example-token,bob:bob-example-token
    export RECEPTION=rita:rita-example-token
    tmp/main --listen 127.0.0.1:7000

For real use, make each token with `openssl rand -hex 16`. If any is under 16 bytes, the server
exits with code 2. Connections aren't encrypted, so keep them on the office's own network. Times are
in the machine's zone, or the one in `TZ`.

| Option | Default | |
|-|-|-|
| `--data` | `data` | The folder that holds the queue |
| `--early-grace` | `5m` | How long before its time an appointment passes the walk-ins |
| `--late-grace` | `10m` | How late a party may be and still keep its appointment |
| `--return-grace` | `30m` | How long a deferred party may be away and keep its priority |
| `--family-head-start` | `10m` | How much earlier a walk-in family counts as having come |

Here are reception and a clerk, each on a connection of their own, at 09:00:

    > AUTH reception rita-example-token
    OK rita
    > WALKIN renewal child+urgent
    OK 1
    > APPOINTMENT 08:55 renewal
    OK 2
                                              > AUTH clerk ann-example-token
                                              OK ann
                                              > SIGNIN 3 renewal+child+urgent
                                              OK free
    > WAIT 1
    OK 8
    > WHY 1
    OK 4
    Position 2 of 2.
    Walked in at 09:00. As a family, counts from 08:50.
    Ahead: 1 appointment that's due.
    Can be served at counter 3.
                                              > CALL
                                              OK 2 renewal
                                              > DEFER 2 photo
                                              OK 09:30
    > RETURN 2
    OK kept

## Who is called next
A counter gets the first waiting party whose members' needs it can all handle, in this order:

1. Appointments that are due, and then those within the early grace period, by their time.
2. Walk-ins, by when they came. A party of two or more is a family, and gets the head start.
3. Appointments that are further off, by their time.

A party that misses its appointment's late grace period queues as a walk-in from when it came.

A deferred party has the return grace period to come back to its priority. If it has an
appointment, it also has until that one's late grace period ends. After that it queues as a walk-in
from when it returns.

At midnight the office is emptied, every counter is closed, and numbers start again from 1. So a
deadline is 23:59 at the latest.

## The protocol
A request is one line of words. A reply is `OK …` or `ERR word`, and
[src/rejection.stet](src/rejection.stet) explains those words. A listing is `OK n` and then n lines.
A connection begins with `AUTH clerk TOKEN` or `AUTH reception TOKEN`.

The services, with the minutes that estimates allow for each, are `first` (15), `renewal` (8),
`child` (12), `lost` (15), `urgent` (20) and `collection` (3). SERVICES joins some with `+`, and
MEMBERS has one such word for each person. N is a party's number.

| A clerk sends | To | Reply |
|-|-|-|
| `SIGNIN COUNTER SERVICES` | Open a counter, change its services or see whom it has | `OK free`, `OK called N MEMBERS` or `OK serving N MEMBERS` |
| `CALL` | Call the next party | `OK N MEMBERS` or `OK none` |
| `RECALL N` | Call it again | `OK` and the number of calls |
| `SERVE N` | Start serving it | `OK` |
| `DONE N` | Finish serving it | `OK` |
| `DEFER N photo`, `DEFER N papers` | Send it away | `OK HH:MM`, its deadline |
| `DEFER N absent` | Pass over a party that didn't answer a recall | The same |
| `SIGNOUT` | Close the counter, once it's free | `OK` |

| Reception sends | To | Reply |
|-|-|-|
| `WALKIN MEMBERS` | Check in a walk-in | `OK N` |
| `APPOINTMENT HH:MM MEMBERS` | Check in a party that has an appointment today | `OK N` or `OK N late` |
| `RETURN N` | Put a deferred party back in the queue | `OK kept` or `OK late` |
| `LEAVE N` | Remove a party that's waiting or away | `OK` |
| `CLOSE COUNTER` | Close an abandoned counter, whose party goes back to its place | `OK` |
| `NEWDAY YYYY-MM-DD` | Empty an office whose date is ahead (see "If the date is wrong") | `OK` |
| `WAIT N` | Estimate the wait, if nobody else arrives or returns | `OK` and the minutes, rounded up |
| `WHY N` | Explain a party's position | A listing of sentences |
| `QUEUE` | See everyone | A listing, as below |

Each line of `QUEUE` is `N called COUNTER`, `N serving COUNTER`, `N waiting BAND` or `N away HH:MM`,
followed by MEMBERS. BAND is `due`, `nearly_due`, `walk_in` or `early`.

A clerk stays signed in, and keeps their party, if the connection drops or the server restarts. A
rejected request changes nothing. After `ERR down` (the disk failed) or no reply, it may or may not
have happened, so check with `SIGNIN` or `QUEUE` before you send it again. `QUEUE` only shows what
has reached the disk, so while that's slow, it may not show the request yet. Look again later, and
if a party has been checked in twice, `LEAVE` its spare number.

There's room for 1,000 parties of up to 20 people, and counters 1 to 99. The server closes the
connection after `ERR auth`, `try_later`, `unknown`, `down`, `too_long` (a line over 1,024 bytes)
and `overloaded` (too many connections).

## If the date is wrong
While the machine's date is earlier than the queue's, the server can't know which is true, so it
stops work. Every request but `AUTH`, `QUEUE` and `NEWDAY` gets `ERR date` and changes nothing, and
the log gives both dates. `QUEUE` still lists everyone, but its bands and order go by the machine's
clock.

On `ERR date`, first check the machine's date and zone, and put them right. Once its date is the
queue's again, work goes on by itself, with every party and counter as it was.

If the machine is right and the queue's date is ahead, have reception send `NEWDAY` with today's
true date. That empties the office just as midnight does, even of parties whose deadlines haven't
come, so note what `QUEUE` shows first. Then clerks sign in again, and parties check in again.
`NEWDAY` gets `ERR not_behind` if the machine's date isn't earlier than the queue's, and otherwise
`ERR date` if the date given isn't the machine's.

A date that jumps ahead looks like a new day, so it still empties the office. A wrong time within
the same date isn't noticed.

## What's proved
The proofs take the library's store to work as its authors say, and don't rule out a panic. They
hold for any grace periods.

These hold for every change that's saved, whichever command made it (`State.rules` in
src/state.stet). Apart from the first, they're also checked before each save.
- A counter has one party at most, and handles every need of every member of it.
- A party doesn't go to another counter without first leaving the one that it's at.
- Only a waiting party is called. While a due appointment is waiting that a counter could serve,
  that counter gets nobody but an appointment for that time or earlier.
- A party keeps its priority, unless it's back after its deadline. Then it's a walk-in from that
  moment.
- A party's members and their needs don't change, and nor does its deadline while it's away.
- A deferred party's deadline isn't before its appointment, if that falls by the day's end.
- A party doesn't vanish: it was being served, or it's recorded as having left.
- No number is given twice.
- The queue's date only goes back if the office is left empty.

Those that compare a party or a number with its past start afresh each day, since the office is
emptied.

These are proved of the commands, once they've been parsed (`run` in src/commands.stet):
- Except by `NEWDAY`, a new day only begins when the office's date moves forward, and never before a
  deadline that `DEFER` gave.
- While the machine's date is behind the queue's, a `NEWDAY` that gives it empties the office. Every
  other command is refused and changes nothing. At any other time, so is `NEWDAY`.
- A command that's accepted leaves the queue with the machine's date, and with no party from another
  date.
- While there's room and the date isn't behind, `WALKIN` and `APPOINTMENT` add a waiting party with
  the members given, and reply with its number. It has its appointment's priority if the late grace
  period hasn't ended, and otherwise counts from now.

And these, of every command that comes while the machine's date is the queue's:
- `CALL` at an open, free counter gets the first party that it can serve, in the order of "Who is
  called next", and names it. It only replies `OK none` if there's no such party.
- A clerk can always defer their party for a photograph or papers. `DEFER` keeps its priority, and
  saves and replies with the deadline that's described above.
- `RETURN` always lets a deferred party back in. By its deadline, the reply is `OK kept` and it's
  waiting just as it was before. After that, the reply is `OK late`.
- `RECALL`, `SERVE`, `DONE` and `DEFER` only change the party that they name, and only if it's at
  the caller's own counter. `CLOSE` only puts that counter's party back in its place. Only `DONE N`
  and `LEAVE N` remove party N.
- A counter that's signed in to has just the services that its clerk gave. Nobody else can take it
  over or change them, and only that clerk's `SIGNOUT` or reception's `CLOSE` closes it.

It's also proved that:
- The list of waiting parties that `QUEUE` and `WHY` use has each of them once, in that same order.
- The queue is only read or changed for a connection whose token was accepted. A command runs in
  that person's name, only clerks can work a counter, and only reception can do anything else.
- A token under 16 bytes is never accepted.

## What's only tested
- That each option sets its own period, and that the defaults are as listed.
- Parsing a line, the wording of replies, and that they reach the client.
- The rest of what the commands do, such as when a clerk may sign in or out, counting recalls and
  which `ERR` is given. Every command and query is compared with a plain model on random days with
  random periods (src/model.tests).
- Estimates and explanations, which that model covers too.
- Local dates and times, and that midnight closes the counters.
- That commands are given the machine's time, that `WAIT` and `WHY` are refused while its date is
  behind, and that the log gives both dates.
- That only the right tokens are accepted, and that the server doesn't start with a short one.
- That what was confirmed survives a dropped connection, a crash or a power failure, and that staff
  can act at once.
- That one connection too many gets `ERR overloaded`, and staff who are connected can carry on.

Nothing tests `ERR try_later`. The library only slows down wrong tokens that come from a public
address, so on the office's own network, only a token's length stops guessing.
