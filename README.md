# Passport Counter Caller

This is a server that tells the clerks in a passport office whom to call next. Reception checks in
each party, which is one person or a family, and gives it a number. Each clerk signs in with the
services that their counter handles. When a clerk is free, the server chooses among appointments,
walk-ins, families and people who were sent away to fix their papers. It also keeps the appointment
book, and can estimate a party's wait and explain its place in the queue.

Staff talk to it over TCP, one line of text at a time. The queue and the book are saved on disk.

## Try it
This example takes one family from the door to the end of its visit. It needs three terminals. In
the first, from this folder, build the server and start it with an empty office:

    stet build
    export CLERKS=ann:ann-example-token,bob:bob-example-token
    export RECEPTION=rita:rita-example-token
    tmp/main --listen 127.0.0.1:7000 --data "$(mktemp -d)"

Once it says that it's listening, connect to it from the second terminal. Any program that sends
lines over TCP will do, such as `nc` or `curl`:

    curl -N telnet://127.0.0.1:7000

Type each line that follows a `>`, and you'll get the reply that's below it. Send the first within a
minute, or the server hangs up. Here you're Rita at reception, and you check in two people who have
no appointment. One needs a renewal, and the other a child's passport.

    > AUTH reception rita-example-token
    OK rita
    > WALKIN renewal child
    OK 1
    > QUEUE
    OK 1
    1 waiting walk_in renewal child

They're party 1. Now connect in the same way from the third terminal, as Ann, who is a clerk. She
opens counter 3 for both services, calls the next party, starts to serve it and finishes.

    > AUTH clerk ann-example-token
    OK ann
    > SIGNIN 3 renewal+child
    OK free
    > CALL
    OK 1 renewal child
    > SERVE 1
    OK
    > DONE 1
    OK

Press Ctrl-C in each terminal to stop. Before an office relies on the server, read
[Running it in an office](#running-it-in-an-office). [The protocol](#the-protocol) lists every
request.

## What's proved
Stet's compiler has proved the rules below for every possible request and for any grace periods. A
command here means any request but `AUTH`, `QUEUE`, `WHY`, `WAIT` and `BOOKINGS`. The office is
emptied by a new day or by `NEWDAY`, and rules about a party or its number only last until then.
A rule that says what a command does supposes that the machine's date is the queue's, except under
"Dates".

The proofs have limits. They trust the library that saves the data, and they don't rule out a
request ending in a crash. They go by the machine's clock and zone, so moving either to a later date
can still empty the office, even before a deadline. And they don't cover how a line is understood.

**Calling a party**
- A counter has one party at most, and handles every need of every member of it. A party doesn't go
  to another counter without first leaving the one that it's at.
- Arriving early never puts anyone ahead of a due appointment that the counter could serve.
- `CALL` gives a free counter the first waiting party that it can serve, in the order of "Who is
  called next", whatever is in the book. It only says that there's nobody if that's so.
- `CALL N` is accepted just when none of the refusals in "Calling a party by its number" applies. It
  calls that party, keeps its priority and changes no other. No other command calls anyone.

**Keeping a place**
- While there's room, `WALKIN` and `APPOINTMENT` add a waiting party with the members given, and
  reply with a number that hasn't been given before. The party has its appointment's priority if
  the late grace period hasn't ended, and otherwise counts from now.
- A party's members never change, and it only goes from the office by its own `DONE` or `LEAVE`.
- A clerk can always send their party for a photograph or papers, and is told the deadline that's
  saved. That's the one in "Who is called next", and it doesn't change while the party is away.
- A deferred party can always return. By its deadline, it's waiting just as it was before. After
  that it's a walk-in from when it returns, and nothing else changes a party's priority.

**Who may do what**
- Nobody sees or changes the queue without an accepted token, and one under 16 bytes is never
  accepted. A command runs in the name of whoever connected. Only clerks can work a counter, and
  only reception can do anything else.
- A clerk can only recall, serve, finish or defer the party that's at their own counter.
- A counter has just the services that its clerk gave, and nobody else can take it over. Only that
  clerk or reception can close it, and closing it puts its party back in its place.

**The book**
- Only `BOOK` adds a booking. A new one is saved as it was sent, and keeps its date, time and
  members. It only goes by its own `CANCEL`, or when its date is past and a new one comes to a full
  book. So midnight and `NEWDAY` remove none.
- A booking never has two parties in the office, only has one on its own date, and is never served
  twice. Only its own `ARRIVE` and its own party's `DONE` change it.
- `BOOK` and `CANCEL` change no party or counter.

**Dates**
- Except by `NEWDAY`, a new day only begins when the date moves forward, and never before a deadline
  that has been given. No party is carried over to another date.
- While the machine's date is behind the queue's, every command is refused and changes nothing,
  except that `NEWDAY` with the machine's date empties the office. At any other time, `NEWDAY` is
  refused.
- Whoever is removed when the office is emptied is saved for the log, and nobody else is.

Many of these rules are checked again before each change is saved. It's also proved that no command
alters the time that those checks go by.

The next three rules are proved of the step that works the answer out. That the request gives that
step the right details, and passes on its answer, is only tested.
- `ARRIVE` changes nothing if the booking's party is already in the office, and gives that party's
  number. Otherwise, while there's room, it checks in any of today's bookings that hasn't been
  served, with the members and priority that "The appointment book" describes.
- `BOOKINGS` only says `here N` if party N came with that booking.
- `QUEUE` and `WHY` count each waiting party once, in the order of "Who is called next".

## What's only tested
Tests try many cases, but not all of them. They run the server through simulated crashes and changes
of clock, and run the real one at its largest size. They also compare every request but `AUTH` with
a separate, simple version of the office, on random days. These things rest on tests alone:
- Lines are understood correctly, and replies are worded correctly and reach the client. That
  includes the number and members in the reply to `CALL`, and which `ERR` is given.
- Estimates are right, and so is the rest of what `WHY`, `QUEUE` and `BOOKINGS` say.
- The commands keep their other rules, such as when a clerk may sign in or out, how recalls are
  counted, when the book is full and which booking is dropped to make room.
- What was confirmed survives a dropped connection, a crash or a power failure, and several staff
  can act at the same time.
- Each request goes by the machine's clock and zone, or the last zone that could be read. Local
  dates and times are right, and midnight closes the counters.
- While the date is behind, `WAIT`, `WHY` and `BOOKINGS` are refused, and the log gives both dates.
- The log names just the parties that were removed when the office was emptied, even after a crash.
- Only the right tokens are accepted, each with its own name and role, and the server doesn't start
  with a short one.
- One connection too many gets `ERR overloaded`, and staff who are connected can carry on.
- Each option sets its own period, and has the default that's listed below.
- The first example and the commands for starting, backing up and restoring work as shown.

Nothing tests `ERR try_later`. Wrong tokens are only slowed down if they come from a public address,
so on the office's own network, only a token's length stops guessing.

## Running it in an office
Set `CLERKS` and `RECEPTION` as in the example, and make each real token with
`openssl rand -hex 16`. If any is under 16 bytes, the server exits with code 2. Connections aren't
encrypted, so keep them on the office's own network.

Give the program and its data a fixed place. Without `--data`, it uses `data` under whichever folder
it's started from. The first time, run these from this folder:

    stet build
    mkdir -p ~/passport-caller
    cp tmp/main ~/passport-caller/main
    ~/passport-caller/main --listen 127.0.0.1:7000 --data ~/passport-caller/data

Every later time, run this as the same user, from any folder:

    DATA_THERE=1 ~/passport-caller/main --listen 127.0.0.1:7000 --data ~/passport-caller/data

With `DATA_THERE=1`, the server exits with code 2 if its data is missing, and doesn't open an empty
office and book. To keep a `data` folder that's already in use, stop the server and move that into
`~/passport-caller` before the first start there.

Times are in the machine's zone, or the one in `TZ`. It's read for each request, so changing the
machine's zone needs no restart. If the zone goes missing or can't be read, the server keeps the
last one that it read, and logs that once. Mend it before you restart the server, which starts in
UTC if the zone is missing, and doesn't start if it's damaged. **If the date in UTC is later, that
empties the office.**

| Option | Default | What it sets |
|-|-|-|
| `--data` | `data` | The folder that holds the queue and the book |
| `--early-grace` | `5m` | How long before its time an appointment passes the walk-ins |
| `--late-grace` | `10m` | How late a party may be and still keep its appointment |
| `--return-grace` | `30m` | How long a deferred party may be away and keep its priority |
| `--family-head-start` | `10m` | How much earlier a walk-in family counts as having come |

## Backing up and restoring
The data folder holds the queue and the whole book. To back it up, stop the server with Ctrl-C or
SIGTERM, copy the whole folder, and start the server again. Keep a copy on another machine too.

    cp -a ~/passport-caller/data ~/passport-caller/backup-$(date +%F-%H%M%S)

To restore a backup, stop the server, set its folder aside, and copy the backup into its place. Give
your backup's name on the second line. Then start the server with `DATA_THERE=1`, as above.

    mv ~/passport-caller/data ~/passport-caller/replaced-$(date +%F-%H%M%S)
    cp -a ~/passport-caller/backup-2027-01-07-173000 ~/passport-caller/data

Everything since the backup is lost, so numbers that were given since then will be given again.
Never replace the folder while the server is running, since it can still confirm a request that the
new folder doesn't have.

The server refuses to start on most damage to its data. But **if a data file has been cut short, it
can start with fewer parties or bookings,** and at most log that it removed an incomplete line. That
can happen if it wasn't stopped cleanly. So after a restore, or any trouble with the disk, check
`QUEUE` and `BOOKINGS`.

## Who is called next
`CALL` gives a counter the first waiting party whose members' needs it can all handle, in this
order:

1. Appointments that are due, and then those within the early grace period, by their time.
2. Walk-ins, by when they came. A party of two or more is a family, and gets the head start.
3. Appointments that are further off, by their time.

A party that misses its appointment's late grace period queues as a walk-in from when it came.

A deferred party has the return grace period to come back to its priority. If it has an
appointment, it also has until that one's late grace period ends. After that it queues as a walk-in
from when it returns.

At midnight the office is emptied, every counter is closed, and numbers start again from 1. So a
deadline is 23:59 at the latest.

In this example it's 09:00, and reception and a clerk each have a connection of their own. The
appointment is called before the family, and keeps its priority when it's sent for a photograph.

    > AUTH reception rita-example-token
    OK rita
    > WALKIN renewal child+urgent
    OK 1
    > APPOINTMENT 08:55 renewal
    OK 2
                                              > AUTH clerk ann-example-token
                                              OK ann
                                              > SIGNIN 3 renewal+child+urgent
                                              OK free
    > WAIT 1
    OK 8
    > WHY 1
    OK 4
    Position 2 of 2.
    Walked in at 09:00. As a family, counts from 08:50.
    Ahead: 1 appointment that's due.
    Can be served at counter 3.
                                              > CALL
                                              OK 2 renewal
                                              > DEFER 2 photo
                                              OK 09:30
    > RETURN 2
    OK kept

## Calling a party by its number
If someone has to be seen now, a clerk can send `CALL N`. It calls waiting party N to their own
counter, out of turn, even if appointments are waiting. The party is then like any other that has
been called. Its priority doesn't change, so if it goes back to the queue, it has its usual place.
Everyone else stays in the same order, and `WAIT` and `WHY` suppose that clerks use plain `CALL`.

After `ERR args`, `ERR forbidden` and `ERR date`, it gets the first of these that applies. A refusal
changes nothing, and leaves the connection open.

| Refusal | When |
|-|-|
| `ERR closed` | The clerk isn't signed in |
| `ERR busy` | Their counter has a party, even party N |
| `ERR missing` | No party in the office has that number |
| `ERR not_waiting` | The party is at a counter, or away |
| `ERR cannot_call` | The counter doesn't handle all of its needs, or it's early and would pass a due appointment |

Arriving early never puts anyone ahead of a due appointment, even by `CALL N`. So a party that
`QUEUE` lists as `early` or `nearly_due` is refused while a `due` one is waiting that this counter
could serve. A walk-in or a due appointment can pass anyone.

## The appointment book
Here is a booking, from `BOOK` to `served`, at 09:00 on 2027-01-07:

    > BOOK B2 2027-01-07 09:30 renewal child
    OK
    > BOOKINGS
    OK 1
    B2 09:30 expected renewal child
    > ARRIVE B2
    OK 1
    > BOOKINGS
    OK 1
    B2 09:30 here 1 renewal child
                                              > SIGNIN 3 renewal+child
                                              OK free
                                              > CALL
                                              OK 1 renewal child
                                              > SERVE 1
                                              OK
                                              > DONE 1
                                              OK
    > BOOKINGS
    OK 1
    B2 09:30 served renewal child

Each line of `BOOKINGS` is `REF HH:MM STATE MEMBERS`, by time and then by REF in byte order.

| STATE | Means | `ARRIVE`, on its date | `CANCEL` |
|-|-|-|-|
| `expected` | It has never checked in | Checks it in | Removes it |
| `missed` | The same, but its late grace period or its date is over | Checks it in, late | Removes it |
| `here N` | Its party is in the office, even if deferred | `OK N already` | `ERR used` |
| `served` | Its party went by `DONE` | `ERR used` | `ERR used` |
| `left` | Its party went by `LEAVE`, or was there when the office was emptied | Checks it in again | Removes it |

`ARRIVE` checks a party in as `APPOINTMENT` would, with the booked time and members. If others came,
give their MEMBERS, and the booking still lists those who were booked. `APPOINTMENT` itself never
touches the book. `CALL`, `QUEUE` and `WHY` only know of parties that have checked in.

So a booked party that's checked in by `APPOINTMENT` is counted twice by `WAIT`, once in the queue
and once as a booking that's still expected. Use `ARRIVE`, or else `CANCEL` the booking.

It's safe to send `ARRIVE` or `BOOK` again. A `BOOK` whose REF is in the book changes nothing, and
gets `OK` if it would be listed just the same, or else `ERR booked`. A new booking can be for any
time today or on a later date.

A date has room for 500 bookings, and the book for 20,000. A full book drops its first booking by
date, time and REF to make room, if that one's date is past. Midnight and `NEWDAY` remove none.

`WAIT` supposes that each of today's `expected` bookings checks in at its time, or now if that has
passed, and that nobody else arrives or returns. They come in the book's order, after parties that
are here for the same time. In the estimate, a counter with nobody to call waits for the next of
them that it can serve, and of counters that could call at once, the lowest-numbered goes first.

## The protocol
A request is one line of words. A reply is `OK …` or `ERR word`, and
[src/rejection.stet](src/rejection.stet) explains those words. A listing is `OK n` and then n lines.
A connection begins with `AUTH clerk TOKEN` or `AUTH reception TOKEN`. After that, a line that's
empty or only spaces gets `ERR empty`, changes nothing and leaves the connection open.

The services, with the minutes that estimates allow for each, are `first` (15), `renewal` (8),
`child` (12), `lost` (15), `urgent` (20) and `collection` (3). SERVICES joins some with `+`, and
MEMBERS has one such word for each person. N is a party's number. REF is a booking's reference,
which is 1 to 20 of `A`–`Z`, `0`–`9` and `-`, and is unique across all dates.

A time is `HH:MM`, with two digits for the hour, and may have seconds, as in `09:30:45`. They count
for a party's order and its grace periods, but replies leave them out. So a `BOOK` that only differs
from an earlier one in its seconds gets `OK`, and changes nothing.

| A clerk sends | To | Reply |
|-|-|-|
| `SIGNIN COUNTER SERVICES` | Open a counter, change its services or see whom it has | `OK free`, `OK called N MEMBERS` or `OK serving N MEMBERS` |
| `CALL` | Call the next party | `OK N MEMBERS` or `OK none` |
| `CALL N` | Call party N, out of turn | `OK N MEMBERS` |
| `RECALL N` | Call it again | `OK` and the number of calls |
| `SERVE N` | Start serving it | `OK` |
| `DONE N` | Finish serving it | `OK` |
| `DEFER N photo`, `DEFER N papers` | Send it away | `OK HH:MM`, its deadline |
| `DEFER N absent` | Pass over a party that didn't answer a recall | The same |
| `SIGNOUT` | Close the counter, once it's free | `OK` |

| Reception sends | To | Reply |
|-|-|-|
| `WALKIN MEMBERS` | Check in a walk-in | `OK N` |
| `APPOINTMENT HH:MM MEMBERS` | Check in a party that has an appointment today | `OK N` or `OK N late` |
| `BOOK REF YYYY-MM-DD HH:MM MEMBERS` | Add a booking | `OK` |
| `BOOKINGS [YYYY-MM-DD]` | See that date's bookings, or today's | A listing, as above |
| `ARRIVE REF [MEMBERS]` | Check in one of today's bookings | `OK N`, `OK N late` or `OK N already` |
| `CANCEL REF` | Remove a booking | `OK` |
| `RETURN N` | Put a deferred party back in the queue | `OK kept` or `OK late` |
| `LEAVE N` | Remove a party that's waiting or away | `OK` |
| `CLOSE COUNTER` | Close an abandoned counter, whose party goes back to its place | `OK` |
| `NEWDAY YYYY-MM-DD` | Empty an office whose date is ahead (see "If the date is wrong") | `OK` |
| `WAIT N` | Estimate the wait, allowing for today's expected bookings | `OK` and the minutes, rounded up |
| `WHY N` | Explain a party's position | A listing of sentences |
| `QUEUE` | See everyone | A listing, as below |

Each line of `QUEUE` is `N called COUNTER`, `N serving COUNTER`, `N waiting BAND` or `N away HH:MM`,
followed by MEMBERS. BAND is `due`, `nearly_due`, `walk_in` or `early`.

A clerk stays signed in, and keeps their party, if the connection drops or the server restarts. A
rejected request changes nothing. After `ERR down` (the disk failed) or no reply, it may or may not
have happened, so check with `SIGNIN`, `QUEUE` or `BOOKINGS` before you send it again. The listings
only show what has reached the disk, so while that's slow, they may not show the request yet. Look
again later, and if a party has been checked in twice, `LEAVE` its spare number.

There's room for 1,000 parties of up to 20 people, and counters 1 to 99. The server closes the
connection after `ERR auth`, `try_later`, `unknown`, `down`, `too_long` (a line over 1,024 bytes)
and `overloaded` (too many connections).

## If the date is wrong
While the machine's date is earlier than the queue's, the server can't know which is true, so it
stops work. Every request but `AUTH`, `QUEUE` and `NEWDAY` gets `ERR date` and changes nothing, and
the log gives both dates. `QUEUE` still lists everyone, but its bands and order go by the machine's
clock.

On `ERR date`, first check the machine's date and zone, and put them right. Once its date is the
queue's again, work goes on by itself, with every party and counter still there.

**Putting the clock or the zone right doesn't correct the times of parties that are in the office.**
Each keeps the instants that it was given, for its appointment, its arrival and any deadline.
- If the zone goes back an hour, an 11:00 appointment that has checked in becomes a 10:00 one. Send
  `LEAVE`, and check it in again.
- If a fast clock is put back, new walk-ins can go ahead of earlier ones. A clerk can call one who
  has been passed with `CALL N`.

**A correction to a later date than the queue's empties the office,** whether it's to the clock or
the zone. Check the parties in again from the log (see "Who was removed"), whose times aren't
corrected either.

If the machine is right and the queue's date is ahead, have reception send `NEWDAY` with today's
true date. That empties the office just as midnight does, even of parties whose deadlines haven't
come. Then clerks sign in again, and parties check in again.
`NEWDAY` gets `ERR not_behind` if the machine's date isn't earlier than the queue's, and otherwise
`ERR date` if the date given isn't the machine's.

A date that jumps ahead looks like a new day, so it still empties the office. The book is kept,
and a booking that was `here` is `left`, so it can `ARRIVE` again. But if the book is full, each new
`BOOK` meanwhile drops a booking whose date only looks past. A wrong time within the same date isn't
noticed.

## Who was removed
Whenever a new day or `NEWDAY` removes parties, the log (standard error) says who they were, so that
reception can check them in again. Times are in the zone that's in use as the lines are written.

    emptied the office: the queue's date was 2027-01-07, and the machine's was 2027-01-08
    removed party 1, lost, a walk-in from 09:00
    removed party 2, "renewal child", with an appointment at 09:30

A new day removes them at its first accepted command. Until then nothing is logged, and though
`QUEUE` lists nobody, putting the date back still restores everyone.

If a crash or a failed disk gets in the way, the lines are written at the next request, and may be
repeated. Send the log to a file, since a pipe that isn't being read can lose lines.
