# Passport Counter Caller

A TCP server that tells passport clerks whom to call next. Reception checks parties in, each clerk
signs in with the services that their counter handles, and the server chooses among appointments,
walk-ins, families and people who were sent away to fix their papers. The queue is saved on disk.

## Running it

    stet build
    export CLERKS=ann:ann-example-token,bob:bob-example-token
    export RECEPTION=rita:rita-example-token
    tmp/main --listen 127.0.0.1:7000

For real use, make each token with `openssl rand -hex 16`. Connections aren't encrypted, so keep
them on the office's own network. Times are in the machine's zone, or the one in `TZ`.

| Option | Default | |
|-|-|-|
| `--data` | `data` | The folder that holds the queue |
| `--early-grace` | `5m` | How long before its time an appointment passes the walk-ins |
| `--late-grace` | `10m` | How late a party may be and still keep its appointment |
| `--return-grace` | `30m` | How long a deferred party may be away and keep its priority |
| `--family-head-start` | `10m` | How much earlier a walk-in family counts as having come |

Here are reception and a clerk, each on a connection of their own, at 09:00:

    > AUTH reception rita-example-token
    OK rita
    > WALKIN renewal child+urgent
    OK 1
    > APPOINTMENT 08:55 renewal
    OK 2
                                              > AUTH clerk ann-example-token
                                              OK ann
                                              > SIGNIN 3 renewal+child+urgent
                                              OK free
    > WAIT 1
    OK 8
    > WHY 1
    OK 4
    Position 2 of 2.
    Walked in at 09:00. As a family, counts from 08:50.
    Ahead: 1 appointment that's due.
    Can be served at counter 3.
                                              > CALL
                                              OK 2 renewal
                                              > DEFER 2 photo
                                              OK 09:30
    > RETURN 2
    OK kept

## Who is called next
A counter gets the first waiting party whose members' needs it can all handle, in this order:

1. Appointments that are due, and then those within the early grace period, by their time.
2. Walk-ins, by when they came. A party of two or more is a family, and gets the head start.
3. Appointments that are further off, by their time.

A party that misses its appointment's late grace period queues as a walk-in from when it came.

A deferred party has the return grace period to come back to its priority. If it has an
appointment, it also has until that one's late grace period ends. After that it queues as a walk-in
from when it returns.

At midnight the office is emptied, every counter is closed, and numbers start again from 1.

## The protocol
A request is one line of words. A reply is `OK …` or `ERR word`, and
[src/rejection.stet](src/rejection.stet) explains those words. A listing is `OK n` and then n lines.
A connection begins with `AUTH clerk TOKEN` or `AUTH reception TOKEN`.

The services, with the minutes that estimates allow for each, are `first` (15), `renewal` (8),
`child` (12), `lost` (15), `urgent` (20) and `collection` (3). SERVICES joins some with `+`, and
MEMBERS has one such word for each person. N is a party's number.

| A clerk sends | To | Reply |
|-|-|-|
| `SIGNIN COUNTER SERVICES` | Open a counter, change its services or see whom it has | `OK free`, `OK called N MEMBERS` or `OK serving N MEMBERS` |
| `CALL` | Call the next party | `OK N MEMBERS` or `OK none` |
| `RECALL N` | Call it again | `OK` and the number of calls |
| `SERVE N` | Start serving it | `OK` |
| `DONE N` | Finish serving it | `OK` |
| `DEFER N photo`, `DEFER N papers` | Send it away | `OK HH:MM`, its deadline |
| `DEFER N absent` | Pass over a party that didn't answer a recall | The same |
| `SIGNOUT` | Close the counter, once it's free | `OK` |

| Reception sends | To | Reply |
|-|-|-|
| `WALKIN MEMBERS` | Check in a walk-in | `OK N` |
| `APPOINTMENT HH:MM MEMBERS` | Check in a party that has an appointment today | `OK N` or `OK N late` |
| `RETURN N` | Put a deferred party back in the queue | `OK kept` or `OK late` |
| `LEAVE N` | Remove a party that's waiting or away | `OK` |
| `CLOSE COUNTER` | Close an abandoned counter, whose party goes back to its place | `OK` |
| `WAIT N` | Estimate the wait, if nobody else arrives or returns | `OK` and the minutes, rounded up |
| `WHY N` | Explain a party's position | A listing of sentences |
| `QUEUE` | See everyone | A listing, as below |

Each line of `QUEUE` is `N called COUNTER`, `N serving COUNTER`, `N waiting BAND` or `N away HH:MM`,
followed by MEMBERS. BAND is `due`, `nearly_due`, `walk_in` or `early`.

A clerk stays signed in, and keeps their party, if the connection drops or the server restarts. A
rejected request changes nothing. After `ERR down` (the disk failed) or no reply, it may or may not
have happened, so check with `SIGNIN` or `QUEUE` before you send it again.

There's room for 1,000 parties of up to 20 people, and counters 1 to 99. The server closes the
connection after `ERR auth`, `try_later`, `unknown`, `down`, `too_long` (a line over 1,024 bytes)
and `overloaded` (too many connections).

## What's proved
These hold for every change that's saved, if the library's store works as its authors say:
- A party is at one counter at most, and doesn't go to another without first leaving that one.
- A counter has one party at most, and handles every need of every member of it.
- A party's priority doesn't change during the day, unless it's away past its deadline.

These are proved of the functions in src/state.stet that call, defer and bring back a party:
- While a due appointment is waiting that a counter could serve, that counter calls nobody but an
  appointment for that time or earlier.
- A counter that's open and free always gets a party, if one that it can serve is waiting.
- A deferred party's deadline allows the whole return grace period, and is never before its
  appointment's late grace period ends. If it's back by then, it's waiting again with the priority
  that it had.

It's also proved that a party that arrives before its late grace period ends is given its
appointment's priority.

## What's only tested
- That each command calls the right function, with the right times and grace periods.
- The rest of the order, and the rules for recalls and late returns. These are compared with a plain
  model on random days.
- Estimates, explanations, local times and the start of a new day.
- Tokens, roles, and that a clerk can only act on their own party.
- That what was confirmed survives a crash or a power failure, and that clerks can act at once.
