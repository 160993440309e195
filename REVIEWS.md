# Reviews

## 2027-01-07, of afbb771
No bug found.

### What was tried
These ran on the built server, except that clock steps and disk faults ran `main` in a simulation.
- 40,000 random requests over 80 days, with varied grace periods and kills in between. Each reply
  matched a separate model, including `CALL N`, `WAIT`, `QUEUE` and `BOOKINGS`. It left out `WHY`,
  which was read by hand.
- Odd spacing, numbers, times, dates and REFs, a line cut off by a dropped connection, strangers,
  the other role's token, and odd token lists and zones.
- Midnight with parties at a counter and away, a failing disk, a slow one, a kill under load, and
  data saved by a build from before the book.
- A second server on the same folder, directly and through a link. It refuses to start.
- 98 clerks calling one number at once, of whom one got it. With a full room, 500 bookings and 99
  counters, `WAIT` took under a second, and didn't hold up a clerk.

### For the owner to decide
README.md or NOTES.md names each of the first six. Each was tried, and could hurt someone.
1. **A date that jumps ahead loses the queue.** With three parties waiting, the date went a day
   ahead, and one `SIGNIN` emptied the office, with nothing in the log. Once the date was put right,
   `QUEUE` gave `OK 0`, and after `NEWDAY`, number 1 was given again to someone else. With a full
   book, one `BOOK` meanwhile also dropped a booking for the true today, whose `ARRIVE` then got
   `ERR missing`. Should emptying an office that has parties in it be confirmed, or at least logged?
2. **Putting the time right doesn't put the queue right.** At 09:00, with the clock an hour fast,
   `WALKIN` gave `OK 1`, and `APPOINTMENT 09:30` gave `OK 2 late`. After the clock was corrected,
   party 2 was still a walk-in, and a newcomer went ahead of both. Correcting the zone instead moves
   appointments: after a restart in a zone an hour back, `WHY` gave an 11:00 one as 10:00.
3. **An urgent party that's early can be refused where a walk-in isn't** (the open question in
   NOTES.md). After `APPOINTMENT 08:55 renewal`, `APPOINTMENT 11:00 urgent` and `WALKIN urgent`,
   `CALL 2` at a `renewal+urgent` counter got `ERR cannot_call`, and `CALL 3` was accepted. Another
   counter was free to take party 1. Reception's way round is `LEAVE` and `WALKIN`.
4. **Nothing slows down guesses at a token on the office's network.** 500 wrong ones were answered
   in 0.05 s, and `xxxxxxxxxxxxxxxx` is accepted as a token at startup. Random tokens are safe.
5. **A check-in that's sent again can make two parties.** On a slow disk, `WALKIN` got no reply in
   10 s, and `QUEUE` gave `OK 0`. It was sent again, and later both were in the queue.
6. **Midnight drops a party that's being served.** Its clerk's `DONE` got `ERR closed`, and its
   booking was listed as `left`. That only matters if the office is ever open then.
7. **README.md says nothing of backups,** though the folder holds the whole book. The server refused
   to start on most damage to its data, and asked for a backup. But when its log of changes was cut
   in half after a kill, it started with 35 of 100 parties, and only logged the broken last line.
   When the folder was swapped for a copy while in use, one more `WALKIN` was confirmed before
   `ERR down` began, and the copy didn't have it. Both are the store library's behavior.

### What's called proved
In a scratch copy, `stet prove` still passed with all of these slips at once:
- `CALL` and `CALL N` reply with the wrong number. Their claims share `call_reply` with the code.
- `ARRIVE REF MEMBERS` ignores MEMBERS. The claims on `arrive` don't cover its caller.
- `QUEUE` is ordered as of an hour later, and `BOOKINGS` is told that nobody is in the office.
- Clerks' tokens are taken for reception's, and reception's for clerks'.

The committed program gets all of these right, but only tests would keep it so.

## 2027-01-07, second review, of 8beb3f2
One bug found.

### Bug: putting the machine's zone right doesn't end `ERR date`
This ran `main` in a simulation, with `TZ` unset and real zone files as the simulated machine's own.
The clock is right throughout.

**Input.** In Sydney, at 09:00 on 2027-03-02, `WALKIN lost` gives `OK 1`. The server is restarted
with the machine's zone wrongly UTC, where it's still 03-01, so `WALKIN lost` rightly gets
`ERR date`. The machine's zone is put back to Sydney, with the server still running. Half an hour
later, on a new connection, reception sends `WALKIN lost`.

**The right answer** is `OK 2`. README.md says to "check the machine's date and zone, and put them
right. Once its date is the queue's again, work goes on by itself", and that times are in the
machine's zone. It mentions no restart.

**What it did.** `WALKIN lost`, `WAIT 1` and `NEWDAY 2027-03-02` all got `ERR date`, and the log
said "the machine's date is 2027-03-01", which it no longer was. Each of these was tried next:
- `NEWDAY 2027-03-01`, the date in the log, got `OK`, and party 1 was lost. That emptied an office
  whose date was the machine's, against rule 11 in NOTES.md.
- Left alone until 11:00, it took requests again, but in UTC. `APPOINTMENT 11:00 lost` was listed as
  `early` and not `due`, `CALL` gave the walk-in ahead of it, and `DEFER 1 photo` gave `OK 00:30`.
- After a restart, `WALKIN lost` gave `OK 2`. That's the way round.

It can also happen with no `ERR date` to warn anyone. A server was started in UTC, and the machine
was then set to Sydney. Two parties checked in at 10:50, and at 11:01 `QUEUE` gave `OK 0` and the
next `WALKIN` got number 1 again. With Berlin instead, at 10:01 a walk-in was called ahead of a
10:00 appointment.

### What else was tried
These all gave the right answers. They ran on the built server, except the one on `WAIT`.
- `WHY`, which the first review only read by hand. 96,000 replies, over 150 random offices with
  varied periods, matched a separate model word for word.
- Whether `WAIT` comes true. In 300 random offices with bookings and unlike counters, the day was
  played out by the real commands, and all 5,985 answers were right to the minute.
- Daylight saving beginning and ending while the server runs, at 10:00 and at midnight.
- Thousands of requests sent at once, half-closed connections, CR LF, lines of 1,023 to 1,025 bytes,
  an HTTP request, and a flood after a line that closes the connection.
- 50 desks asking for the largest `WAIT` or listing at once, 20 that stopped reading, 300 silent
  strangers, and a log that nobody reads. Staff were still answered.
- 120,000 parties in one day, in a steady 8 MB of memory. A data file that couldn't grow, after
  which every confirmed booking was still there. SIGTERM, SIGINT and SIGHUP.
- Odd periods, and a data folder that holds other files, is inside another, or is a broken link.

### For the owner to decide
These are beside the first review's seven.
1. **Starting the server from another folder opens an empty office and book,** since `data` is a
   relative path. `ARRIVE` of a saved booking got `ERR missing`, and number 1 was given again. Only
   the log warns of it. With `DATA_THERE=1` it refused to start, but README.md doesn't mention that.
2. **A booked party that's checked in by `APPOINTMENT` is counted twice.** README.md says that this
   doesn't touch the book, but not what follows. The next walk-in's `WAIT` was 80 and not 40, and
   was still 40 once the room was otherwise empty. The booking could then `ARRIVE` as well.
3. **An empty line closes the connection,** with `ERR unknown`. Staff who type their requests have
   to connect and send `AUTH` again after a stray Enter.
4. **After the clock goes back by under a minute, commands and listings briefly disagree** (seen in
   a simulation). After a step of 50 s, `QUEUE` listed an appointment as `early`, behind a walk-in,
   but `CALL` gave the appointment. After a step back across midnight and an accepted `NEWDAY`, one
   `WALKIN` got `OK 1` and the next got `ERR date`. A minute later it worked, and nobody was lost.
