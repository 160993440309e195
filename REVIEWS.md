# Reviews

## 2027-01-07, of afbb771
No bug found.

### What was tried
These ran on the built server, except that clock steps and disk faults ran `main` in a simulation.
- 40,000 random requests over 80 days, with varied grace periods and kills in between. Each reply
  matched a separate model, including `CALL N`, `WAIT`, `QUEUE` and `BOOKINGS`. It left out `WHY`,
  which was read by hand.
- Odd spacing, numbers, times, dates and REFs, a line cut off by a dropped connection, strangers,
  the other role's token, and odd token lists and zones.
- Midnight with parties at a counter and away, a failing disk, a slow one, a kill under load, and
  data saved by a build from before the book.
- A second server on the same folder, directly and through a link. It refuses to start.
- 98 clerks calling one number at once, of whom one got it. With a full room, 500 bookings and 99
  counters, `WAIT` took under a second, and didn't hold up a clerk.

### For the owner to decide
README.md or NOTES.md names each of the first six. Each was tried, and could hurt someone.
1. **A date that jumps ahead loses the queue.** With three parties waiting, the date went a day
   ahead, and one `SIGNIN` emptied the office, with nothing in the log. Once the date was put right,
   `QUEUE` gave `OK 0`, and after `NEWDAY`, number 1 was given again to someone else. With a full
   book, one `BOOK` meanwhile also dropped a booking for the true today, whose `ARRIVE` then got
   `ERR missing`. Should emptying an office that has parties in it be confirmed, or at least logged?
2. **Putting the time right doesn't put the queue right.** At 09:00, with the clock an hour fast,
   `WALKIN` gave `OK 1`, and `APPOINTMENT 09:30` gave `OK 2 late`. After the clock was corrected,
   party 2 was still a walk-in, and a newcomer went ahead of both. Correcting the zone instead moves
   appointments: after a restart in a zone an hour back, `WHY` gave an 11:00 one as 10:00.
3. **An urgent party that's early can be refused where a walk-in isn't** (the open question in
   NOTES.md). After `APPOINTMENT 08:55 renewal`, `APPOINTMENT 11:00 urgent` and `WALKIN urgent`,
   `CALL 2` at a `renewal+urgent` counter got `ERR cannot_call`, and `CALL 3` was accepted. Another
   counter was free to take party 1. Reception's way round is `LEAVE` and `WALKIN`.
4. **Nothing slows down guesses at a token on the office's network.** 500 wrong ones were answered
   in 0.05 s, and `xxxxxxxxxxxxxxxx` is accepted as a token at startup. Random tokens are safe.
5. **A check-in that's sent again can make two parties.** On a slow disk, `WALKIN` got no reply in
   10 s, and `QUEUE` gave `OK 0`. It was sent again, and later both were in the queue.
6. **Midnight drops a party that's being served.** Its clerk's `DONE` got `ERR closed`, and its
   booking was listed as `left`. That only matters if the office is ever open then.
7. **README.md says nothing of backups,** though the folder holds the whole book. The server refused
   to start on most damage to its data, and asked for a backup. But when its log of changes was cut
   in half after a kill, it started with 35 of 100 parties, and only logged the broken last line.
   When the folder was swapped for a copy while in use, one more `WALKIN` was confirmed before
   `ERR down` began, and the copy didn't have it. Both are the store library's behavior.

### What's called proved
In a scratch copy, `stet prove` still passed with all of these slips at once:
- `CALL` and `CALL N` reply with the wrong number. Their claims share `call_reply` with the code.
- `ARRIVE REF MEMBERS` ignores MEMBERS. The claims on `arrive` don't cover its caller.
- `QUEUE` is ordered as of an hour later, and `BOOKINGS` is told that nobody is in the office.
- Clerks' tokens are taken for reception's, and reception's for clerks'.

The committed program gets all of these right, but only tests would keep it so.
