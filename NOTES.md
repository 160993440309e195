# Notes

## Open questions
- Should the server refuse to start if the machine's zone is missing? Starting was to stay as it is,
  so it takes UTC, and if that's a later date, the office is emptied. So rule 21 only holds until a
  restart.

## Rules that must always hold
1. A party is called to only one counter at a time, and a counter has only one party.
2. A party is only called to a counter that handles all of its members' needs.
3. Arriving early never puts anyone ahead of an appointment that's already due, even by `CALL N`.
4. A deferred party that returns in time keeps its original priority. It's never given a deadline
   that's after midnight. Only an accepted `NEWDAY`, or moving the machine's clock or zone to a
   later date, may begin a new day before one.
5. A clerk is never told that nobody is waiting while someone whom they can serve is.
6. Nobody loses their number or their place because a connection drops or the server restarts.
7. Only the office's staff can see or change the queue, only reception can see or edit the book,
   and only a counter's own clerk can recall, serve or defer its party.
8. A party's members don't change, and nor does its deadline while it's away.
9. During a day, a party only goes by `DONE` or `LEAVE`, and no number is given twice.
10. While the machine's date is behind the queue's, nothing in the office or the book changes except
    by an accepted `NEWDAY`.
11. `NEWDAY` never empties an office whose date is the machine's.
12. No token under 16 bytes ever lets anyone in.
13. A deferred party's deadline isn't before its appointment, if that falls by the day's end.
14. A booking never has two parties in the office and is never served twice, and `here N` always
    names its own party.
15. A booking keeps its date, time and members, and only goes by `CANCEL` or to make room once its
    date is past. Midnight and `NEWDAY` remove none.
16. A booking that hasn't checked in never changes whom `CALL` gives.
17. `CALL N` calls party N or nobody, and everyone else stays in the same order.
18. Being called by number doesn't change a party's priority, so if it goes back to the queue, it
    has the place that it would have had after a plain `CALL`.
19. Plain `CALL` always goes by the queue's order, whoever has been called by number.
20. A running server goes by the same date and time as one that has just been started, whenever the
    machine's zone can be read.
21. A zone that can't be read never costs anyone their place.
22. Nobody is removed by a new day or `NEWDAY` without the log saying who, even after a crash, and
    the log names nobody who wasn't removed.
23. A party that's in the office keeps the instants that it was given, if the clock or zone changes.

## Other rules
- The office is never open at midnight. So it's emptied then even of a party that's being served,
  and `WAIT` doesn't allow for that.
- No walk-in passes a due appointment, however long it has waited, unless it's called by number.
- No counter is kept idle for a booking that hasn't come in, but estimates allow for each of today's
  that's `expected`.
- A booked time may have seconds, as `APPOINTMENT`'s may. They count for its order and its grace
  period, but aren't listed, so a `BOOK` that only differs in them gets `OK` and changes nothing.
- A booking counts toward its date's 500 whatever its state. Once it has gone from the book, its
  REF can be booked again.
- Parties with the same priority, such as two appointments for one time, go in order of their
  numbers.
- A party that's exactly at the end of a grace period is in time.
- A party may be deferred any number of times, and has a new deadline each time.
- A party that has lost its priority by returning late doesn't get it back.
- If a clock change repeats or skips an appointment's time, it's read as the later one.
- `TZ=/etc/localtime`, with or without a leading colon, follows the machine's zone. If `TZ` names a
  zone, that one's file is read for each request too.
- A zone that can't be read is logged once each time that it goes. A machine that has had no zone
  since the server started is in UTC, and that isn't logged.
- A party that came late for its appointment, or returned late, is logged as a walk-in from then.
- Tabs count as spaces in an empty line, as they do between words. A line of over 1,024 bytes gets
  `ERR too_long` even if it's only spaces.
- After a failed sync, commands get `ERR down` while the disk fails, even if the date is behind.
