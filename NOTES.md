# Notes

## Open questions
None.

## Rules that must always hold
1. A party is called to only one counter at a time, which handles all of its members' needs, and a
   counter has only one party.
2. Arriving early never puts anyone ahead of an appointment that's already due, even by `CALL N`.
3. Plain `CALL` always goes by the queue's order, and never tells a clerk that nobody is waiting
   while someone whom they can serve is. `CALL N` calls party N or nobody. Neither a call by number
   nor a booking that hasn't checked in changes that order, so a party that was called by number
   goes back to the place that it would have had after a plain `CALL`.
4. A deferred party that returns in time keeps its original priority. Its deadline doesn't change
   while it's away, is never after midnight, and isn't before its appointment, if that falls by the
   day's end. Only an accepted `NEWDAY`, or moving the machine's clock or zone to a later date, may
   begin a new day before a deadline.
5. A party's members don't change, and it keeps the instants that it was given if the clock or zone
   changes.
6. During a day, a party only goes by `DONE` or `LEAVE`, and no number is given twice. Nobody loses
   their number or their place because a connection drops or the server restarts.
7. Only the office's staff can see or change the queue, only reception can see or edit the book,
   and only a counter's own clerk can recall, serve or defer its party. No token under 16 bytes ever
   lets anyone in.
8. While the machine's date is behind the queue's, nothing in the office or the book changes except
   by an accepted `NEWDAY`, which never empties an office whose date is the machine's.
9. Nobody is removed by a new day or `NEWDAY` without the log saying who, even after a crash, and
   the log names nobody who wasn't removed.
10. A running server goes by the same date and time as one that has just been started, whenever the
    machine's zone can be read. While it's running, a zone that can't be read never costs anyone
    their place. A server that's started with no zone takes UTC, since some machines never have one,
    and that empties the office if it's a later date.
11. A booking never has two parties in the office and is never served twice, and `here N` always
    names its own party.
12. A booking keeps its date, time and members, and only goes by `CANCEL` or to make room once its
    date is past. Midnight and `NEWDAY` remove none.

## Other rules
- The office is never open at midnight. So it's emptied then even of a party that's being served,
  and `WAIT` doesn't allow for that.
- Parties with the same priority, such as two appointments for one time, go in order of their
  numbers.
- A party that's exactly at the end of a grace period is in time.
- A party may be deferred any number of times, and has a new deadline each time.
- A party that has lost its priority by returning late doesn't get it back.
- A booking counts toward its date's 500 whatever its state. Once it has gone from the book, its
  REF can be booked again.
- If a clock change repeats or skips an appointment's time, it's read as the later one.
- `TZ=/etc/localtime`, with or without a leading colon, follows the machine's zone. If `TZ` names a
  zone, that one's file is read for each request too.
- A zone that can't be read is logged again each time that it goes, but not on a machine that has
  had none since the server started.
- A party that came late for its appointment, or returned late, is logged as a walk-in from then.
- Tabs count as spaces, both between words and in an empty line. A line of over 1,024 bytes gets
  `ERR too_long` even if it's only spaces.
- After a failed sync, commands get `ERR down` while the disk fails, even if the date is behind.
