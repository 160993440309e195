// Why a request was rejected.
import time

// The client gets "ERR" and the case's name.
pub type Rejection =
  | auth          // The connection didn't begin with AUTH and a valid token.
  | try_later     // Too many wrong tokens have come from this address.
  | forbidden     // The command is for the other role.
  | empty         // The line has no words.
  | unknown       // There's no such command.
  | args          // It has the wrong number of arguments, or one is malformed.
  | service       // There's no such service.
  | full          // The waiting room is full, or the book is, or that date in it.
  | taken         // Another clerk is signed in to that counter.
  | signed_in     // The clerk is signed in to another counter.
  | closed        // The clerk isn't signed in, or nobody is signed in to that counter.
  | busy          // The counter has a party.
  | missing       // No party in the office has that number, or no booking has that reference.
  | not_yours     // The party isn't at this clerk's counter.
  | serving       // The party is already being served.
  | not_serving   // The party has been called, but isn't being served yet.
  | at_counter    // The party is at a counter.
  | recall_first  // A party can't be marked absent until it has been recalled.
  | not_away      // The party hasn't been deferred.
  | not_waiting   // The party is at a counter, or away.
  | cannot_call   // This counter can't serve the party, or it's early and would pass a due one.
  | no_counter    // No open counter can serve the party.
  | not_behind    // NEWDAY was sent, but the machine's date isn't behind the queue's.
  | booked        // That reference is in the book, with another date, time or members.
  | past          // The date to be booked is before today.
  | not_today     // The booking is for another date.
  | used          // The booking's party has been served, or for CANCEL, is in the office.

// The machine's date is behind the queue's, and the request isn't a NEWDAY that confirms it. The
// client gets "ERR date", and the log gets the dates.
pub data WrongDate { machine: time.Date, queue: time.Date }
