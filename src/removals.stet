// Tells the log who was in the office when it was emptied, so that reception can rebuild the queue.
import time
import ./office { Office }
import ./queue { Entry }
import ./services { members_text }

pub data Removal { queue_date: time.Date, machine_date: time.Date, parties: List<Entry> }

pub fn Removal.log(self, office: Office) {
  Log.line(
    "emptied the office: the queue's date was {@queue_date}, and the machine's was {@machine_date}"
  )
  for (number, party) in @parties {
    priority: LogLine = match party.priority {
      :appointment(time) => "with an appointment at {office.clock_text(time)}"
      :walk_in(_, since) => "a walk-in from {office.clock_text(since)}"
    }

    Log.line("removed party {number}, {members_text(party.members)}, {priority}")
  }
}
