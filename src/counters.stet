// A counter is open for as long as a clerk is signed in to it, whether or not they're connected.
import ./services { Members, Service }

pub type CounterId = Int where 1 <= it <= 99

pub data Counter { clerk: Text, services: List<Service> }

pub fn Counter.can_serve(self, members: Members) -> Bool {
  claim result == every member in members {
    every need in member.needs { @services.has(need) }
  }

  members.all(member => member.needs.all(need => @services.has(need)))
}
