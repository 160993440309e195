// What people come to the office for.

// `minutes` is how long the service usually takes, and is only used for estimates.
pub table Service | minutes: Int {
  first           | 15
  renewal         | 8
  child           | 12
  lost            | 15
  urgent          | 20
  collection      | 3
}

// One person in a party.
pub data Member { needs: List<Service> } where not needs.is_empty()

pub const max_members = 20

pub type Members = List<Member> where 1 <= it.size <= max_members

pub fn usual_time(members: Members) -> Duration {
  1m * members.sum(member => member.needs.sum(need => need.minutes))
}

// Writes services as the protocol does, as in "renewal+urgent".
pub fn list_text(services: [Service]) -> Text { services.map(service => service.name).join("+") }

pub fn members_text(members: Members) -> Text {
  members.map(member => list_text(member.needs)).join(" ")
}
