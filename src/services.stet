// What people come to the office for.

pub table Service | minutes: Int {
  first           | 15
  renewal         | 8
  child           | 12
  lost            | 15
  urgent          | 20
  collection      | 3
}

// One person in a party.
pub data Member { needs: List<Service> } where not needs.is_empty()

pub const max_members = 20

pub type Members = List<Member> where 1 <= it.size <= max_members
