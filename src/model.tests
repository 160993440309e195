// Compares the commands with a plain model of README.md, which shares no code with them. The model
// counts in minutes since midnight.
import sim
import ./helpers { TestOffice }
import ./policy { Period, Policy }

type Place =
  | waiting
  | called(counter: Int, calls: Int)
  | serving(counter: Int)
  | away(deadline: Int)

type Person = List<Text>  // The services that they need.

// `minute` is the appointment's, or else when the party began to queue as a walk-in.
data Ticket {
  number: Int,
  people: List<Person>,
  is_booked: Bool,
  minute: Int,
  place: Place = :waiting,
}

data Desk { counter: Int, clerk: Text, offer: List<Text> }

data Periods { early: Int, late: Int, away: Int, family: Int }

data Model {
  periods: Periods,
  minute: Int = 9 * 60,
  issued: Int = 0,
  tickets: List<Ticket> = [],
  desks: List<Desk> = [],
}

fn clock(minute: Int) -> Text { "{(minute / 60).zero_pad(2)}:{(minute % 60).zero_pad(2)}" }

fn words(people: [Person]) -> Text { people.map(person => person.join("+")).join(" ") }

fn Desk.suits(self, ticket: Ticket) -> Bool {
  ticket.people.flat_map(person => person).all(need => @offer.has(need))
}

fn Ticket.is_at(self, counter: Int) -> Bool {
  match @place {
    :called(own, _) | :serving(own) => own == counter
    :waiting | :away(_) => false
  }
}

fn Model.desk_of(self, clerk: Str) -> Desk? { @desks.first_where(desk => desk.clerk == clerk) }

fn Model.held_at(self, counter: Int) -> Int? {
  @tickets.find_where(ticket => ticket.is_at(counter))
}

fn Model.index_of(self, number: Int) -> Int? {
  @tickets.find_where(ticket => ticket.number == number)
}

fn Model.waiting_in_order(self) -> List<Ticket> {
  waiting = @tickets.filter(ticket => ticket.place is :waiting)
  booked = waiting.filter(ticket => ticket.is_booked).sorted_by(ticket => ticket.minute)
  walk_ins = waiting
    .filter(ticket => not ticket.is_booked)
    .sorted_by(ticket => ticket.minute - if ticket.people.size > 1 { @periods.family } else { 0 })
  booked.filter(ticket => ticket.minute - @minute <= @periods.early)
    + walk_ins
    + booked.filter(ticket => ticket.minute - @minute > @periods.early)
}

// ## The commands, which each return the whole reply

fn Model.check_in(edit self, booked: Int?, people: List<Person>) -> Text {
  @issued += 1
  is_booked = booked is some(minute) and @minute - minute <= @periods.late
  minute = if is_booked { booked else panic("it's booked") } else { @minute }
  @tickets.push(Ticket { number: @issued, people, is_booked, minute })
  if booked is not none and not is_booked { "OK {@issued} late" } else { "OK {@issued}" }
}

fn Model.sign_in(edit self, desk: Desk) -> Text {
  if @desks.any(other => other.counter == desk.counter and other.clerk != desk.clerk) {
    return "ERR taken"
  }

  if @desks.any(other => other.counter != desk.counter and other.clerk == desk.clerk) {
    return "ERR signed_in"
  }

  var reply: Text = "OK free"
  if @held_at(desk.counter) is some(index) {
    ticket = @tickets[index]
    if not desk.suits(ticket) { return "ERR busy" }
    stage = if ticket.place is :serving(_) { "serving" } else { "called" }
    reply = "OK {stage} {ticket.number} {words(ticket.people)}"
  }

  @desks.retain(other => other.counter != desk.counter)
  @desks.push(desk)
  reply
}

fn Model.sign_out(edit self, clerk: Str) -> Text {
  desk = @desk_of(clerk) else return "ERR closed"
  if @held_at(desk.counter) is not none { return "ERR busy" }
  @desks.retain(other => other.clerk != clerk)
  "OK"
}

fn Model.close(edit self, counter: Int) -> Text {
  if not @desks.any(desk => desk.counter == counter) { return "ERR closed" }
  @desks.retain(desk => desk.counter != counter)
  if @held_at(counter) is some(index) { @tickets[index].place = :waiting }
  "OK"
}

fn Model.call(edit self, clerk: Str) -> Text {
  desk = @desk_of(clerk) else return "ERR closed"
  if @held_at(desk.counter) is not none { return "ERR busy" }
  next = @waiting_in_order().first_where(ticket => desk.suits(ticket)) else return "OK none"
  for edit ticket in @tickets {
    if ticket.number == next.number { ticket.place = :called(desk.counter, 1) }
  }

  "OK {next.number} {words(next.people)}"
}

// `action` is RECALL, SERVE, DONE, or the reason for a DEFER.
fn Model.act(edit self, clerk: Str, action: Str, number: Int) -> Text {
  desk = @desk_of(clerk) else return "ERR closed"
  index = @index_of(number) else return "ERR missing"
  ticket = @tickets[index]
  if not ticket.is_at(desk.counter) { return "ERR not_yours" }
  match (action, ticket.place) {
    ("RECALL" | "SERVE" | "absent", :serving(_)) => "ERR serving"
    ("DONE", :called(_, _)) => "ERR not_serving"
    ("absent", :called(_, 1)) => "ERR recall_first"
    ("RECALL", :called(_, calls)) => {
      @tickets[index].place = :called(desk.counter, calls + 1)
      "OK {calls + 1}"
    }
    ("SERVE", _) => {
      @tickets[index].place = :serving(desk.counter)
      "OK"
    }
    ("DONE", _) => {
      _ = @tickets.remove(index)
      "OK"
    }
    else => {
      appointment_ends = if ticket.is_booked { ticket.minute + @periods.late } else { 0 }
      deadline = max(@minute + @periods.away, appointment_ends)
      @tickets[index].place = :away(deadline)
      "OK {clock(deadline)}"
    }
  }
}

fn Model.come_back(edit self, number: Int) -> Text {
  edit ticket = @tickets[@index_of(number) else return "ERR missing"]
  :away(deadline) = ticket.place else return "ERR not_away"
  ticket.place = :waiting
  if @minute <= deadline { return "OK kept" }
  ticket.is_booked = false
  ticket.minute = @minute
  "OK late"
}

fn Model.leave(edit self, number: Int) -> Text {
  index = @index_of(number) else return "ERR missing"
  if @tickets[index].place is not :waiting | :away(_) { return "ERR at_counter" }
  _ = @tickets.remove(index)
  "OK"
}

// ## Random days

fn some_services(draws: Int) -> List<Text> {
  var services = List<Text>()
  for _ in 0..=Sim.below(draws) {
    services.push_unique(sim.one_of(["lost", "child", "collection"]))
  }

  services
}

fn some_people() -> List<Person> {
  List.filled_by(sim.one_of([1, 1, 2, 3]), _ => some_services(3))
}

// Steps and appointments are mostly 5 minutes apart, so these often end exactly at one.
fn some_period() -> Int { sim.one_of([0, 1, 5, 10, 15, 30, 45]) }

// Takes one random step in both, and returns the office's reply and the model's.
fn step(edit office: TestOffice, edit model: Model) -> (Text, Text) {
  clerk = sim.one_of(["ann", "bob", "cy"])

  // These are usually the clerk's own counter and party, or few commands would succeed.
  var counter = 1 + Sim.below(4), number = 1 + Sim.below(model.issued + 1)
  if model.desk_of(clerk) is some(desk) and Sim.below(5) > 0 {
    counter = desk.counter
    if model.held_at(counter) is some(index) { number = model.tickets[index].number }
  }

  match Sim.below(28) {
    0..=1 => {
      people = some_people()
      (office.reception("WALKIN {words(people)}"), model.check_in(none, people))
    }
    2..=3 => {
      (booked, people) = (model.minute - 20 + 5 * Sim.below(12), some_people())
      (
        office.reception("APPOINTMENT {clock(booked)} {words(people)}"),
        model.check_in(booked, people),
      )
    }
    4..=7 => {
      offer = some_services(12)
      (
        office.clerk(clerk, "SIGNIN {counter} {offer.join("+")}"),
        model.sign_in(Desk { counter, clerk, offer }),
      )
    }
    8..=13 => (office.clerk(clerk, "CALL"), model.call(clerk))
    14..=19 => {
      verb = sim.one_of(["RECALL", "SERVE", "DONE"])
      (office.clerk(clerk, "{verb} {number}"), model.act(clerk, verb, number))
    }
    20..=22 => {
      reason = sim.one_of(["photo", "papers", "absent"])
      (office.clerk(clerk, "DEFER {number} {reason}"), model.act(clerk, reason, number))
    }
    23..=24 => {
      away = model.tickets.first_where(ticket => ticket.place is :away(_))?.number else number
      (office.reception("RETURN {away}"), model.come_back(away))
    }
    25 => (office.reception("LEAVE {number}"), model.leave(number))
    26 => (office.clerk(clerk, "SIGNOUT"), model.sign_out(clerk))
    else => (office.reception("CLOSE {counter}"), model.close(counter))
  }
}

fn as_period(minutes: Int) -> Period { 1m * minutes }

test "the office agrees with the model, in its replies and in the order of its queue" {
  simulate(() => {
    periods = Periods {
      early: some_period(),
      late: some_period(),
      away: some_period(),
      family: some_period(),
    }

    policy = Policy {
      early_grace: as_period(periods.early),
      late_grace: as_period(periods.late),
      return_grace: as_period(periods.away),
      family_head_start: as_period(periods.family),
    }

    var office = TestOffice { policy }, model = Model { periods }
    for _ in 0..150 {
      model.minute += sim.one_of([0, 0, 1, 5, 5])
      office.set_time(clock(model.minute))
      (reply, expected) = step(edit office, edit model)
      expect reply == expected

      listing = office.reception("QUEUE").lines().map(line => copy line)
      expect listing[0] == "OK {model.tickets.size}"
      expect listing
          .filter(line => line.contains(" waiting "))
          .map(line => line.cut(' ').0.to_int())
        == model.waiting_in_order().map(ticket => some(ticket.number))
    }
  })
}
