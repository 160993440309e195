// Compares the commands with a plain model of README.md, which shares no code with them. The model
// counts in minutes since midnight, and uses the default grace periods.
import sim
import ./helpers { TestOffice }

type Place = waiting | called(clerk: Int, calls: Int) | serving(clerk: Int) | away(deadline: Int)

// `minute` is the appointment's, or else when the party began to queue as a walk-in.
data Ticket {
  number: Int,
  needs: List<Text>,
  is_booked: Bool,
  minute: Int,
  place: Place = :waiting,
}

// Each clerk has a number, and always signs in to the counter with that number.
data Model {
  minute: Int = 9 * 60,
  issued: Int = 0,
  tickets: List<Ticket> = [],
  offers: Map<Int, List<Text>> = Map(),
}

fn clock(minute: Int) -> Text { "{(minute / 60).zero_pad(2)}:{(minute % 60).zero_pad(2)}" }

fn Ticket.is_with(self, clerk: Int) -> Bool {
  match @place {
    :called(owner, _) | :serving(owner) => owner == clerk
    :waiting | :away(_) => false
  }
}

fn Model.held_by(self, clerk: Int) -> Int? { @tickets.find_where(ticket => ticket.is_with(clerk)) }

fn Model.waiting_in_order(self) -> List<Ticket> {
  waiting = @tickets.filter(ticket => ticket.place is :waiting)
  booked = waiting.filter(ticket => ticket.is_booked).sorted_by(ticket => ticket.minute)
  walk_ins = waiting
    .filter(ticket => not ticket.is_booked)
    .sorted_by(ticket => if ticket.needs.size > 1 { ticket.minute - 10 } else { ticket.minute })
  booked.filter(ticket => ticket.minute - @minute <= 5)
    + walk_ins
    + booked.filter(ticket => ticket.minute - @minute > 5)
}

// Each of these returns the reply, or none for a rejection.

fn Model.check_in(edit self, booked: Int?, needs: List<Text>) -> Text? {
  @issued += 1
  is_booked = booked is some(minute) and @minute - minute <= 10
  minute = if is_booked { booked else panic("it's booked") } else { @minute }
  @tickets.push(Ticket { number: @issued, needs, is_booked, minute })
  if booked is not none and not is_booked { "OK {@issued} late" } else { "OK {@issued}" }
}

fn Model.sign_in(edit self, clerk: Int, offer: List<Text>) -> Text? {
  var reply: Text = "OK free"
  if @held_by(clerk) is some(index) {
    ticket = @tickets[index]
    if ticket.needs.any(need => not offer.has(need)) { return none }
    stage = if ticket.place is :serving(_) { "serving" } else { "called" }
    reply = "OK {stage} {ticket.number} {ticket.needs.join(" ")}"
  }

  @offers[clerk] = offer
  reply
}

fn Model.close(edit self, clerk: Int) -> Text? {
  _ = try @offers.swap_remove(clerk)
  if @held_by(clerk) is some(index) { @tickets[index].place = :waiting }
  "OK"
}

fn Model.call(edit self, clerk: Int) -> Text? {
  offer = try @offers.get(clerk)
  if @held_by(clerk) is not none { return none }
  for next in @waiting_in_order() {
    if next.needs.any(need => not offer.has(need)) { continue }
    for edit ticket in @tickets {
      if ticket.number == next.number { ticket.place = :called(clerk, 1) }
    }

    return "OK {next.number} {next.needs.join(" ")}"
  }

  "OK none"
}

fn Model.act(edit self, clerk: Int, verb: Str, number: Int) -> Text? {
  index = try @held_by(clerk)
  ticket = @tickets[index]
  if ticket.number != number { return none }
  match (verb, ticket.place) {
    ("RECALL", :called(_, calls)) => {
      @tickets[index].place = :called(clerk, calls + 1)
      "OK {calls + 1}"
    }
    ("SERVE", :called(_, _)) => {
      @tickets[index].place = :serving(clerk)
      "OK"
    }
    ("DONE", :serving(_)) => {
      _ = @tickets.remove(index)
      "OK"
    }
    else => none
  }
}

fn Model.defer(edit self, clerk: Int, number: Int, reason: Str) -> Text? {
  edit ticket = @tickets[try @held_by(clerk)]
  was_recalled = ticket.place is :called(_, calls) and calls > 1
  if ticket.number != number or (reason == "absent" and not was_recalled) { return none }
  deadline = max(@minute + 30, if ticket.is_booked { ticket.minute + 10 } else { 0 })
  ticket.place = :away(deadline)
  "OK {clock(deadline)}"
}

fn Model.come_back(edit self, number: Int) -> Text? {
  edit ticket = @tickets[try @tickets.find_where(other => other.number == number)]
  :away(deadline) = ticket.place else return none
  ticket.place = :waiting
  if @minute <= deadline { return "OK kept" }
  ticket.is_booked = false
  ticket.minute = @minute
  "OK late"
}

fn Model.leave(edit self, number: Int) -> Text? {
  index = try @tickets.find_where(ticket => ticket.number == number)
  if @tickets[index].place is not :waiting | :away(_) { return none }
  _ = @tickets.remove(index)
  "OK"
}

fn some_services(most: Int) -> List<Text> {
  List.filled_by(1 + Sim.below(most), _ => sim.one_of(["lost", "child", "first"]))
}

// Takes one random step in both, and returns the office's reply and the model's.
fn step(edit office: TestOffice, edit model: Model) -> (Text, Text?) {
  clerk = 1 + Sim.below(3)
  name = "clerk-{clerk}"

  // This is usually the clerk's own party, or few commands would succeed.
  any_number = 1 + Sim.below(model.issued + 1)
  number = if model.held_by(clerk) is some(index) and Sim.below(5) > 0 {
    model.tickets[index].number
  } else {
    any_number
  }

  match Sim.below(20) {
    0..=1 => {
      needs = some_services(2)
      (office.reception("WALKIN {needs.join(" ")}"), model.check_in(none, needs))
    }
    2..=3 => {
      (booked, needs) = (model.minute - 20 + 5 * Sim.below(12), some_services(2))
      (
        office.reception("APPOINTMENT {clock(booked)} {needs.join(" ")}"),
        model.check_in(booked, needs),
      )
    }
    4..=5 => {
      offer = some_services(5)
      (office.clerk(name, "SIGNIN {clerk} {offer.join("+")}"), model.sign_in(clerk, offer))
    }
    6..=9 => (office.clerk(name, "CALL"), model.call(clerk))
    10..=13 => {
      verb = sim.one_of(["RECALL", "SERVE", "DONE"])
      (office.clerk(name, "{verb} {number}"), model.act(clerk, verb, number))
    }
    14..=15 => {
      reason = sim.one_of(["photo", "papers", "absent"])
      (office.clerk(name, "DEFER {number} {reason}"), model.defer(clerk, number, reason))
    }
    16..=17 => {
      away = model.tickets.first_where(ticket => ticket.place is :away(_))?.number else number
      (office.reception("RETURN {away}"), model.come_back(away))
    }
    18 => (office.reception("LEAVE {number}"), model.leave(number))
    else => (office.reception("CLOSE {clerk}"), model.close(clerk))
  }
}

test "the office agrees with the model, in its replies and in the order of its queue" {
  simulate(() => {
    var office = TestOffice {}, model = Model {}
    for _ in 0..120 {
      model.minute += sim.one_of([0, 0, 1, 5, 5])
      office.set_time(clock(model.minute))
      (reply, expected) = step(edit office, edit model)
      expect (if reply.starts_with("ERR") { none } else { some(reply) }) == expected

      listing = office.reception("QUEUE").lines().map(line => copy line)
      expect listing[0] == "OK {model.tickets.size}"
      expect listing
          .filter(line => line.contains(" waiting "))
          .map(line => line.cut(' ').0.to_int())
        == model.waiting_in_order().map(ticket => some(ticket.number))
    }
  })
}
