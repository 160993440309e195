// Compares the requests with a plain model of README.md, which shares no code with them. The model
// counts in minutes since midnight.
import sim
import time
import ./helpers { TestOffice }
import ./policy { Period, Policy }

type Place =
  | waiting
  | called(counter: Int, calls: Int)
  | serving(counter: Int, since: Int)
  | away(reason: Text, deadline: Int)

type Person = List<Text>  // The services that they need.

type Arrival = booked | walked_in | came_late | returned_late

// `minute` is the appointment's, or else when the party began to queue as a walk-in.
data Ticket {
  number: Int,
  people: List<Person>,
  arrival: Arrival,
  minute: Int,
  place: Place = :waiting,
}

data Desk { counter: Int, clerk: Text, offer: List<Text> }

type Fate = not_come | here(number: Int) | served | left

data Slot { reference: Text, day: Int, minute: Int, people: List<Person>, fate: Fate = :not_come }

data Periods { early: Int, late: Int, away: Int, family: Int }

data Model {
  periods: Periods,
  day: Int = 0,  // The queue's date, in days since 1970.
  minute: Int = 9 * 60,
  issued: Int = 0,
  tickets: List<Ticket> = [],
  desks: List<Desk> = [],
  slots: List<Slot> = [],  // The book, which a random day never fills.
}

fn clock(minute: Int) -> Text { "{(minute / 60).zero_pad(2)}:{(minute % 60).zero_pad(2)}" }

fn date_text(day: Int) -> Text { "{time.date(Moment.epoch() + 24h * day)}" }

fn words(people: [Person]) -> Text { people.map(person => person.join("+")).join(" ") }

fn Desk.suits(self, ticket: Ticket) -> Bool {
  ticket.people.flat_map(person => person).all(need => @offer.has(need))
}

fn Ticket.is_at(self, counter: Int) -> Bool {
  match @place {
    :called(own, _) | :serving(own, _) => own == counter
    :waiting | :away(_, _) => false
  }
}

fn Model.desk_of(self, clerk: Str) -> Desk? { @desks.first_where(desk => desk.clerk == clerk) }

fn Model.held_at(self, counter: Int) -> Int? {
  @tickets.find_where(ticket => ticket.is_at(counter))
}

fn Model.index_of(self, number: Int) -> Int? {
  @tickets.find_where(ticket => ticket.number == number)
}

fn Model.waiting_in_order(self) -> List<Ticket> {
  waiting = @tickets.filter(ticket => ticket.place is :waiting)
  booked = waiting.filter(ticket => ticket.arrival is :booked).sorted_by(ticket => ticket.minute)
  walk_ins = waiting
    .filter(ticket => ticket.arrival is not :booked)
    .sorted_by(ticket => ticket.minute - if ticket.people.size > 1 { @periods.family } else { 0 })
  booked.filter(ticket => ticket.minute - @minute <= @periods.early)
    + walk_ins
    + booked.filter(ticket => ticket.minute - @minute > @periods.early)
}

fn Model.slot_index(self, reference: Str) -> Int? {
  @slots.find_where(slot => slot.reference == reference)
}

fn Model.slots_on(self, day: Int) -> List<Slot> {
  @slots.filter(slot => slot.day == day).sorted_by(slot => (slot.minute, slot.reference[..]))
}

fn Model.remove_party(edit self, number: Int, fate: Fate) {
  @tickets.retain(ticket => ticket.number != number)
  for edit slot in @slots {
    if slot.fate == :here(number) { slot.fate = fate }
  }
}

// Returns the office once it has been emptied, to begin this day.
fn Model.emptied(self, day: Int) -> Model {
  slots =
    @slots.map(slot => Slot { ..slot, fate: if slot.fate is :here(_) { :left } else { slot.fate } })
  Model { periods: @periods, day, minute: @minute, slots }
}

// ## The commands, which each return the whole reply

fn Model.check_in(edit self, booked: Int?, people: List<Person>) -> Text {
  @issued += 1
  (arrival, minute) = match booked {
    some(time) if @minute - time <= @periods.late => (Arrival.booked, time)
    some(_) => (Arrival.came_late, @minute)
    none => (Arrival.walked_in, @minute)
  }

  @tickets.push(Ticket { number: @issued, people, arrival, minute })
  if arrival is :came_late { "OK {@issued} late" } else { "OK {@issued}" }
}

fn Model.sign_in(edit self, desk: Desk) -> Text {
  if @desks.any(other => other.counter == desk.counter and other.clerk != desk.clerk) {
    return "ERR taken"
  }

  if @desks.any(other => other.counter != desk.counter and other.clerk == desk.clerk) {
    return "ERR signed_in"
  }

  var reply: Text = "OK free"
  if @held_at(desk.counter) is some(index) {
    ticket = @tickets[index]
    if not desk.suits(ticket) { return "ERR busy" }
    stage = if ticket.place is :serving(_, _) { "serving" } else { "called" }
    reply = "OK {stage} {ticket.number} {words(ticket.people)}"
  }

  @desks.retain(other => other.counter != desk.counter)
  @desks.push(desk)
  reply
}

fn Model.sign_out(edit self, clerk: Str) -> Text {
  desk = @desk_of(clerk) else return "ERR closed"
  if @held_at(desk.counter) is not none { return "ERR busy" }
  @desks.retain(other => other.clerk != clerk)
  "OK"
}

fn Model.close(edit self, counter: Int) -> Text {
  if not @desks.any(desk => desk.counter == counter) { return "ERR closed" }
  @desks.retain(desk => desk.counter != counter)
  if @held_at(counter) is some(index) { @tickets[index].place = :waiting }
  "OK"
}

fn Model.call(edit self, clerk: Str) -> Text {
  desk = @desk_of(clerk) else return "ERR closed"
  if @held_at(desk.counter) is not none { return "ERR busy" }
  next = @waiting_in_order().first_where(ticket => desk.suits(ticket)) else return "OK none"
  for edit ticket in @tickets {
    if ticket.number == next.number { ticket.place = :called(desk.counter, 1) }
  }

  "OK {next.number} {words(next.people)}"
}

fn Model.call_number(edit self, clerk: Str, number: Int) -> Text {
  desk = @desk_of(clerk) else return "ERR closed"
  if @held_at(desk.counter) is not none { return "ERR busy" }
  index = @index_of(number) else return "ERR missing"
  ticket = @tickets[index]
  if ticket.place is not :waiting { return "ERR not_waiting" }
  if not desk.suits(ticket) { return "ERR cannot_call" }

  next = @waiting_in_order().first_where(other => desk.suits(other)) else panic("it's waiting")
  if @band(ticket) is "nearly_due" | "early" and @band(next) == "due" { return "ERR cannot_call" }
  @tickets[index].place = :called(desk.counter, 1)
  "OK {number} {words(ticket.people)}"
}

// `action` is RECALL, SERVE, DONE, or the reason for a DEFER.
fn Model.act(edit self, clerk: Str, action: Str, number: Int) -> Text {
  desk = @desk_of(clerk) else return "ERR closed"
  index = @index_of(number) else return "ERR missing"
  ticket = @tickets[index]
  if not ticket.is_at(desk.counter) { return "ERR not_yours" }
  match (action, ticket.place) {
    ("RECALL" | "SERVE" | "absent", :serving(_, _)) => "ERR serving"
    ("DONE", :called(_, _)) => "ERR not_serving"
    ("absent", :called(_, 1)) => "ERR recall_first"
    ("RECALL", :called(_, calls)) => {
      @tickets[index].place = :called(desk.counter, calls + 1)
      "OK {calls + 1}"
    }
    ("SERVE", _) => {
      @tickets[index].place = :serving(desk.counter, @minute)
      "OK"
    }
    ("DONE", _) => {
      @remove_party(number, :served)
      "OK"
    }
    else => {
      appointment_ends = if ticket.arrival is :booked { ticket.minute + @periods.late } else { 0 }
      deadline = min(max(@minute + @periods.away, appointment_ends), 23 * 60 + 59)
      @tickets[index].place = :away(action, deadline)
      "OK {clock(deadline)}"
    }
  }
}

fn Model.come_back(edit self, number: Int) -> Text {
  edit ticket = @tickets[@index_of(number) else return "ERR missing"]
  :away(_, deadline) = ticket.place else return "ERR not_away"
  ticket.place = :waiting
  if @minute <= deadline { return "OK kept" }
  ticket.arrival = :returned_late
  ticket.minute = @minute
  "OK late"
}

fn Model.leave(edit self, number: Int) -> Text {
  index = @index_of(number) else return "ERR missing"
  if @tickets[index].place is not :waiting | :away(_, _) { return "ERR at_counter" }
  @remove_party(number, :left)
  "OK"
}

fn Model.book(edit self, slot: Slot) -> Text {
  if @slot_index(slot.reference) is some(index) {
    return if Slot { ..@slots[index], fate: :not_come } == slot { "OK" } else { "ERR booked" }
  }

  if slot.day < @day { return "ERR past" }
  @slots.push(slot)
  "OK"
}

// `came` is empty if reception doesn't say who came.
fn Model.arrive(edit self, reference: Str, came: List<Person>) -> Text {
  index = @slot_index(reference) else return "ERR missing"
  slot = @slots[index]
  if slot.day != @day { return "ERR not_today" }
  if slot.fate is :here(number) { return "OK {number} already" }
  if slot.fate is :served { return "ERR used" }
  reply = @check_in(slot.minute, if came.is_empty() { slot.people } else { came })
  @slots[index].fate = :here(@issued)
  reply
}

fn Model.cancel(edit self, reference: Str) -> Text {
  index = @slot_index(reference) else return "ERR missing"
  if @slots[index].fate is :here(_) | :served { return "ERR used" }
  _ = @slots.remove(index)
  "OK"
}

// ## The queries

fn listing(lines: List<Text>) -> Text { (["OK {lines.size}"] + lines).join("\n") }

fn Model.band(self, ticket: Ticket) -> Str {
  if ticket.arrival is not :booked { return "walk_in" }
  if ticket.minute <= @minute { return "due" }
  if ticket.minute - @minute <= @periods.early { "nearly_due" } else { "early" }
}

fn Ticket.line(self, status: Str) -> Text { "{@number} {status} {words(@people)}" }

fn Model.queue(self) -> Text {
  var at_counters = List<Text>(), away = List<Text>()
  for ticket in @tickets {
    match ticket.place {
      :called(counter, _) => at_counters.push(ticket.line("called {counter}"))
      :serving(counter, _) => at_counters.push(ticket.line("serving {counter}"))
      :away(_, deadline) => away.push(ticket.line("away {clock(deadline)}"))
      :waiting => {}
    }
  }

  waiting = @waiting_in_order().map(ticket => ticket.line("waiting {@band(ticket)}"))
  listing(at_counters + waiting + away)
}

fn Model.slot_state(self, slot: Slot) -> Text {
  is_too_late = slot.day < @day or (slot.day == @day and @minute - slot.minute > @periods.late)
  match slot.fate {
    :not_come => if is_too_late { "missed" } else { "expected" }
    :here(number) => "here {number}"
    :served => "served"
    :left => "left"
  }
}

fn Model.bookings(self, day: Int) -> Text {
  listing(@slots_on(day).map(slot => {
    "{slot.reference} {clock(slot.minute)} {@slot_state(slot)} {words(slot.people)}"
  }))
}

// Each service's minutes, from README.md.
const service_minutes = [
  ("first", 15),
  ("renewal", 8),
  ("child", 12),
  ("lost", 15),
  ("urgent", 20),
  ("collection", 3),
]

fn Ticket.visit_minutes(self) -> Int {
  service_minutes.sum(((name, minutes)) => minutes * @people.count(person => person.has(name)))
}

// Runs the office a minute at a time, until the party is called.
fn Model.wait(self, number: Int) -> Text {
  asked = @tickets[@index_of(number) else return "ERR missing"]
  if asked.place is not :waiting { return "ERR not_waiting" }
  if not @desks.any(desk => desk.suits(asked)) { return "ERR no_counter" }

  desks = @desks.sorted_by(desk => desk.counter)
  var busy_until = desks.map(desk => {
    ticket = @tickets[@held_at(desk.counter) else return @minute]
    began = if ticket.place is :serving(_, since) { since } else { @minute }
    max(began + ticket.visit_minutes(), @minute + 1)
  })

  expected = @slots_on(@day).filter(slot => @slot_state(slot) == "expected")
  var future = copy self
  loop {
    for slot in expected {
      if max(slot.minute, @minute) == future.minute {
        _ = future.check_in(slot.minute, slot.people)
      }
    }

    for i, desk in desks {
      if future.minute < busy_until[i] { continue }
      order = future.waiting_in_order()
      next = order.first_where(ticket => desk.suits(ticket)) else continue
      if next.number == number { return "OK {future.minute - @minute}" }
      busy_until[i] = future.minute + next.visit_minutes()
      future.tickets.retain(ticket => ticket.number != next.number)
    }

    future.minute += 1
  }
}

fn Model.why(self, number: Int) -> Text {
  ticket = @tickets[@index_of(number) else return "ERR missing"]
  listing(match ticket.place {
    :waiting => {
      order = @waiting_in_order()
      place = order.find(ticket) else panic("it's waiting")
      [
        "Position {place + 1} of {order.size}.",
        @why_priority(ticket),
        @why_ahead(order[..place]),
        @why_counters(ticket),
      ]
    }
    :called(counter, 1) => ["Called to counter {counter}, 1 time."]
    :called(counter, calls) => ["Called to counter {counter}, {calls} times."]
    :serving(counter, since) => ["Being served at counter {counter} since {clock(since)}."]
    :away(reason, deadline) => [
      match reason {
        "photo" => "Sent away for a photograph."
        "papers" => "Sent away to fix their papers."
        else => "Didn't answer their call."
      },
      if @minute > deadline {
        "Wasn't back by {clock(deadline)}, so will queue as a new walk-in."
      } else {
        "Keeps their priority if back by {clock(deadline)}."
      },
    ]
  })
}

fn Model.why_priority(self, ticket: Ticket) -> Text {
  time = clock(ticket.minute)
  family: Text = if ticket.people.size == 1 {
    ""
  } else {
    " As a family, counts from {clock(ticket.minute - @periods.family)}."
  }

  match (ticket.arrival, @band(ticket)) {
    (:booked, "due") => "Their {time} appointment is due, so goes before walk-ins."
    (:booked, "nearly_due") => "Their {time} appointment is nearly due, so goes before walk-ins."
    (:booked, _) => "Early for their {time} appointment, so walk-ins go first for now."
    (:walked_in, _) => "Walked in at {time}.{family}"
    (:came_late, _) =>
      "Came too late for their appointment, so queues as a walk-in from {time}.{family}"
    (:returned_late, _) => "Returned too late, so queues as a walk-in from {time}.{family}"
  }
}

fn Model.why_ahead(self, ahead: [Ticket]) -> Text {
  groups = [
    ("due", "appointment that's due", "appointments that are due"),
    ("nearly_due", "appointment that's nearly due", "appointments that are nearly due"),
    ("walk_in", "walk-in", "walk-ins"),
    ("early", "early arrival", "early arrivals"),
  ].filter_map(((band, one, many)) => {
    count = ahead.count(ticket => @band(ticket) == band)
    if count == 0 { none } else { some(count.with_noun(one, many)) }
  })

  if groups.is_empty() { "Nobody is ahead." } else { "Ahead: {groups.join(", ")}." }
}

fn Model.why_counters(self, ticket: Ticket) -> Text {
  able = @desks.filter(desk => desk.suits(ticket)).map(desk => desk.counter).sorted()
  if able.is_empty() {
    return "No open counter handles all of {words(ticket.people)}."
  }

  "Can be served at counter {able.map(counter => "{counter}").join(" or ")}."
}

// ## Random days

fn some_services(on_offer: [Text], most_draws: Int) -> List<Text> {
  var services = List<Text>()
  for _ in 0..=Sim.below(most_draws) { services.push_unique(sim.one_of(on_offer)) }
  services
}

fn some_people(on_offer: [Text]) -> List<Person> {
  List.filled_by(sim.one_of([1, 1, 2, 3]), _ => some_services(on_offer, 3))
}

// Most parties come at about their time, but some come at any time of the day.
fn some_appointment(minute: Int) -> Int {
  if Sim.below(5) == 0 { Sim.below(24 * 60) } else { minute - 20 + 5 * Sim.below(12) }
}

// Steps and appointments are mostly 5 minutes apart, so these often end exactly at one.
fn some_period() -> Int { sim.one_of([0, 1, 5, 10, 15, 30, 45]) }

// The longest that's allowed takes an afternoon's deadlines past midnight.
fn some_grace() -> Int {
  if Sim.below(8) == 0 { 12 * 60 } else { some_period() }
}

// Sends BOOK, ARRIVE or CANCEL to both, and returns the office's reply and the model's.
fn book_step(edit office: TestOffice, edit model: Model, on_offer: [Text]) -> (Text, Text) {
  unused: Text = "{sim.one_of(["B", "B-", "7"])}{Sim.below(12)}"
  slot = Slot {
    reference: unused,
    day: model.day + sim.one_of([0, 0, 0, 0, 0, 1, -1]),
    minute: some_appointment(model.minute),
    people: some_people(on_offer),
  }

  known = sim.one_of(model.slots + [slot])
  match Sim.below(10) {
    0..=4 => {
      sent = sim.one_of([
        slot,
        slot,
        slot,
        Slot { ..known, fate: :not_come },
        Slot { ..slot, reference: known.reference },
      ])
      line = "BOOK {sent.reference} {date_text(sent.day)} {clock(sent.minute)} {words(sent.people)}"
      (office.reception(line), model.book(sent))
    }
    5..=8 => {
      came: List<Person> = if Sim.below(3) == 0 { slot.people } else { [] }
      (
        office.reception("ARRIVE {known.reference} {words(came)}"),
        model.arrive(known.reference, came),
      )
    }
    else => (office.reception("CANCEL {known.reference}"), model.cancel(known.reference))
  }
}

// Takes one random step in both, and returns the office's reply and the model's.
fn step(edit office: TestOffice, edit model: Model, on_offer: [Text]) -> (Text, Text) {
  clerk = sim.one_of(["ann", "bob", "cy"])

  // These are usually the clerk's own counter and party, or few commands would succeed.
  var counter = 1 + Sim.below(4), number = 1 + Sim.below(model.issued + 1)
  if model.desk_of(clerk) is some(desk) and Sim.below(5) > 0 {
    counter = desk.counter
    if model.held_at(counter) is some(index) { number = model.tickets[index].number }
  }

  // A clerk who has no counter soon signs in.
  kind = if model.desk_of(clerk) is none and Sim.below(2) == 0 { 4 } else { Sim.below(29) }
  match kind {
    0..=1 => {
      people = some_people(on_offer)
      (office.reception("WALKIN {words(people)}"), model.check_in(none, people))
    }
    2..=3 => {
      (booked, people) = (some_appointment(model.minute), some_people(on_offer))
      (
        office.reception("APPOINTMENT {clock(booked)} {words(people)}"),
        model.check_in(booked, people),
      )
    }
    4..=5 => {
      offer = some_services(on_offer, 12)
      (
        office.clerk(clerk, "SIGNIN {counter} {offer.join("+")}"),
        model.sign_in(Desk { counter, clerk, offer }),
      )
    }
    6..=11 => (office.clerk(clerk, "CALL"), model.call(clerk))
    12..=17 => {
      verb = sim.one_of(["RECALL", "SERVE", "DONE"])
      (office.clerk(clerk, "{verb} {number}"), model.act(clerk, verb, number))
    }
    18..=20 => {
      reason = sim.one_of(["photo", "papers", "absent"])
      (office.clerk(clerk, "DEFER {number} {reason}"), model.act(clerk, reason, number))
    }
    21..=22 => {
      away = model.tickets.first_where(ticket => ticket.place is :away(_, _))?.number else number
      (office.reception("RETURN {away}"), model.come_back(away))
    }
    23 => (office.reception("LEAVE {number}"), model.leave(number))
    24 => (office.clerk(clerk, "SIGNOUT"), model.sign_out(clerk))
    25 => (office.reception("CLOSE {counter}"), model.close(counter))
    else => {
      named = sim.one_of(model.tickets.map(ticket => ticket.number) + [number])
      (office.clerk(clerk, "CALL {named}"), model.call_number(clerk, named))
    }
  }
}

// Returns the office as it is on the machine's date. If that's behind, so is its time.
fn Model.on(self, today: Int) -> Model {
  if today > @day { return @emptied(today) }
  Model { ..self, minute: @minute - 24 * 60 * (@day - today) }
}

fn Model.new_day(edit self, today: Int, given: Int) -> Text {
  if today >= @day { return "ERR not_behind" }
  if given != today { return "ERR date" }
  self = @emptied(today)
  "OK"
}

// Does what `step` or `book_step` does, or sometimes sends NEWDAY, when the machine's date is
// `today`.
fn step_on(
  today: Int,
  uses_book: Bool,
  edit office: TestOffice,
  edit model: Model,
  offer: [Text],
) -> (Text, Text) {
  if Sim.below(12) == 0 {
    given = today + sim.one_of([0, 0, -1, 1])
    return (office.reception("NEWDAY {date_text(given)}"), model.new_day(today, given))
  }

  var draft = Model { ..model.on(today), minute: model.minute }
  (reply, expected) = if uses_book and Sim.below(3) == 0 {
    book_step(edit office, edit draft, offer)
  } else {
    step(edit office, edit draft, offer)
  }

  if today < model.day { return (reply, "ERR date") }
  if expected.starts_with("OK") { model = draft }
  (reply, expected)
}

fn as_period(minutes: Int) -> Period { 1m * minutes }

fn compare_a_random_day(is_date_steady: Bool, uses_book: Bool) {
  simulate(() => {
    periods = Periods {
      early: some_period(),
      late: some_grace(),
      away: some_grace(),
      family: some_period(),
    }

    policy = Policy {
      early_grace: as_period(periods.early),
      late_grace: as_period(periods.late),
      return_grace: as_period(periods.away),
      family_head_start: as_period(periods.family),
    }

    // A day has just three of the services, or few counters would suit anyone.
    first = Sim.below(6)
    on_offer: List<Text> = List.filled_by(3, i => copy service_minutes[(first + i) % 6].0)

    var office = TestOffice { policy }, model = Model { periods }, today = 0
    for _ in 0..120 {
      model.minute += sim.one_of([0, 0, 1, 5, 5])
      if not is_date_steady and Sim.below(10) == 0 {
        today = model.day + sim.one_of([0, 0, 0, -1, -1, -365, 1, 365])
      }

      office.now = Moment.epoch() + 24h * today + 1m * model.minute
      (reply, expected) = step_on(today, uses_book, edit office, edit model, on_offer)
      expect reply == expected
      seen = model.on(today)
      expect office.reception("QUEUE") == seen.queue()

      // This is sometimes a party that has gone, or a number that hasn't been given yet.
      number = sim.one_of(model.tickets.map(ticket => ticket.number) + [1, model.issued + 1])
      (why, wait): (Text, Text) = if today < model.day {
        ("ERR date", "ERR date")
      } else {
        (seen.why(number), seen.wait(number))
      }

      expect office.reception("WHY {number}") == why
      expect office.reception("WAIT {number}") == wait

      if not uses_book { continue }
      day = today + sim.one_of([0, 0, 0, -1, 1])
      page: Text = if today < model.day { "ERR date" } else { seen.bookings(day) }
      expect office.reception("BOOKINGS {if day == today { "" } else { date_text(day) }}") == page
    }
  })
}

test "the office agrees with the model, in every reply" {
  compare_a_random_day(each(true, false), uses_book: false)
}

test "the office agrees with the model when it keeps a book too" {
  compare_a_random_day(each(true, false), uses_book: true)
}

// A random day seldom has a counter that's idle while others are busy, with bookings still to come.
test "estimates agree with the model, when counters differ and many bookings are expected" {
  simulate(() => {
    on_offer: List<Text> = ["renewal", "collection", "first"]
    var office = TestOffice {}
    var model = Model { periods: Periods { early: 5, late: 10, away: 30, family: 10 } }
    for counter in 1..=2 + Sim.below(3) {
      desk = Desk { counter, clerk: "clerk-{counter}", offer: some_services(on_offer, 4) }
      expect office.clerk(desk.clerk, "SIGNIN {counter} {desk.offer.join("+")}")
        == model.sign_in(desk)
    }

    for i in 0..24 {
      (minute, people) = (model.minute - 12 + Sim.below(60), [some_services(on_offer, 2)])
      (line, expected): (Text, Text) = match Sim.below(6) {
        0..=1 => ("WALKIN {words(people)}", model.check_in(none, people))
        2 => ("APPOINTMENT {clock(minute)} {words(people)}", model.check_in(minute, people))
        else => (
          "BOOK B{i} {date_text(0)} {clock(minute)} {words(people)}",
          model.book(Slot { reference: "B{i}", day: 0, minute, people }),
        )
      }

      expect office.reception(line) == expected
    }

    for number in 1..=model.issued {
      expect office.reception("WAIT {number}") == model.wait(number)
    }
  })
}

// A random day seldom has a free counter, an early arrival and a due appointment all at once.
test "calls by number agree with the model, in a room that's full of appointments" {
  simulate(() => {
    on_offer: List<Text> = ["renewal", "urgent", "child"]
    var office = TestOffice {}
    var model = Model { periods: Periods { early: 5, late: 10, away: 30, family: 10 } }
    for _ in 0..8 {
      (booked, people) = (some_appointment(model.minute), [some_services(on_offer, 2)])
      expect office.reception("APPOINTMENT {clock(booked)} {words(people)}")
        == model.check_in(booked, people)
    }

    for counter in 1..=12 {
      desk = Desk { counter, clerk: "clerk-{counter}", offer: some_services(on_offer, 12) }
      expect office.clerk(desk.clerk, "SIGNIN {counter} {desk.offer.join("+")}")
        == model.sign_in(desk)
      number = 1 + Sim.below(model.issued)
      expect office.clerk(desk.clerk, "CALL {number}") == model.call_number(desk.clerk, number)
      expect office.reception("QUEUE") == model.queue()
    }
  })
}
