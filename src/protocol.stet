// Parses a line into a request. README.md lists the commands.
import time
import ./bookings { Booking, Reference }
import ./counters { CounterId }
import ./parties { Deferral, Number }
import ./rejection { Rejection }
import ./services { Member, Members, Service }
import ./staff { Role }

pub type Request = command(Command) | query(Query)

pub type Command = clerk(ClerkCommand) | reception(ReceptionCommand) | new_day(time.Date)

pub type ClerkCommand =
  | sign_in(counter: CounterId, services: List<Service>)
  | sign_out
  | call
  | call_number(Number)
  | recall(Number)
  | serve(Number)
  | finish(Number)
  | defer(Number, Deferral)

pub type ReceptionCommand =
  | check_in(appointment: time.TimeOfDay?, members: Members)
  | come_back(Number)
  | leave(Number)
  | close(CounterId)
  | book(Reference, Booking)
  | arrive(Reference, came: Members?)
  | cancel(Reference)

pub type Query = list | explain(Number) | estimate(Number) | bookings(time.Date?)

// Reads a connection's first line, and returns the role and the token.
pub fn parse_auth(line: [u8]) -> (Role, Text) {
  text = line.utf8() else fail Rejection.auth
  ["AUTH", role, token] = text.words().list() else fail Rejection.auth
  (Role.from_name(role) else fail Rejection.auth, token)
}

// Reads a request from someone who has this role.
pub fn parse(line: [u8], role: Role) -> Request {
  // Only clerks can work a counter, and only reception can do anything else.
  claim if succeeds { (result is :command(:clerk(_))) == (role is :clerk) }

  request = parse_request(line)
  needed: Role = match request {
    :command(:clerk(_)) => :clerk
    :command(:reception(_) | :new_day(_)) | :query(_) => :reception
  }

  if role != needed { fail Rejection.forbidden }
  request
}

fn parse_request(line: [u8]) -> Request {
  text = line.utf8() else fail Rejection.unknown
  words = text.words().list()
  match words {
    [] => fail Rejection.empty
    ["QUEUE"] => :query(:list)
    ["WHY", number] => :query(:explain(parse_number(number)))
    ["WAIT", number] => :query(:estimate(parse_number(number)))
    ["BOOKINGS"] => :query(:bookings(none))
    ["BOOKINGS", date] => :query(:bookings(parse_date(date)))
    else => :command(parse_command(words))
  }
}

fn parse_command(words: [Str]) -> Command {
  match words {
    ["SIGNIN", counter, offered] =>
      :clerk(:sign_in(parse_counter(counter), parse_services(offered)))
    ["SIGNOUT"] => :clerk(:sign_out)
    ["CALL"] => :clerk(:call)
    ["CALL", number] => :clerk(:call_number(parse_number(number)))
    ["RECALL", number] => :clerk(:recall(parse_number(number)))
    ["SERVE", number] => :clerk(:serve(parse_number(number)))
    ["DONE", number] => :clerk(:finish(parse_number(number)))
    ["DEFER", number, reason] => :clerk(:defer(parse_number(number), parse_deferral(reason)))
    ["WALKIN", ..] => :reception(:check_in(none, parse_members(words[1..])))
    ["APPOINTMENT", booked, ..] =>
      :reception(:check_in(parse_time(booked), parse_members(words[2..])))
    ["RETURN", number] => :reception(:come_back(parse_number(number)))
    ["LEAVE", number] => :reception(:leave(parse_number(number)))
    ["CLOSE", counter] => :reception(:close(parse_counter(counter)))
    ["BOOK", reference, date, booked, ..] =>
      :reception(:book(parse_reference(reference), parse_booking(date, booked, words[4..])))
    ["ARRIVE", reference] => :reception(:arrive(parse_reference(reference), none))
    ["ARRIVE", reference, ..] =>
      :reception(:arrive(parse_reference(reference), parse_members(words[2..])))
    ["CANCEL", reference] => :reception(:cancel(parse_reference(reference)))
    ["NEWDAY", date] => :new_day(parse_date(date))
    [word, ..] if is_command(word) => fail Rejection.args
    else => fail Rejection.unknown
  }
}

fn is_command(word: Str) -> Bool {
  word is "SIGNIN" | "SIGNOUT" | "CALL" | "RECALL" | "SERVE" | "DONE" | "DEFER" | "WALKIN"
    | "APPOINTMENT" | "RETURN" | "LEAVE" | "CLOSE" | "NEWDAY" | "QUEUE" | "WHY" | "WAIT" | "BOOK"
    | "BOOKINGS" | "ARRIVE" | "CANCEL"
}

fn parse_digits(word: Str) -> Int { word.parse_digits(10) else fail Rejection.args }

fn parse_number(word: Str) -> Number { Number(parse_digits(word)) }

fn parse_counter(word: Str) -> CounterId {
  CounterId.of(parse_digits(word)) else fail Rejection.args
}

fn parse_time(word: Str) -> time.TimeOfDay { time.TimeOfDay.parse(word) else fail Rejection.args }

fn parse_date(word: Str) -> time.Date { time.Date.parse(word) else fail Rejection.args }

fn parse_reference(word: Str) -> Reference { Reference.of(word) else fail Rejection.args }

fn parse_booking(date: Str, booked: Str, members: [Str]) -> Booking {
  Booking { date: parse_date(date), time: parse_time(booked), members: parse_members(members) }
}

fn parse_deferral(word: Str) -> Deferral { Deferral.from_name(word) else fail Rejection.args }

// Each word is one member's needs.
fn parse_members(words: [Str]) -> Members {
  Members.of(words.map(word => Member { needs: parse_services(word) })) else fail Rejection.args
}

// Reads a word such as "renewal+urgent".
fn parse_services(word: Str) -> List<Service> {
  var found = List<Service>()
  for name in word.split('+') {
    found.push_unique(Service.from_name(name) else fail Rejection.service)
  }

  found
}
