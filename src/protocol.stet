// Parses a line into a request. README.md lists the commands.
import time
import ./bookings { Booking, Reference }
import ./counters { CounterId }
import ./parties { Deferral, Number }
import ./rejection { Rejection }
import ./services { Member, Members, Service }
import ./staff { Role }

pub type Request = command(Command) | query(Query)

pub type Command = clerk(ClerkCommand) | reception(ReceptionCommand) | new_day(time.Date)

pub type ClerkCommand =
  | sign_in(counter: CounterId, services: List<Service>)
  | sign_out
  | call
  | call_number(Number)
  | recall(Number)
  | serve(Number)
  | finish(Number)
  | defer(Number, Deferral)

pub type ReceptionCommand =
  | check_in(appointment: time.TimeOfDay?, members: Members)
  | come_back(Number)
  | leave(Number)
  | close(CounterId)
  | book(Reference, Booking)
  | arrive(Reference, came: Members?)
  | cancel(Reference)

pub type Query = list | explain(Number) | estimate(Number) | bookings(time.Date?)

// Reads a connection's first line, and returns the role and the token.
pub fn parse_auth(line: [u8]) -> (Role, Text) {
  text = line.utf8() else fail Rejection.auth
  ["AUTH", role, token] = text.words().list() else fail Rejection.auth
  (Role.from_name(role) else fail Rejection.auth, token)
}

// Reads a request from someone who has this role.
pub fn parse(line: [u8], role: Role) -> Request {
  // Only clerks can work a counter, and only reception can do anything else.
  claim if succeeds { (result is :command(:clerk(_))) == (role is :clerk) }

  request = parse_request(line)
  needed: Role = match request {
    :command(:clerk(_)) => :clerk
    :command(:reception(_) | :new_day(_)) | :query(_) => :reception
  }

  if role != needed { fail Rejection.forbidden }
  request
}

fn parse_request(line: [u8]) -> Request {
  text = line.utf8() else fail Rejection.unknown
  words = text.words().list()
  [word, ..] = words else fail Rejection.empty
  parse_words(word, words[1..])
}

// `ERR unknown` closes the connection, and `ERR args` doesn't. So each command has one arm, which
// matches on its word alone and then looks at the arguments.
fn parse_words(word: Str, args: [Str]) -> Request {
  match word {
    "SIGNIN" => {
      [counter, offered] = args else fail Rejection.args
      :command(:clerk(:sign_in(parse_counter(counter), parse_services(offered))))
    }
    "SIGNOUT" => if args.is_empty() { :command(:clerk(:sign_out)) } else { fail Rejection.args }
    "CALL" => {
      if args.is_empty() { return :command(:clerk(:call)) }
      :command(:clerk(:call_number(parse_number(only(args)))))
    }
    "RECALL" => :command(:clerk(:recall(parse_number(only(args)))))
    "SERVE" => :command(:clerk(:serve(parse_number(only(args)))))
    "DONE" => :command(:clerk(:finish(parse_number(only(args)))))
    "DEFER" => {
      [number, reason] = args else fail Rejection.args
      :command(:clerk(:defer(parse_number(number), parse_deferral(reason))))
    }
    "WALKIN" => :command(:reception(:check_in(none, parse_members(args))))
    "APPOINTMENT" => {
      [booked, ..] = args else fail Rejection.args
      :command(:reception(:check_in(parse_time(booked), parse_members(args[1..]))))
    }
    "RETURN" => :command(:reception(:come_back(parse_number(only(args)))))
    "LEAVE" => :command(:reception(:leave(parse_number(only(args)))))
    "CLOSE" => :command(:reception(:close(parse_counter(only(args)))))
    "BOOK" => {
      [reference, ..] = args else fail Rejection.args
      :command(:reception(:book(parse_reference(reference), parse_booking(args[1..]))))
    }
    "ARRIVE" => {
      [reference, ..] = args else fail Rejection.args
      if args.size == 1 {
        return :command(:reception(:arrive(parse_reference(reference), none)))
      }

      :command(:reception(:arrive(parse_reference(reference), parse_members(args[1..]))))
    }
    "CANCEL" => :command(:reception(:cancel(parse_reference(only(args)))))
    "NEWDAY" => :command(:new_day(parse_date(only(args))))
    "QUEUE" => if args.is_empty() { :query(:list) } else { fail Rejection.args }
    "WHY" => :query(:explain(parse_number(only(args))))
    "WAIT" => :query(:estimate(parse_number(only(args))))
    "BOOKINGS" => :query(:bookings(if args.is_empty() { none } else { parse_date(only(args)) }))
    else => fail Rejection.unknown
  }
}

// Returns the argument of a command that takes exactly one.
fn only(args: [Str]) -> Str {
  [arg] = args else fail Rejection.args
  arg
}

fn parse_digits(word: Str) -> Int { word.parse_digits(10) else fail Rejection.args }

fn parse_number(word: Str) -> Number { Number(parse_digits(word)) }

fn parse_counter(word: Str) -> CounterId {
  CounterId.of(parse_digits(word)) else fail Rejection.args
}

fn parse_time(word: Str) -> time.TimeOfDay { time.TimeOfDay.parse(word) else fail Rejection.args }

fn parse_date(word: Str) -> time.Date { time.Date.parse(word) else fail Rejection.args }

fn parse_reference(word: Str) -> Reference { Reference.of(word) else fail Rejection.args }

fn parse_booking(words: [Str]) -> Booking {
  [date, booked, ..] = words else fail Rejection.args
  Booking { date: parse_date(date), time: parse_time(booked), members: parse_members(words[2..]) }
}

fn parse_deferral(word: Str) -> Deferral { Deferral.from_name(word) else fail Rejection.args }

// Each word is one member's needs.
fn parse_members(words: [Str]) -> Members {
  Members.of(words.map(word => Member { needs: parse_services(word) })) else fail Rejection.args
}

// Reads a word such as "renewal+urgent".
fn parse_services(word: Str) -> List<Service> {
  var found = List<Service>()
  for name in word.split('+') {
    found.push_unique(Service.from_name(name) else fail Rejection.service)
  }

  found
}
