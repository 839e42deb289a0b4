// Parses a line into a request. README.md lists the commands.
import time
import ./refusal { Refusal }
import ./roll { Choice }
import ./words { Name, Wording }

pub type Request = query(Query) | command(Command) | quit

pub type Query = status | case_status(case: Name) | docket | minutes(after: Int)

pub type Command =
  | call(case: Name)
  | recuse(case: Name)
  | move(wording: Wording)
  | amend(wording: Wording)
  | move_to_continue(until: Moment)
  | withdraw
  | call_roll
  | vote(roll: Int, choice: Choice)
  | close_roll
  | protest(case: Name, owner: Name)
  | retract(case: Name, owner: Name)

// Whether the command can depend on the clock, as on a roll call's time being up.
pub fn Command.is_timed(self) -> Bool { self is :close_roll | :call(_) | :move_to_continue(_) }

const verbs: List<Text> = [
  "STATUS", "DOCKET", "MINUTES", "QUIT", "CALL", "RECUSE", "MOVE", "AMEND", "WITHDRAW", "ROLL",
  "VOTE", "CLOSE", "PROTEST", "RETRACT", "CONTINUE",
]

// Returns the token in a connection's first line.
pub fn parse_login(line: [u8]) -> Str? {
  (verb, token) = split_verb(try line.utf8())
  if verb == "LOGIN" { token } else { none }
}

// Parses any later line.
pub fn parse(line: [u8]) -> Request {
  (verb, rest) = split_verb(line.utf8() else fail Refusal.unknown_command)
  match (verb[..], rest.words().list()[..]) {
    ("LOGIN", _) => fail Refusal.signed_in
    ("QUIT", []) => :quit
    ("STATUS", []) => :query(:status)
    ("STATUS", [case]) => :query(:case_status(parse_name(case)))
    ("DOCKET", []) => :query(:docket)
    ("MINUTES", []) => :query(:minutes(0))
    ("MINUTES", [after]) => :query(:minutes(parse_number(after)))
    ("CALL", [case]) => :command(:call(parse_name(case)))
    ("RECUSE", [case]) => :command(:recuse(parse_name(case)))
    ("MOVE", _) => :command(:move(parse_wording(rest)))
    ("AMEND", _) => :command(:amend(parse_wording(rest)))
    ("CONTINUE", [until]) => :command(:move_to_continue(parse_time(until)))
    ("WITHDRAW", []) => :command(:withdraw)
    ("ROLL", []) => :command(:call_roll)
    ("VOTE", [roll, choice]) => :command(:vote(parse_number(roll), parse_choice(choice)))
    ("CLOSE", []) => :command(:close_roll)
    ("PROTEST", [case, owner]) => :command(:protest(parse_name(case), parse_name(owner)))
    ("RETRACT", [case, owner]) => :command(:retract(parse_name(case), parse_name(owner)))
    else => fail if verbs.has(verb) { Refusal.bad_arguments } else { Refusal.unknown_command }
  }
}

fn split_verb(line: Str) -> (Text, Str) {
  (verb, rest) = line.trim().cut(' ')
  (verb.upper_ascii(), (rest else "").trim())
}

fn parse_number(word: Str) -> Int { word.parse_digits(10) else fail Refusal.bad_arguments }

fn parse_name(word: Str) -> Name { Name.of(word) else fail Refusal.bad_arguments }

fn parse_wording(text: Str) -> Wording { Wording.of(text) else fail Refusal.bad_arguments }

fn parse_time(word: Str) -> Moment { time.parse(word) else fail Refusal.bad_arguments }

fn parse_choice(word: Str) -> Choice {
  Choice.from_name(word.lower_ascii()) else fail Refusal.bad_arguments
}
