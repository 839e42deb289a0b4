// Parses a line into a request. README.md lists the commands.
import ./refusal { Refusal }

pub type Request = status | minutes(after: Int) | quit

// Returns the token in a connection's first line.
pub fn parse_login(line: [u8]) -> Str? {
  (verb, token) = split_verb(try line.utf8())
  if verb == "LOGIN" { token } else { none }
}

// Parses any later line.
pub fn parse(line: [u8]) -> Request {
  (verb, rest) = split_verb(line.utf8() else fail Refusal.unknown_command)
  match (verb[..], rest.words().list()[..]) {
    ("LOGIN", _) => fail Refusal.signed_in
    ("STATUS", []) => :status
    ("QUIT", []) => :quit
    ("MINUTES", []) => :minutes(0)
    ("MINUTES", [after]) => :minutes(parse_number(after))
    ("STATUS" | "QUIT" | "MINUTES", _) => fail Refusal.bad_arguments
    else => fail Refusal.unknown_command
  }
}

fn split_verb(line: Str) -> (Text, Str) {
  (verb, rest) = line.trim().cut(' ')
  (verb.upper_ascii(), (rest else "").trim())
}

fn parse_number(word: Str) -> Int { word.parse_digits(10) else fail Refusal.bad_arguments }
