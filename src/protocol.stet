// Parses a line into a request. README.md lists the commands.
import ./refusal { Refusal }

pub type Request = minutes(after: Int)

pub fn parse(line: [u8]) -> Request {
  text = line.utf8() else fail Refusal.unknown_command
  (first_word, after_verb) = text.trim().cut(' ')
  rest = (after_verb else "").trim()
  match first_word.upper_ascii() {
    "MINUTES" => :minutes(if rest.is_empty() { 0 } else { parse_number(rest) })
    else => fail Refusal.unknown_command
  }
}

fn parse_number(word: Str) -> Int { word.parse_digits(10) else fail Refusal.bad_arguments }
