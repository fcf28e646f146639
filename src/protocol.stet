// Parses a line into a request.
import ./gate { Mode }
import ./refusal { Refusal }

pub type Query = status(lane: Int)
pub type Command = set_mode(lane: Int, mode: Mode)
pub type Request = query(Query) | command(Command)

pub fn parse(line: [u8]) -> Request fails Refusal {
  text = line.utf8() else fail Refusal.unknown_command
  words = text.words().list()
  verb = words.first() else fail Refusal.unknown_command
  parse_arguments(Verb.from_name(verb.lower_ascii()) else fail Refusal.unknown_command, words[1..])
    else fail Refusal.bad_arguments
}

type Verb = status | mode

fn parse_arguments(verb: Verb, arguments: [Str]) -> Request? {
  match (verb, arguments) {
    (:status, [lane]) => :query(:status(try number(lane)))
    (:mode, [lane, word]) => {
      :command(:set_mode(try number(lane), try Mode.all.first_where(mode => mode.word == word)))
    }
    else => none
  }
}

fn number(word: Str) -> Int? { Int.of(try word.parse_digits(10)) }
