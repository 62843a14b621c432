// Parses a line into a request. README.md lists the commands.
import ./changes { ChangeNumber, Label }
import ./refusal { Refusal }

pub type Request = latest | publish(number: ChangeNumber, label: Label)

pub fn parse_request(line: [u8]) -> Request {
  match words_of(line) {
    ["LATEST"] => :latest
    ["PUBLISH", number, label] => :publish(parse_number(number), parse_label(label))
    else => fail Refusal.unknown
  }
}

fn words_of(line: [u8]) -> List<Str> { (line.utf8() else fail Refusal.bad("text")).words().list() }

fn parse_number(word: Str) -> ChangeNumber {
  number = word.parse_digits(10) else fail Refusal.bad("number")
  ChangeNumber.of(number) else fail Refusal.bad("number")
}

fn parse_label(word: Str) -> Label { Label.of(word) else fail Refusal.bad("label") }
