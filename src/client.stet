// The clients' protocol. A request is a line of words, and its reply is a line of JSON.
import json
import ./engine { Call }
import ./model { MoveLimit }
import ./reports { Query, Report }
import ./score { Days }
import ./state { Command }

const max_line_size = 256
const default_depth = 10

type Depth = Int where 1 <= it <= 10_000  // This keeps a reply under a megabyte.
type DayNumber = u32 where it > 0

pub type Request = call(Call) | malformed | incomplete

// Returns true if `take_request` wouldn't have to wait for more input.
pub fn has_request(input: [u8]) -> Bool { input.has('\n') or input.size > max_line_size }

// Removes the first line from `input`, if all of it has arrived.
pub fn take_request(edit input: List<u8>) -> Request {
  claim never panics

  // A request takes just its own line, and an unfinished line is kept whole.
  claim if result is :call(_) {
    (old input).find('\n') is some(end) and end <= 256 and input == (old input)[end + 1..]
  } else {
    input == old input
  }

  claim (result is :incomplete) == (not (old input).has('\n') and old input.size <= 256)

  if not has_request(input) { return :incomplete }
  end = input.find_or_end('\n')
  if end > max_line_size { return :malformed }
  call = parse(input[..end]) else return :malformed
  input.remove_range(0, end + 1)
  :call(call)
}

fn parse(line: [u8]) -> Call? {
  words = (try line.utf8()).words().list()
  if parse_query(words) is some(query) { return :look_up(:report(query)) }
  :execute(try parse_command(words))
}

fn parse_query(words: [Str]) -> Query? {
  match words {
    ["book"] => :book(default_depth)
    ["book", depth] => :book(try Depth.of(try depth.parse_digits(10)))
    ["imbalances"] => :imbalances
    ["prediction"] => :prediction
    ["model"] => :model
    ["score"] => :score(none)
    ["score", day] => :score(try parse_days(day, day))
    ["score", first, last] => :score(try parse_days(first, last))
    else => none
  }
}

fn parse_command(words: [Str]) -> Command? {
  match words {
    ["pause"] => :pause
    ["resume"] => :resume
    ["reset"] => :reset
    ["limit", ticks] => :limit(try MoveLimit.of(try ticks.parse_digits(10)))
    ["carry", "on"] => :carry(true)
    ["carry", "off"] => :carry(false)
    else => none
  }
}

fn parse_days(first_word: Str, last_word: Str) -> Days? {
  first = try DayNumber.of(try first_word.parse_digits(10))
  last = try DayNumber.of(try last_word.parse_digits(10))
  if first <= last { Days { first, last } } else { none }
}

pub fn encode_report(report: Report) -> List<u8> {
  if report is :no_such_day { return encode_error("no_such_day") }
  concat([json.encode(report), "\n"])
}

pub fn encode_error(word: Str) -> List<u8> {
  concat([json.object().put("error", word).finish(), "\n"])
}
