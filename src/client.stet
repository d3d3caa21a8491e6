// The clients' protocol. A request is a line of words, and its reply is a line of JSON.
import json
import ./state { Call, Report }

const max_line_size = 256

pub type Request = call(Call) | malformed | incomplete

pub const malformed_reply = "\{\"error\":\"bad_request\"}\n"
pub const unavailable_reply = "\{\"error\":\"unavailable\"}\n"

// Returns true if `take_request` wouldn't have to wait for more input.
pub fn has_request(input: [u8]) -> Bool { input.has('\n') or input.size > max_line_size }

// Removes the first line from `input`, if all of it has arrived.
pub fn take_request(edit input: List<u8>) -> Request {
  if not has_request(input) { return :incomplete }
  end = input.find_or_end('\n')
  if end > max_line_size { return :malformed }
  call = parse(input[..end]) else return :malformed
  input.remove_range(0, end + 1)
  :call(call)
}

fn parse(line: [u8]) -> Call? {
  match (try line.utf8()).words().list() {
    ["model"] => :look_up(:model)
    ["pause"] => :execute(:pause)
    ["resume"] => :execute(:resume)
    else => none
  }
}

pub fn encode_report(report: Report) -> Text { "{json.encode(report)}\n" }
