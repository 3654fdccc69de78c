// Reads what the officer types, an order on each line.
import streams
import ./race { Order }
import ./signals { Preparatory }

// A longer line can't be an order, so it isn't kept.
const max_line_bytes = 1024

pub type Request =
  | order(Order)
  | resume_at(Text)  // The word after `resume`. Which time it is depends on the date and the zone.
  | status
  | quit
  | not_one_time
  | unknown_flag
  | unknown

pub type Reader { lines: streams.LineReader }

pub fn Reader.new() -> Reader { Reader { lines: streams.LineReader.new(max_line_bytes) } }

// Returns the requests whose lines these bytes complete.
pub fn Reader.add(edit self, take bytes: List<u8>) -> List<Request> {
  var requests = List<Request>(), unread = bytes
  loop {
    has_line = @lines.next_from_buffer(edit unread, ended: false) catch _ {
      requests.push(:unknown)
      continue
    }

    if not has_line { return requests }
    line = @lines.line().utf8_lossy().trim().lower_ascii()
    if not line.is_empty() { requests.push(parse(line)) }
  }
}

fn parse(line: Str) -> Request {
  match line.words().list() {
    ["postpone"] => :order(:postpone)
    ["recall"] => :order(:recall)
    ["resume"] => :order(:resume)
    ["resume", word] => :resume_at(word)
    ["resume", ..] => :not_one_time
    ["started"] => :order(:started)
    ["prep", word] if Preparatory.parse(word) is some(flag) => :order(:prep(flag))
    ["prep", ..] => :unknown_flag
    ["x"] => :order(:x)
    ["clear"] => :order(:clear)
    ["status"] => :status
    ["quit"] => :quit
    else => :unknown
  }
}
