// The protocol's lines, in both directions. README.md describes them.
import ./account { Account }
import ./buffer { Capacity }
import ./lesson { Lesson, Segment }
import ./session { Delivery, Mistake }

pub const max_line_size = 256

// What a player sends before its session, and what it sends during it.
pub type Request = list | play(name: Text, capacity: Capacity, position: Size, keep: Size)

pub type Command =
  | ack(number: Size)
  | buffer(left_ms: Size)
  | stalled(total_ms: Size)
  | seek(position: Size)
  | skip(position: Size)
  | quality(kbps: Size?)  // none for `auto`
  | stop

pub fn parse_request(line: [u8]) -> Request? {
  match (try line.utf8()).words().list() {
    ["list"] => :list
    ["play", name, capacity] => parse_play(name, capacity, "0", "0")
    ["play", name, capacity, position] => parse_play(name, capacity, position, "0")
    ["play", name, capacity, position, keep] => parse_play(name, capacity, position, keep)
    else => none
  }
}

fn parse_play(name: Str, capacity: Str, position: Str, keep: Str) -> Request? {
  :play(
    name,
    try Capacity.of(try parse_number(capacity)),
    try parse_number(position),
    try parse_number(keep),
  )
}

pub fn parse_command(line: [u8]) -> Command? {
  match (try line.utf8()).words().list() {
    ["ack", number] => :ack(try parse_number(number))
    ["buffer", left_ms] => :buffer(try parse_number(left_ms))
    ["stalled", total_ms] => :stalled(try parse_number(total_ms))
    ["seek", position] => :seek(try parse_number(position))
    ["skip", position] => :skip(try parse_number(position))
    ["quality", "auto"] => :quality(none)
    ["quality", kbps] => :quality(try parse_number(kbps))
    ["stop"] => :stop
    else => none
  }
}

fn parse_number(word: Str) -> Size? { Size.of(try word.parse_digits(10)) }

// Why a connection is about to close.
pub type Ending =
  | finished
  | stopped
  | bad_command
  | unknown_lesson
  | mistake(Mistake)
  | full
  | idle
  | shutdown
  | closed
  | lost

pub table ending_word(ending: Ending) -> Literal {
  :finished                  => "finished"
  :stopped                   => "stopped"
  :bad_command               => "bad-command"
  :unknown_lesson            => "unknown-lesson"
  :mistake(:too_small)       => "too-small"
  :mistake(:bad_position)    => "bad-position"
  :mistake(:bad_ack)         => "bad-ack"
  :mistake(:bad_report)      => "bad-report"
  :mistake(:unknown_quality) => "bad-command"
  :full                      => "full"
  :idle                      => "idle"
  :shutdown                  => "shutdown"
  :closed                    => "closed"
  :lost                      => "lost"
}

pub fn end_line(ending: Ending) -> Text { "end {ending_word(ending)}\n" }

pub fn account_line(account: Account) -> Text { "account {account.summary()}\n" }

pub fn lesson_line(lesson: Lesson) -> Text { "lesson {describe_lesson(lesson)}\n" }

pub fn playing_line(lesson: Lesson) -> Text { "playing {describe_lesson(lesson)}\n" }

pub fn seeked_line(position: Size) -> Text { "seeked {position}\n" }

fn describe_lesson(lesson: Lesson) -> Text {
  ladder = lesson.kbps.map(kbps => "{kbps}").join(",")
  "{lesson.name} {lesson.duration_ms} {lesson.segment_ms} {lesson.safety_ms} {ladder}"
}

pub fn put_delivery(edit out: List<u8>, lesson: Lesson, delivery: Delivery) {
  match delivery {
    :start(segment) => out.extend("segment {describe_segment(lesson, segment)}\n")
    :retreat(segment) => out.extend("retreat {describe_segment(lesson, segment)}\n")
    :piece(piece) => {
      out.extend("piece {piece.number} {piece.size}\n")
      out.extend(lesson.bytes_of(piece.segment, piece.offset, piece.size))
      out.push('\n')
    }
  }
}

fn describe_segment(lesson: Lesson, segment: Segment) -> Text {
  "{segment.start} {segment.end} {lesson.kbps[segment.quality]} {segment.size}"
}
