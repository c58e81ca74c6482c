// The protocol's lines, in both directions. README.md describes them.
import ./lesson { Lesson }

pub const max_line_size = 256

// What a player sends.
pub type Command = list

// Why the server refused a command. The connection ends after any of these.
pub table Refusal | code: Str {
  bad_command     | "bad-command"
}

pub fn parse_command(line: [u8]) -> Command? {
  match (try line.utf8()).words().list() {
    ["list"] => :list
    else => none
  }
}

pub fn lesson_line(lesson: Lesson) -> Text {
  ladder = lesson.kbps.map(kbps => "{kbps}").join(",")
  "lesson {lesson.name} {lesson.duration_ms} {lesson.segment_ms} {lesson.safety_ms} {ladder}\n"
}

pub fn error_line(refusal: Refusal) -> Text { "error {refusal.code}\n" }
