// The lessons that the server offers. They're read once, at the start, and never change.
import settings
import server/config
import ./lesson { Lesson }

pub type Catalog { pub readonly lessons: Map<Text, Lesson> }

pub fn load(file: Path) -> Catalog {
  var lessons = Map<Text, Lesson>()
  for lesson in settings.json_file<List<Lesson>>(file) {
    if lessons.has(lesson.name) {
      fail config.exit_error(2, "two lessons are named {lesson.name}")
    }

    lessons[lesson.name] = lesson
  }

  Catalog { lessons }
}
