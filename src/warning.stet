// The three kinds of warning: their words, and which of them end a hush.
import ./nautilus { Nautilus }
import ./units { meters }

// - `danger`: the limit is within 60 m. The readings repeat it for as long as that's so.
// - `course_by_seal`: a seal has lowered the limit, and left the course past it.
// - `course_by_order`: a player has steered past the limit. They see it under their order's line,
//   so it can wait for a crewmate who is hushed.
pub table Warning | ends_hush: Bool {
  danger          | true
  course_by_seal  | true
  course_by_order | false
}

// Only a warning begins with "!!".
pub fn Warning.words(self, animal: Nautilus) -> Text {
  claim if self is :danger { tells_of_danger(result, animal) }

  limit = meters(animal.shell.limit())
  match self {
    :danger => "!! WARNING: chamber {animal.shell.weakest() + 1} bears only {limit}."
      + " That's {meters(animal.headroom())} below us."
    :course_by_seal => {
      :hold(target) = animal.course else panic("a course that's too deep has a depth")
      "!! WARNING: we're steering for {meters(target)}, past the {limit} that the shell can bear."
    }
    :course_by_order => "!! WARNING: that's past the {limit} that the shell can bear."
  }
}

// This is a warning that names the weakest chamber and the limit, and says how far below that is,
// without overstating it.
pub spec fn tells_of_danger(text: Str, animal: Nautilus) -> Bool {
  text
    == "!! WARNING: chamber {animal.shell.weakest() + 1} bears only {animal.shell.limit() / 100} m."
      + " That's {animal.headroom() / 100} m below us."
}

// This ends with a warning that the course is past the limit, and says what the limit is.
pub spec fn tells_of_course(text: Str, animal: Nautilus) -> Bool {
  :hold(target) = animal.course else return false
  past = "past the {animal.shell.limit() / 100} m that the shell can bear."
  text.ends_with("\n!! WARNING: that's {past}")
    or text == "!! WARNING: we're steering for {target / 100} m, {past}"
}
