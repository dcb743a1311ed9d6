// Answers what a player asks. Nothing here changes the game.
import ./command { Question }
import ./crew { Member }
import ./cutaway
import ./look
import ./plans_table
import ./report
import ./state { State }
import ./trim_table

const entries_shown = 20  // By log.
const voyages_shown = 20  // By past.

pub fn answer(state: State, members: [Member], question: Question) -> Text {
  match question {
    :look => look.of(state.nautilus)
    :cutaway => cutaway.of(state.nautilus)
    :log => "{recent_news(state)}\n{cutaway.of(state.nautilus)}\n{report.readings(state.nautilus)}"
    :plans => plans_table.of(state.nautilus)
    :trim => trim_table.of(state.nautilus)
    :past => {
      latest = state.past.all().reversed().limit(voyages_shown).values().reversed()
      if latest.is_empty() { return "This is the first voyage." }
      latest.map(animal => report.epitaph(animal)).join("\n")
    }
    :past_shell(generation) => {
      animal = state.past.get(generation) else return "No earlier voyage has that number."
      "{cutaway.of(animal)}\n{report.epitaph(animal)}"
    }
    :who => roll_call(members)
    :help => command.help
  }
}

// The first line of each of the latest entries. They're indented, so that an old warning doesn't
// pass for a new one.
fn recent_news(state: State) -> Text {
  entries = state.log_from(state.log_end - entries_shown)
  "Lately:" + entries.map(entry => "\n  {entry.cut('\n').0}").join("")
}

fn roll_call(members: [Member]) -> Text {
  "Aboard: {members.map(member => "{member.boarding.name} ({member.job.title})").join(", ")}."
}
