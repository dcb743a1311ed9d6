// What's saved, and the rules that every change to it has to follow.
import server/saved_state
import server/store
import ./chamber { meter }
import ./crew { Crew }
import ./entries { Entry }
import ./nautilus { Nautilus }
import ./refusal { Refusal }
import ./shell
import ./warning { Warning }

const max_log_size = 1_000

pub type State {
  pub nautilus: Nautilus = nautilus.hatch(1),
  pub crew: Crew = Crew(),
  pub readonly past: store.Table<Int, Nautilus> = store.Table(),  // By generation.

  // The latest entries, numbered from 0. Every player's connection follows this table, so a piece
  // of news is saved together with the change that it reports.
  log: store.Table<Int, Entry> = store.Table(),
  pub readonly log_end: Int = 0,
}

pub State is store.Tables

pub const database = saved_state.Database<State>.new()

pub State is saved_state.Stored {
  // This runs after every change, and nothing is saved if a rule is broken.
  fn rules(before: State, after: State, edit tx: saved_state.Tx) {
    kept_chambers = tx.keeps_rule(
      "a sealed chamber never changes",
      keeps_chambers(before.nautilus, after.nautilus),
    )
    proved require kept_chambers
    kept_past =
      tx.keeps_rule("a past shell never changes", after.past.all_old_rows(before.past, _ => false))
    proved require kept_past

    // These are only proved, so they cost nothing as the server runs. They cover any change that's
    // added later, which a claim on `game.obey` or `game.tick` wouldn't.
    if tx.skips_proof { return }
    if after.nautilus.generation == before.nautilus.generation {
      proved require is_at_most_a_second(before.nautilus, after.nautilus)
      proved require logs_any_danger_warning(before, after)
      proved require logs_any_course_warning(before, after)
      proved require is_attended(before.nautilus, after.nautilus, after.crew)
    } else {
      proved require after.past.row(before.nautilus.generation) == before.nautilus
      proved require nautilus.is_fresh(after.nautilus)
    }
  }
}

// Only a nautilus whose life is over may be replaced by another.
fn keeps_chambers(before: Nautilus, after: Nautilus) -> Bool {
  if after.generation != before.generation { return before.fate is not :alive }
  sealed = before.shell.chambers.map(chamber => (chamber.shape, chamber.builders))
  after.shell.chambers.first_items(sealed.size).map(chamber => (chamber.shape, chamber.builders))
    == sealed
}

// Either nothing has moved, or one second has passed, with its one move and its one turn of the
// pumps.
pub spec fn is_at_most_a_second(before: Nautilus, after: Nautilus) -> Bool {
  if after.age == before.age {
    return after.depth == before.depth
      and after.fate == before.fate
      and after.shell.chambers.size == before.shell.chambers.size
      and shell.keeps_liquid(before.shell, after.shell)
  }

  after.age == before.age + 1
    and before.next_depth() returns _
    and after.depth == before.next_depth()
    and if after.fate is :crushed {
      after.shell == before.shell
    } else {
      shell.has_pumped(before.shell, after.shell, after.depth)
    }
}

// Someone is aboard, and in danger, someone has had 20 seconds to act.
pub spec fn is_ready_for(aboard: Crew, animal: Nautilus) -> Bool {
  any member in aboard.members {
    member.seconds_able_to_act > if animal.headroom() <= 60 * meter { 20 } else { 0 }
  }
}

// If a second has passed, the crew was ready for it.
pub spec fn is_attended(before: Nautilus, after: Nautilus, aboard: Crew) -> Bool {
  after.age == before.age or is_ready_for(aboard, before)
}

// A warning that has become due is in the log.
pub spec fn logs_any_danger_warning(before: State, after: State) -> Bool {
  if nautilus.is_danger_warning_due(before.nautilus, after.nautilus) {
    any number in before.log_end..after.log_end { after.is_danger_warning(number) }
  }
}

// Whatever has put the course past the limit, the log warns of it.
pub spec fn logs_any_course_warning(before: State, after: State) -> Bool {
  if nautilus.is_course_warning_due(before.nautilus, after.nautilus) {
    any number in before.log_end..after.log_end { after.is_course_warning(number) }
  }
}

pub fn State.new() -> State { State {} }

pub fn State.hatch_next(edit self) fails Refusal {
  if @nautilus.fate is :alive { fail Refusal.still_alive }
  @past.insert(@nautilus.generation, @nautilus)
  @nautilus = nautilus.hatch(@nautilus.generation + 1)
}

// ## The log

pub spec fn State.entry(self, number: Int) -> Entry? { @log.row(number) }

pub spec fn State.is_danger_warning(self, number: Int) -> Bool {
  @entry(number) is some(entry) and entry.warns_of_danger(@nautilus)
}

pub spec fn State.is_course_warning(self, number: Int) -> Bool {
  @entry(number) is some(entry) and entry.warns_of_course(@nautilus)
}

pub fn State.write_log(edit self, take entry: Entry) {
  claim @log_end == old @log_end + 1 and @entry(old @log_end) == old entry
  claim every number in @log_end - 1_000..old @log_end { @entry(number) == old @entry(number) }
  claim identical(@nautilus, old @nautilus) and identical(@past, old @past)
  claim identical(@crew, old @crew)

  @log.insert(@log_end, entry)
  @log.remove(@log_end - max_log_size)
  @log_end += 1
}

// The number of the oldest entry that's still kept.
pub fn State.log_start(self) -> Int { @log_end - @log.size() }

pub fn State.log_from(self, first: Int) -> List<Text> {
  claim every number in first..@log_end {
    if @entry(number) is some(entry) { result.has(entry.text) }
  }

  @log.all().from(first).values().map(entry => entry.text)
}

pub fn State.warnings_from(self, first: Int) -> List<Warning> {
  claim every number in first..@log_end {
    if @entry(number) is some(entry) and entry.warning is some(kind) { result.has(kind) }
  }

  @log.all().from(first).values().filter_map(entry => entry.warning)
}
