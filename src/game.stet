// Applies the crew's orders and the passing of time to the saved game, and writes them in the log.
// Each function edits a draft of the State, which is discarded if the order is refused.
import ./chamber { meter }
import ./command { Order }
import ./crew { Boarding, Hands }
import ./entries
import ./name { Name }
import ./nautilus { Event }
import ./refusal { Refusal }
import ./shell
import ./state {
  is_at_most_a_second, is_attended, is_ready_for, logs_any_course_warning, logs_any_danger_warning,
  State,
}

const seconds_between_readings = 10
const seconds_between_feasts = 90
const first_feast_age = 30

// In danger, time waits until someone has had this long to read the warning and act. That's counted
// from their boarding, and again once time resumes after failed saves.
const grace_seconds = 20

// Makes these players the crew, and logs who has gone and who has come.
pub fn muster(edit state: State, aboard: [Boarding]) {
  claim identical(state.nautilus, old state.nautilus) and identical(state.past, old state.past)
  claim state.log_end >= old state.log_end
  claim state.crew == (old state.crew).mustered(aboard)

  gone = state.crew.members.filter(member => not aboard.has(member.boarding))
  come = aboard.filter(boarding => state.crew.member(boarding) is none)
  for member in gone { state.write_log(entries.left(member.boarding.name)) }
  for boarding in come { state.write_log(entries.boarded(boarding.name)) }
  state.crew = state.crew.mustered(aboard)
}

pub fn obey(edit state: State, player: Name, order: Order) fails Refusal {
  // An order takes no time, so it moves neither the nautilus nor its liquid.
  claim if order is not :hatch {
    state.nautilus.age == old state.nautilus.age
      and is_at_most_a_second(old state.nautilus, state.nautilus)
  }

  claim logs_any_course_warning(old state, state)

  match order {
    :say(words) => state.write_log(entries.said(player, words))
    :steer(course) => {
      state.nautilus.steer(course)
      state.write_log(entries.steered(player, state.nautilus))
    }
    :pump(pump_order) => {
      shares = state.nautilus.assign_pump(pump_order)
      state.write_log(entries.set_pump(player, pump_order, shares))
    }
    :goal(goal_order) => {
      shares = state.nautilus.assign_goal(goal_order)
      state.write_log(entries.set_goal(player, goal_order, shares))
    }
    :hunt => {
      state.nautilus.check_alive()
      state.write_log(entries.went_hunting(player))
    }
    :begin_chamber(plan) => {
      shape = state.nautilus.begin_chamber(plan)
      state.write_log(entries.began_chamber(player, state.nautilus, plan, shape))
    }
    :help_build => {
      state.nautilus.check_site()
      state.write_log(entries.joined_builders(player))
    }
    :scrap => {
      state.nautilus.scrap()
      state.write_log(entries.scrapped(player))
    }
    :hatch => {
      state.hatch_next()
      state.write_log(entries.hatched(player, state.nautilus))
      state.write_log(entries.readings(state.nautilus))
    }
  }

  if order.job() is some(job) { state.crew.set_job(player, job) }
}

// Tells the crew that time is no longer stopped for the disk. They couldn't act while it was, so in
// danger they all get a newcomer's time.
pub fn resume(edit state: State) {
  claim identical(state.nautilus, old state.nautilus) and identical(state.past, old state.past)
  claim state.log_end == old state.log_end + 2
  claim state.entry(old state.log_end)?.text == "The game can be saved again, so orders work."
  claim state.entry(old state.log_end + 1) == entries.readings(state.nautilus)
  claim if state.nautilus.fate is :alive and state.nautilus.headroom() <= 60 * meter {
    every member in state.crew.members { member.seconds_able_to_act == 0 }
  } else {
    state.crew == old state.crew
  }

  state.write_log(entries.resumed())
  state.write_log(entries.readings(state.nautilus))
  if state.nautilus.is_in_danger() { state.crew.restart_counts() }
}

// Counts a second for each of the crew, and lets it pass in the sea unless that has to wait. A
// second that's waited is saved like any other, so it counts only if an order could have been too.
pub fn pass_second(edit state: State, luck: Size) {
  claim logs_any_danger_warning(old state, state) and logs_any_course_warning(old state, state)
  claim is_at_most_a_second(old state.nautilus, state.nautilus)
  claim is_attended(old state.nautilus, state.nautilus, state.crew)

  // It waits for nothing else.
  claim if old state.nautilus.fate is :alive and is_ready_for(state.crew, old state.nautilus) {
    state.nautilus.age == old state.nautilus.age + 1
  }

  // The second is worked by those whose job is to build, and it changes nobody's job.
  claim if state.nautilus.age != old state.nautilus.age and state.nautilus.fate is not :crushed {
    nautilus.has_built(old state.nautilus, state.nautilus, state.crew.hands().builders)
  }

  claim crew.has_counted_second(old state.crew, state.crew)
  claim identical(state.past, old state.past)
  claim state.nautilus.generation == old state.nautilus.generation
  claim shell.keeps_sealed(old state.nautilus.shell, state.nautilus.shell)

  state.crew.count_second()
  wait = if state.nautilus.is_in_danger() { grace_seconds } else { 0 }
  if state.crew.members.any(member => member.seconds_able_to_act > wait) {
    tick(edit state, state.crew.hands(), luck)
  }
}

// Lets one second pass in the sea. `luck` is a random number.
fn tick(edit state: State, hands: Hands, luck: Size) {
  // A warning that's due is written in the log, by the same change that makes it due.
  claim logs_any_danger_warning(old state, state) and logs_any_course_warning(old state, state)

  // If the nautilus is alive, it lives through just one second.
  claim is_at_most_a_second(old state.nautilus, state.nautilus)
  claim if old state.nautilus.fate is :alive { state.nautilus.age == old state.nautilus.age + 1 }
  claim if old state.nautilus.fate is :alive and state.nautilus.fate is not :crushed {
    nautilus.has_built(old state.nautilus, state.nautilus, hands.builders)
  }

  // It keeps every sealed chamber and past shell.
  claim identical(state.past, old state.past) and identical(state.crew, old state.crew)
  claim state.nautilus.generation == old state.nautilus.generation
  claim shell.keeps_sealed(old state.nautilus.shell, state.nautilus.shell)

  events = state.nautilus.tick(hands)
  animal = state.nautilus
  prove is_at_most_a_second(old state.nautilus, animal)

  // The cutaway comes first, so that it can't push a warning off a player's screen.
  has_sealed = events.has(:sealed)
  if has_sealed or events.has(:grew_up) { state.write_log(entries.cutaway_of(animal)) }
  log_events(edit state, events)
  if animal.fate is not :alive { return }
  if animal.age % seconds_between_feasts == first_feast_age {
    feast = state.nautilus.smell_feast(luck)
    state.write_log(entries.smelled(feast, animal.age))
  }

  if has_sealed or animal.age % seconds_between_readings == 0 {
    state.write_log(entries.readings(animal))
  }
}

fn log_events(edit state: State, events: [Event]) {
  proved require events.size <= nautilus.max_events
  claim identical(state.nautilus, old state.nautilus) and identical(state.past, old state.past)
  claim identical(state.crew, old state.crew)
  claim state.log_end == old state.log_end + events.size
  claim if events.find(:danger_warning) is some(at) {
    state.is_danger_warning(old state.log_end + at)
  }

  claim if events.find(:course_warning) is some(at) {
    state.is_course_warning(old state.log_end + at)
  }

  for event in events { state.write_log(entries.event(state.nautilus, event)) }
}
