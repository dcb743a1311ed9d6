// Who is aboard. This isn't saved, since a restart ends every connection.
import semaphore
import shared_state { SharedState, Visitor }
import tasks
import ./name { Name }

pub const max_size = 8

pub table Job | title: Str {
  hunt        | "hunter"
  build       | "builder"
}

pub data Member { name: Name, job: Job = :hunt }

// Who's at work in one second.
pub data Hands { hunters: Size, builders: List<Name> = [] }

pub type Crew {
  members: List<Member> = [],
  seconds_aboard: Int = 0,  // Since the nautilus last had no crew.
}
  claim @members.size <= max_size
  claim if @members.is_empty() { @seconds_aboard == 0 }
  // Nobody can take the name of someone who's aboard.
  claim every member in @members { @members.count(other => other.name == member.name) == 1 }

pub shared port Aboard = SharedState<Crew>

fn Crew.visit_tables(edit self, edit _visitor: Visitor) {}

pub fn new() -> SharedState<Crew> { shared_state.new(Crew {}, Crew.visit_tables) }

pub type NoBerth = name_taken | crew_full

fn Crew.add(edit self, name: Name) fails NoBerth {
  if @members.any(member => member.name == name) { fail NoBerth.name_taken }
  if @members.size >= max_size { fail NoBerth.crew_full }
  @members.push(Member { name })
}

fn Crew.remove(edit self, name: Name) {
  if @members.all(member => member.name == name) { @seconds_aboard = 0 }
  @members.retain(member => member.name != name)
}

fn Crew.count_second(edit self) -> Int {
  if not @members.is_empty() { @seconds_aboard += 1 }
  @seconds_aboard
}

fn Crew.set_job(edit self, name: Name, job: Job) {
  // Only this player's job changes.
  claim @members.size == old @members.size and every index, member in old @members {
    @members[index] == if member.name == name { Member { name, job } } else { member }
  }

  index = @members.find_where(member => member.name == name) else panic("a player has a berth")
  @members[index].job = job
}

fn Crew.hands(self) -> Hands {
  // The builders are just those aboard whose job is to build, and everyone has one job.
  claim every name: Name {
    result.builders.has(name) == @members.has(Member { name, job: :build })
  }

  claim result.hunters + result.builders.size == @members.size

  Hands {
    hunters: @members.count(member => member.job is :hunt),
    builders: @members.filter(member => member.job is :build).map(member => member.name),
  }
}

// A player's place aboard, which is given up however their connection ends.
pub unique type Berth { pub readonly name: Name } cleanup leave(name)

pub fn board(name: Name) -> Berth fails NoBerth {
  shared_state.change(Aboard, (crew, _) => crew.add(name))
  Berth { name }
}

fn leave(name: Name) { shared_state.change(Aboard, (crew, _) => crew.remove(name)) }

pub fn members() -> List<Member> { shared_state.read(Aboard, crew => crew.members) }

pub fn hands() -> Hands { shared_state.read(Aboard, crew => crew.hands()) }

// Notes that a second has passed, and returns how many have since the nautilus last had no crew.
pub fn count_second() -> Int {
  shared_state.change(Aboard, (crew, _) => crew.count_second())
}

pub fn set_job(name: Name, job: Job) {
  shared_state.change(Aboard, (crew, _) => crew.set_job(name, job))
}

// ## Keeping jobs in step with the log
//
// Jobs aren't saved, so one changes only after its order has reached the disk. A second that was
// worked in between would name builders whom the log had already sent hunting.

pub shared port Turns = semaphore.Semaphore

pub fn new_turns() -> semaphore.Semaphore { semaphore.Semaphore.new(1) }

// Runs a second of the game, or an order that changes a job, while no other is under way.
pub fn in_turn<R, E>(work: fn() -> R fails E | tasks.CancelReason) -> R
    fails E | tasks.CancelReason {
  semaphore.with_permit(Turns, work)
}
