// Who is connected. This isn't saved, so that players can come and go while nothing can be.
import shared_state { SharedState, Visitor }
import ./crew { Boarding }
import ./name { Name }

pub const count = 8

pub type Berths { held: List<Boarding> = [] }
  claim @held.size <= 8
  // Nobody can take the name of someone who's aboard.
  claim every boarding in @held { @held.count(other => other.name == boarding.name) == 1 }

pub shared port Aboard = SharedState<Berths>

fn Berths.visit_tables(edit self, edit _visitor: Visitor) {}

pub fn new() -> SharedState<Berths> { shared_state.new(Berths {}, Berths.visit_tables) }

pub type NoBerth = name_taken | crew_full

fn Berths.add(edit self, boarding: Boarding) fails NoBerth {
  if @held.any(other => other.name == boarding.name) { fail NoBerth.name_taken }
  if @held.size >= count { fail NoBerth.crew_full }
  @held.push(boarding)
}

fn Berths.remove(edit self, name: Name) { @held.retain(boarding => boarding.name != name) }

// A player's place aboard, which is given up however their connection ends.
pub unique type Berth { pub readonly name: Name } cleanup leave(name)

pub fn board(name: Name) -> Berth fails NoBerth {
  boarding = Boarding { name, ticket: Random.below(1 << 60) }
  shared_state.change(Aboard, (berths, _) => berths.add(boarding))
  Berth { name }
}

fn leave(name: Name) {
  shared_state.change(Aboard, (berths, _) => berths.remove(name))
}

pub fn held() -> List<Boarding> { shared_state.read(Aboard, berths => berths.held) }
