// Saves changes to the game. Each one first brings the saved crew up to date with who's connected.
import semaphore
import server/rules
import ./berths
import ./command { Order }
import ./game
import ./name { Name }
import ./state { database, State }

// The store may save overlapping changes in either order, and then an older list of who's connected
// would replace a newer one. So they take turns.
pub shared port Turns = semaphore.Semaphore

pub fn new() -> semaphore.Semaphore { semaphore.Semaphore.new(1) }

// Time is stopped from when a second can't be saved until one can.
pub type Time = running | stopped

pub type Change = crew_only | order(Name, Order) | second(luck: Size, time: Time)

// The game just before and just after one change. Taking turns keeps any other from between them.
pub data Saved { before: Frozen<State>, after: Frozen<State> }

pub fn save(change: Change) -> Saved {
  semaphore.with_permit(Turns, () => {
    aboard = berths.held()
    before = database.state()
    database.change(rules.no_caller(), (state, _) => {
      game.muster(edit state, aboard)
      match change {
        :crew_only => {}
        :order(player, order) => game.obey(edit state, player, order)
        :second(luck, time) => {
          if time is :stopped { game.resume(edit state) }
          game.pass_second(edit state, luck)
        }
      }
    })

    Saved { before, after: database.state() }
  })
}
