// Turns a player's line into a command.
import ./chamber { meter }
import ./motion { Course, Depth }

// An order changes the saved game, and the whole crew reads of it in the log.
pub type Order = say(Text) | steer(Course) | hatch

// A question is answered only to the player who asked.
pub type Question = look | who | help

pub type Command = order(Order) | ask(Question) | quit

// What to tell a player whose line isn't a command.
pub data Mistake { advice: Text }

pub const help = """
  look                            depth, tilt and what's behind them
  steer DEPTH, steer off          jet to a depth in meters and stay there, or drift
  hatch                           begin the next nautilus, once this one's voyage is over
  say TEXT                        talk to the crew
  who                             list the crew
  help, quit
  """

pub fn parse(line: [u8]) -> Command fails Mistake {
  text = line.utf8() else fail Mistake { advice: "Please send UTF-8 text." }

  // With a control character, such as CR, a player's words could pass for a warning.
  if text.char_list().any(char => char.is_unsafe_to_print()) {
    fail Mistake { advice: "Please leave out control characters." }
  }

  match text.lower_ascii().words().list() {
    ["say", _, ..] => :order(:say(text.trim()["say".size..].trim()))
    ["say"] => fail Mistake { advice: "Say what?" }
    ["steer", course] if parse_course(course) is some(parsed) => :order(:steer(parsed))
    ["steer", ..] => fail Mistake {
      advice: "Steer for a depth from 0 to {motion.sea_floor / meter}, as in steer 120, or steer off.",
    }
    ["hatch"] => :order(:hatch)
    ["look"] => :ask(:look)
    ["who"] => :ask(:who)
    ["help"] => :ask(:help)
    ["quit"] => :quit
    else => fail Mistake { advice: "That isn't a command. Type help for the list." }
  }
}

fn parse_course(word: Str) -> Course? {
  if word == "off" { return :drift }
  meters = try parse_number(word.trim_suffix("m"))
  :hold(try Depth.of(try meters.checked_mul(meter)))
}

fn parse_number(word: Str) -> Int? { Int.of(try word.to_u64()) }
