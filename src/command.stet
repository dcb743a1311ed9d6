// Turns a player's line into a command.
import ./building { Plan, Room, Thickness }
import ./chamber { Goal, meter, Shares, total_shares }
import ./crew { Job }
import ./motion { Course, Depth }
import ./shell { Flow, GoalOrder, Percent, PumpOrder }

// An order changes the saved game, and the whole crew reads of it in the log.
pub type Order =
  | say(Text)
  | steer(Course)
  | pump(PumpOrder)
  | goal(GoalOrder)
  | hunt
  | begin_chamber(Plan)
  | help_build
  | scrap
  | hatch

// The job that a player takes up by giving this order.
pub fn Order.job(self) -> Job? {
  match self {
    :hunt => :hunt
    :begin_chamber(_) | :help_build => :build
    :say(_) | :steer(_) | :pump(_) | :goal(_) | :scrap | :hatch => none
  }
}

// A question is answered only to the player who asked.
pub type Question =
  | look
  | cutaway
  | log
  | plans
  | trim
  | past
  | past_shell(generation: Int)
  | who
  | help

pub type Command = order(Order) | ask(Question) | hush | hush_off | quit

// What to tell a player whose line isn't a command.
pub data Mistake { advice: Text }

pub const help = """
  look                 depth, tilt and what's behind them
  shell                a cutaway, with each chamber's builders
  log                  the latest news, the cutaway and the readings
  steer DEPTH          jet to a depth in meters and stay there (steer off drifts)
  hunt                 catch food, which is richer deeper down
  plans                the choices for the next chamber
  build ROOM WALL      begin one: snug, roomy or vast; thin, medium or thick
  build                help with the chamber that's begun (scrap gives it up)
  pump N               empty chamber N, with all the free shares of effort
  pump N 2 30%         use 2 shares, and stop at 30% full (0 shares stops now)
  flood N 2 30%        the same, but let liquid in, as ballast
  balance N            empty or flood chamber N until we weigh what water does
  level N              empty or flood it until the weight is even fore and aft
  balance N 2          use 2 shares (level N 2 does too, and 0 stops either)
  trim                 where balance and level would stop, for each chamber
  hatch                begin the next nautilus, once this voyage is over
  past, past N         earlier voyages, or the cutaway of one
  say TEXT             talk to the crew
  hush                 hold the log back, until hush off, an order or a warning
  who, help, quit
  """

pub fn parse(line: [u8]) -> Command fails Mistake {
  text = line.utf8() else fail Mistake { advice: "Please send UTF-8 text." }

  // With a control character, such as CR, a player's words could pass for a warning.
  if text.char_list().any(char => char.is_unsafe_to_print()) {
    fail Mistake { advice: "Please leave out control characters." }
  }

  lowered = text.lower_ascii()
  words = lowered.words().list()
  match words {
    ["say", _, ..] => :order(:say(text.trim()["say".size..].trim()))
    ["say"] => fail Mistake { advice: "Say what?" }
    ["steer", course] if parse_course(course) is some(parsed) => :order(:steer(parsed))
    ["steer", ..] => fail Mistake {
      advice: "Steer for a depth from 0 to {motion.sea_floor / meter}, as in steer 120, or steer off.",
    }
    ["pump", ..] => :order(:pump(parse_pump_order(:outward, words[1..])))
    ["flood", ..] => :order(:pump(parse_pump_order(:inward, words[1..])))
    ["balance", ..] => :order(:goal(parse_goal_order(:balance, words[1..])))
    ["level", ..] => :order(:goal(parse_goal_order(:level, words[1..])))
    ["hunt"] => :order(:hunt)
    ["build"] => :order(:help_build)
    ["build", room, wall] if parse_plan(room, wall) is some(plan) => :order(:begin_chamber(plan))
    ["build", ..] => fail Mistake {
      advice: "Build snug, roomy or vast, with a thin, medium or thick wall, as in build roomy medium.",
    }
    ["scrap"] => :order(:scrap)
    ["hatch"] => :order(:hatch)
    ["look"] => :ask(:look)
    ["shell"] => :ask(:cutaway)
    ["log"] => :ask(:log)
    ["plans"] => :ask(:plans)
    ["trim"] => :ask(:trim)
    ["past"] => :ask(:past)
    ["past", word] if parse_number(word) is some(generation) => :ask(:past_shell(generation))
    ["who"] => :ask(:who)
    ["help"] => :ask(:help)
    ["hush"] => :hush
    ["hush", "off"] => :hush_off
    ["hush", ..] => fail Mistake { advice: "Type hush, or hush off." }
    ["quit"] => :quit
    else => fail Mistake { advice: "That isn't a command. Type help for the list." }
  }
}

fn parse_course(word: Str) -> Course? {
  if word == "off" { return :drift }
  meters = try parse_number(word.trim_suffix("m"))
  :hold(try Depth.of(try meters.checked_mul(meter)))
}

fn parse_plan(room: Str, wall: Str) -> Plan? {
  Plan { room: try Room.from_name(room), thickness: try Thickness.from_name(wall) }
}

fn parse_pump_order(flow: Flow, words: [Str]) -> PumpOrder fails Mistake {
  try_parse_pump_order(flow, words) else fail Mistake {
    advice: "Give a chamber, and if you like 0 to {total_shares} shares and a level, as in 8 3 20%.",
  }
}

fn try_parse_pump_order(flow: Flow, words: [Str]) -> PumpOrder? {
  index = try parse_index(try words.first())
  usual = PumpOrder { index, flow, shares: none, percent: if flow is :outward { 0 } else { 100 } }
  match words[1..] {
    [] => usual
    [percent] if percent.ends_with("%") => PumpOrder {
      ..usual,
      percent: try parse_percent(percent),
    }
    [shares] => PumpOrder { ..usual, shares: try parse_shares(shares) }
    [shares, percent] => PumpOrder {
      ..usual,
      shares: try parse_shares(shares),
      percent: try parse_percent(percent),
    }
    else => none
  }
}

fn parse_goal_order(goal: Goal, words: [Str]) -> GoalOrder fails Mistake {
  try_parse_goal_order(goal, words) else fail Mistake {
    advice: "Give a chamber, and if you like 0 to {total_shares} shares, but no percentage,"
      + " as in {goal.name} 8 2.",
  }
}

fn try_parse_goal_order(goal: Goal, words: [Str]) -> GoalOrder? {
  index = try parse_index(try words.first())
  match words[1..] {
    [] => GoalOrder { index, goal, shares: none }
    [shares] => GoalOrder { index, goal, shares: try parse_shares(shares) }
    else => none
  }
}

fn parse_index(word: Str) -> Size? { Size.of((try parse_number(word)) - 1) }

fn parse_shares(word: Str) -> Shares? { Shares.of(try parse_number(word)) }

fn parse_percent(word: Str) -> Percent? { Percent.of(try parse_number(try word.strip_suffix("%"))) }

fn parse_number(word: Str) -> Int? { Int.of(try word.to_u64()) }
