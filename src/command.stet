// Turns a player's line into a command.

pub type Command = say(Text) | who | help | quit

// What to tell a player whose line isn't a command.
pub data Mistake { advice: Text }

pub const help = """
  say TEXT                        talk to the crew
  who                             list the crew
  help, quit
  """

pub fn parse(line: [u8]) -> Command fails Mistake {
  text = line.utf8() else fail Mistake { advice: "Please send UTF-8 text." }

  // With a control character, such as CR, a player's words could pass for a warning.
  if text.char_list().any(char => char.is_unsafe_to_print()) {
    fail Mistake { advice: "Please leave out control characters." }
  }

  match text.lower_ascii().words().list() {
    ["say", _, ..] => :say(text.trim()["say".size..].trim())
    ["say"] => fail Mistake { advice: "Say what?" }
    ["who"] => :who
    ["help"] => :help
    ["quit"] => :quit
    else => fail Mistake { advice: "That isn't a command. Type help for the list." }
  }
}
