// A crew member's name. Everyone sees it, so it mustn't be able to pass for anything else.
pub type Name = Text where is_name(it)

pub const rule = "A name is 2 to 12 letters, from a to z."

fn is_name(text: Str) -> Bool { 2 <= text.size <= 12 and text.bytes.all(c => c is 'a'..='z') }

pub fn parse(line: [u8]) -> Name? { Name.of((try line.utf8()).trim().lower_ascii()) }

test parse {
  " Ann "         => "ann"
  "a"             => none
  "ann b"         => none
  "<ann>"         => none
  "abcdefghijklm" => none
}
