// Turns a player's line into a command.
import ./refusal { Refusal, refuse }

const max_name_size = 12

// The name of a room or of a player. Everyone sees it, so it mustn't be able to pass for more.
pub type Name = Text
  where 1 <= it.size <= max_name_size and it.bytes.all(byte => byte is 'a'..='z' | '0'..='9')

pub type Command =
  | rooms
  | join(room: Name, player: Name)
  | say(Text)
  | leave
  | species
  | help
  | quit

pub fn parse(line: [u8]) -> Command {
  text = (line.utf8() else refuse("That isn't UTF-8 text.")).trim()
  match text.lower_ascii().words().list() {
    ["rooms"] => :rooms
    ["join", room, player] => :join(parse_name(room), parse_name(player))
    ["join", ..] => refuse("Type join ROOM NAME, as in: join tonga ann")
    ["say", _, ..] => :say(parse_speech(text["say".size..].trim()))
    ["leave"] => :leave
    ["species"] => :species
    ["help"] => :help
    ["quit"] => :quit
    else => refuse("I don't know that command. Type help for a list.")
  }
}

fn parse_name(word: Str) -> Name {
  Name.of(word) else refuse("A name is up to {max_name_size} letters and digits.")
}

// A control character could redraw another player's screen.
fn parse_speech(words: Str) -> Text {
  if words.chars.any(char => char.is_unsafe_to_print()) { refuse("That has a control character.") }
  words
}
