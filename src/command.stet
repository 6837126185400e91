// Turns a player's line into a command.
import ./refusal { Refusal, refuse }

pub type Command = species | help | quit

pub fn parse(line: [u8]) -> Command {
  text = line.utf8() else refuse("That isn't UTF-8 text.")
  match text.lower_ascii().words().list() {
    ["species"] => :species
    ["help"] => :help
    ["quit"] => :quit
    else => refuse("I don't know that command. Type help for a list.")
  }
}

expect parse("  HELP ") == :help
expect parse("dance") fails Refusal { .. }
expect parse([0xff]) fails Refusal { .. }
