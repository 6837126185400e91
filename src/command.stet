// Turns a player's line into a command.
import ./board { Choice }
import ./raft { Piece }
import ./refusal { Refusal, refuse }
import ./species { Species }

// A line of over `max_line_size` bytes is refused. Only one of over `max_read_size` closes its
// connection.
const max_line_size = 512
pub const max_read_size = 8_192

pub const max_name_size = 12

// The name of a room or of a player. Everyone sees it, so it mustn't be able to pass for more.
pub type Name = Text
  where 1 <= it.size <= max_name_size and it.bytes.all(byte => byte is 'a'..='z' | '0'..='9')

pub type Command =
  | rooms
  | join(room: Name, player: Name)
  | bots(Size)
  | start
  | choose(Choice)
  | forecast(List<Int>)
  | offer(List<Int>)
  | withdraw
  | accept(Size)
  | decline(Size)
  | pause
  | unpause
  | look
  | say(Text)
  | leave
  | resume(room: Name, key: Text)
  | rules
  | species
  | help
  | quit
  | malformed(reason: Text)

// Returns none for a blank line, which is ignored. Any other line counts as a sign of its player,
// so a malformed one is a command too, which the lobby refuses once it has heard it.
pub fn of_line(line: [u8]) -> Command? {
  if line.size > max_line_size {
    return :malformed("That line is too long. The most is {max_line_size} bytes.")
  }

  if line.trim().is_empty() { return none }
  parse(line) catch refusal { :malformed(refusal.reason) }
}

fn parse(line: [u8]) -> Command {
  text = (line.utf8() else refuse("That isn't UTF-8 text.")).trim()
  lower = text.lower_ascii()
  words = lower.words().list()
  match words {
    ["rooms"] => :rooms
    ["join", room, player] => :join(parse_name(room), parse_name(player))
    ["join", ..] => refuse("Type join ROOM NAME, as in: join tonga ann")
    ["bots", count] => :bots(parse_number(count))
    ["bots", ..] => refuse("Type bots N, as in: bots 2")
    ["start"] => :start
    ["pick", card] => :choose(:pick(parse_species(card), none))
    ["pick", card, piece] => :choose(:pick(parse_species(card), parse_piece(piece)))
    ["pick", ..] => refuse("Type pick SPECIES or pick SPECIES PIECE, as in: pick crab e")
    ["land"] => refuse("Type the numbers of those who go ashore, as in: land 3 7")
    ["land", ..] => :choose(:land(parse_creatures(words[1..])))
    ["stay"] => :choose(:land([]))
    ["try", ..] => :forecast(parse_creatures(words[1..]))
    ["offer"] => refuse("Type the numbers of your creatures and one rival's, as in: offer 3 7")
    ["offer", ..] => :offer(parse_creatures(words[1..]))
    ["withdraw"] => :withdraw
    ["withdraw", ..] => refuse("Type just withdraw, since you have one offer at most.")
    ["accept", number] => :accept(parse_number(number))
    ["accept", ..] => refuse("Type accept and the offer's number, as in: accept 1")
    ["decline", number] => :decline(parse_number(number))
    ["decline", ..] => refuse("Type decline and the offer's number, as in: decline 1")
    ["pause"] => :pause
    ["unpause"] => :unpause
    ["look"] => :look
    ["say", _, ..] => :say(parse_speech(text["say".size..].trim()))
    ["leave"] => :leave
    ["resume", room, key] => :resume(parse_name(room), key)
    ["resume", ..] => refuse("Type resume ROOM KEY, as you were told when the game began.")
    ["rules"] => :rules
    ["species"] => :species
    ["help"] => :help
    ["quit"] => :quit
    else => refuse("I don't know that command. Type help for a list.")
  }
}

fn parse_name(word: Str) -> Name {
  Name.of(word) else refuse("A name is up to {max_name_size} letters and digits.")
}

fn parse_number(word: Str) -> Size {
  Size.of(word.parse_digits(10) else refuse("That takes a number."))
    else refuse("That number is too large.")
}

fn parse_creatures(words: [Str]) -> List<Int> {
  words.map(word => parse_number(word.trim_prefix("#")))
}

// A card is picked by its name and not its place, so that a line that arrives just after the hands
// have passed can't take a different one.
fn parse_species(word: Str) -> Species {
  Species.from_name(word) else refuse("There's no such species. Pick a card by its name.")
}

fn parse_piece(word: Str) -> Piece {
  Piece.from_name(word) else refuse("The raft's pieces are a to e.")
}

// A control character could redraw another player's screen.
fn parse_speech(words: Str) -> Text {
  if words.chars.any(char => char.is_unsafe_to_print()) { refuse("That has a control character.") }
  words
}
