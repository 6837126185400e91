// Lays out a player's talk so that it can't pass for the server's words. Every line names the
// speaker, and is too short for a screen of 80 columns to fold.
import ./command

// How many bytes of talk a line holds.
const width = 60

pub fn lines(speaker: Str, talk: Str) -> List<Text> {
  claim every line in result { line.starts_with("<{speaker}> ") }
  claim every line in result {
    if speaker.size <= command.max_name_size { line.size < 80 }
  }

  wrap(talk).map(row => "<{speaker}> {row}")
}

fn wrap(talk: Str) -> List<Text> {
  claim every row in result { row.size <= width }

  var rows = List<Text>()
  for word in talk.words() {
    if edit rows.last() is some(row) and row.size + 1 + word.size <= width {
      row.add(" {word}")
      continue
    }

    var rest = word
    while not rest.is_empty() {
      piece = rest.first_bytes(width)
      rows.push(piece)
      rest = rest[piece.size..]
    }
  }

  rows
}
