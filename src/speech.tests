// What players are sent when one of them talks.
import clock { FakeRandom }
import random
import ./world { World }

with Random = FakeRandom()

// These take from one to four bytes. The last two are spaces that mustn't count as a break.
const letters: List<Text> = ["x", "<", "я", "貝", "🦀", "\u{a0}", "\u{3000}"]

// Short and long words, with short and long runs of spaces after them.
fn drawn_talk(edit rng: random.Rng) -> Text {
  alphabet = rng.sample(letters, rng.between(1, 3))
  var text = ""
  for _ in 0..rng.between(1, 40) {
    length = rng.between(1, if rng.chance(0.2) { 70 } else { 8 })
    for _ in 0..length { text.add(alphabet[rng.below(alphabet.size)]) }
    text.add(" ".repeat(if rng.chance(0.1) { rng.between(2, 80) } else { 1 }))
  }

  text.first_bytes(512 - "say ".size)
}

// A plain model, which cuts each line off the front of the text, at the last space if it can.
fn folded(text: Str) -> List<Text> {
  var rest = Text(text.trim()), lines = List<Text>()
  while rest.contains("  ") { rest = rest.replace("  ", " ") }
  while rest.size > 60 {
    end = rest.bytes[..61].find_last(' ') else rest.bytes[..60].trim_partial_char().size
    lines.push(rest[..end])
    rest = Text(rest[end..].trim_prefix(" "))
  }

  lines + [rest]
}

test "whatever is said, each line names its speaker, fits a screen and is filled by the rule" (
  seed: Int,
) {
  var rng = random.new(seed), world = World()
  name = "a".repeat(rng.between(1, 12))
  _ = world.send("ann", "join tonga {name}")
  _ = world.send("bob", "join tonga bob")
  for _ in 0..20 {
    text = drawn_talk(edit rng)
    sent = world.send("ann", "say {text}")
    lines = sent["bob"].lines().map(line => Text(line))
    expect lines.all(line => line.starts_with("<{name}> ") and line.size < 80)
    expect lines == folded(text).map(line => "<{name}> {line}")
    expect sent["ann"] == sent["bob"]
  }
}
