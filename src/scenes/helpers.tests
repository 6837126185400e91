// A scene runs the real main on a simulated network and clock, so a wait takes no time and a race
// can be repeated. These are the steps that scenes share.
import server/scenarios { write_bytes }
import ../main
import ../samples { pair }

pub fn with_server(scenario: fn()) {
  scenarios.run(main.main, settings: ["--listen", "127.0.0.1:8090"], scenario)
}

// Sends a line on the named connection, which stays open, and returns what arrives within a second.
pub fn send(connection: Str, line: Str) -> Text {
  write_bytes(connection, "{line}\n", 1s).bytes().utf8_lossy()
}

pub fn receive(connection: Str) -> Text { write_bytes(connection, "", 1s).bytes().utf8_lossy() }

// Seats these players in the room tonga, each on a connection of the same name.
pub fn gather(players: [Text]) {
  for player in players { _ = send(player, "join tonga {player}") }
  for player in players { _ = receive(player) }
}

// Starts a game, and returns the screen that each player is shown.
pub fn set_sail(players: [Text]) -> List<Text> {
  gather(players)
  first = send(players[0], "start")
  [first].list() + players[1..].map(receive)
}

// The first word of each row in the last table of cards: a species, or a creature's number.
pub fn options(screen: Str) -> List<Text> {
  lines = screen.lines()
  heading = lines.find_last_where(line => line.starts_with("  species")) else panic("{screen}")
  rows = lines[heading + 1..].filter(line => line.starts_with("  "))
  rows.map(row => Text(row.words().first() else panic("{screen}")))
}

// A legal move for the last turn on this screen.
pub fn simple_move(screen: Str) -> Text {
  prompt = screen.lines().last_where(line => line.starts_with("Your move")) else panic("{screen}")
  if prompt == "Your move: stay" { return "stay" }
  "{if prompt.contains("pick") { "pick" } else { "land" }} {options(screen)[0]}"
}

// Plays a leg's five picks from these screens, and returns each player's screen for the landing.
pub fn draft(players: [Text], take screens: List<Text>) -> List<Text> {
  for _ in 0..5 {
    for at, player in players { screens[at] = send(player, simple_move(screens[at])) }
    for at, player in players { screens[at] += receive(player) }
  }

  screens
}

pub fn resume_line(screen: Str) -> Text {
  screen.lines().first_where(line => line.starts_with("  resume ")) else panic("{screen}")
}

// At the first landing, ann stays aboard and bob pauses. Returns the game's first screens.
pub fn pause_at_a_landing() -> List<Text> {
  first = set_sail(pair)
  _ = draft(pair, first)
  _ = send("ann", "stay")
  _ = send("bob", "pause")
  _ = receive("ann")
  first
}
