// Plays many full tables at once on the built server, over real sockets.
import exec
import net
import settings
import unix

const room_count = 40
const players_per_room = 6
const turns_per_game = 24

// Reads until the text so far ends with a whole line that has one of these in it.
fn read_until(client: net.Conn, markers: [Str]) -> Text {
  var text = ""
  loop {
    text.add((client.next() else panic("the server hung up")).utf8_lossy())
    if text.starts_with("! ") or text.contains("\n! ") { panic("refused: {text}") }
    last_line = text.lines().last() else continue
    if text.ends_with("\n") and markers.any(marker => last_line.contains(marker)) { return text }
  }
}

// Picks or lands whatever is in the first row of the screen's last table.
fn simple_move(screen: Str) -> Text {
  if screen.ends_with("Your move: stay\n") { return "stay" }
  lines = screen.lines()
  heading = lines.find_last_where(line => line.starts_with("  species")) else panic("no table")
  first = lines[heading + 1].words().first() else panic("no row")
  if screen.ends_with("or stay\n") { "land {first}" } else { "pick {first}" }
}

fn main() {
  program = Env.get("PROGRAM") else panic("PROGRAM isn't set")
  port = settings.port("PORT") else panic("PORT isn't set")
  command = exec.any_program(program, ["--listen", "127.0.0.1:{port}"])
  :started(server) = exec.start(command, exec.Start { output: :pipe, error: :inherit })
    else panic("the server didn't start")
  if Exec.stream(server, :output)?.next() is none { panic("the server didn't start") }

  var clients = List<net.Conn>()
  for room in 0..room_count {
    for seat in 0..players_per_room {
      client = net.connect("127.0.0.1", port)
      client.add("join room{room} player{seat}\n".bytes)
      _ = read_until(client, ["Type start"])
      if seat == players_per_room - 1 { client.add("start\n".bytes) }
      clients.push(client)
    }
  }

  for _ in 0..turns_per_game {
    screens = clients.map(client => read_until(client, ["Your move"]))
    for at, client in clients { client.add("{simple_move(screens[at])}\n".bytes) }
  }

  // Everyone at a table is told the same result.
  endings = clients.map(client => read_until(client, ["sail again"]))
  for table in endings.chunks(players_per_room) {
    results = table.map(text => Text(text.cut_text("The voyage is over").1 else panic("no result")))
    if results.any(result => result != results[0]) { panic("the results differ") }
  }

  // On Windows, :term is a kill.
  stopped = exec.stop(server, :term, 10s)
  if stopped is not :exited(0) and Process.system() is not :windows {
    panic("the server didn't stop cleanly")
  }
}
