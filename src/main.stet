// Serves Passengers on the Pumice to players who connect with a plain line-by-line client.
import cli
import net
import tasks
import server/listener
import ./lobby { Shared }
import ./mail { Notice }
import ./room { Room }
import ./session

// A room speaks only in these, and secrecy.stet proves that none of them gives a secret away.
// Before you list another, give it a method of Twins there.
claim never uses Room.tell except [
  Room.join,
  Room.leave,
  Room.cut_off,
  Room.resume,
  Room.say,
  Room.set_bots,
  Room.set_sail,
  Room.look,
  Room.choose,
  Room.forecast,
  Room.open_offer,
  Room.withdraw,
  Room.decline,
  Room.accept,
  Room.wake,
  Room.pause,
  Room.unpause,
  Room.stop_waiting,
  Room.update_clock,
  Room.end_turn,
]

claim never uses Notice.new except [Room.tell]

// Only this times a player out, and it's proved not to during a pause.
claim never uses Room.stop_waiting except [lobby.Lobby.time_out]

type TurnLimit = Duration where 1s <= it <= 30m, "has to be from 1s to 30m"

data Options is cli.Cli {
  listen: net.Address,         // where players connect
  turn_limit: TurnLimit = 2m,  // how long one player may keep another waiting
}

// The exit code is 2 for a bad option, and 1 for any other failure.
pub fn main() {
  Options { listen: address, turn_limit } = cli.read<Options>("pumice")
  with Shared = lobby.new(turn_limit) {
    has_listened = listener.serve(
      address.host,
      address.port,
      session.options,
      port => Console.line("listening on {address.line_with_port(port)}"),
      connection => session.handle_connection(edit connection),
      session.send_goodbye,
      background: lobby.keep_time,
    )
    if not has_listened { tasks.quit(1) }
  }
}
