// The fixed texts that teach the game.

pub const welcome = """
  ~~~ Passengers on the Pumice ~~~
  Draft sea creatures onto a drifting stone raft, and land them with what they eat.
  Type help for the commands.
  """

pub const help = """
  Commands:
    help                   show this list
    quit                   disconnect
  """
