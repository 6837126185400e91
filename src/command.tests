expect parse("  HELP ") == :help
expect parse("Join Tonga Ann2") == :join("tonga", "ann2")
expect parse(" SAY  Land your Algae, s'il te plaît") == :say("Land your Algae, s'il te plaît")
expect parse("pick Crab") == :choose(:pick(:crab, none))
expect parse("pick crab e") == :choose(:pick(:crab, :e))
expect parse("land 3 #12") == :choose(:land([3, 12]))
expect parse("stay") == :choose(:land([]))
expect parse([0xff]) fails Refusal { .. }

test "a bad line is refused" {
  line = each(
    "dance",
    "join tonga",
    "join tonga <bo>",
    "join thirteenchars ann",
    "bots -1",
    "pick",
    "pick 2",
    "pick crab f",
    "land",
    "land crab",
    "land 9223372036854775807",
    "land 99999999999999999999",
    "say",
    "say a\rb",
    "say \u{1b}[2J",
  )
  expect parse(line) fails Refusal { .. }
}

test "no line makes the parser panic" (verb: Verb, rest: List<u8>) {
  _ = parse(concat([verb.name, " ", rest])) catch _ {}
}

type Verb = join | bots | pick | land | say | resume
