expect parse("  HELP ") == :help
expect parse("Join Tonga Ann2") == :join("tonga", "ann2")
expect parse(" SAY  Land your Algae, s'il te plaît") == :say("Land your Algae, s'il te plaît")
expect parse("pick Crab") == :choose(:pick(:crab, none))
expect parse("pick crab e") == :choose(:pick(:crab, :e))
expect parse("land 3 #12") == :choose(:land([3, 12]))
expect parse("stay") == :choose(:land([]))
expect parse("try") == :forecast([])
expect parse("try 3 #12") == :forecast([3, 12])
expect parse("Offer 3 #12") == :offer([3, 12])
expect parse("accept 1") == :accept(1)
expect parse("decline 2") == :decline(2)
expect parse([0xff]) fails Refusal { .. }

expect of_line("help") == :help
expect of_line("") is none and of_line(" ".repeat(512)) is none
expect of_line(" ".repeat(513)) == :malformed("That line is too long. The most is 512 bytes.")
expect of_line("bots two") == :malformed("That takes a number.")

test "a bad line is refused" {
  line = each(
    "dance",
    "join tonga",
    "join tonga <bob>",
    "join thirteenchars ann",
    "bots -1",
    "pick",
    "pick 2",
    "pick crab f",
    "land",
    "land crab",
    "land 9223372036854775807",
    "land 99999999999999999999",
    "try crab",
    "offer",
    "withdraw 1",
    "accept",
    "accept ann",
    "decline",
    "decline 1 2",
    "say",
    "say a\rb",
    "say \u{1b}[2J",
  )
  expect parse(line) fails Refusal { .. }
}

test "no line makes the parser panic" (rest: List<u8>) {
  for verb in "join bots pick land try offer accept decline say resume".words() {
    _ = parse(concat([verb, " ", rest])) catch _ {}
  }
}
