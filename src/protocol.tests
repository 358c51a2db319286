test "any bytes are parsed or refused" (line: List<u8>) {
  _ = parse(line) catch _ { return }
}

test "any arguments to a command are parsed, or refused with its usage" (
  verb: Verb,
  text: Text,
  bytes: List<u8>,
) {
  _ = parse(concat(["{verb.name} ", each(copy text.bytes, bytes)])) catch error {
    expect error == :bad_arguments(verb.usage)
    return
  }
}

expect parse("  Load\t20000  BLACK ") == :change(:load(20_000, :black))
expect parse([0xff]) fails :unknown_command
