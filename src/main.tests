// These tests run the real main on a simulated network and clock.
import server/scenarios { checkpoint, send_sigterm, write_bytes }

fn with_server(scenario: fn()) {
  scenarios.run(main, settings: ["--listen", "127.0.0.1:8090"], scenario)
}

// Sends lines on the named connection, which stays open, and returns the reply without its last
// newline.
fn send(connection: Str, lines: Str) -> Text {
  write_bytes(connection, "{lines}\n", 1s).bytes().utf8_lossy().trim_suffix("\n")
}

test "COLORS lists what each change of color costs" with scenarios {
  with_server(() => {
    expect send("a", "COLORS") == """
      OK lines=5
      color=white overbaked_at=130 to_white=0 to_silver=3 to_red=3 to_blue=3 to_black=3
      color=silver overbaked_at=150 to_white=5 to_silver=0 to_red=3 to_blue=3 to_black=3
      color=red overbaked_at=140 to_white=7 to_silver=5 to_red=0 to_blue=3 to_black=3
      color=blue overbaked_at=160 to_white=9 to_silver=7 to_red=5 to_blue=0 to_black=3
      color=black overbaked_at=200 to_white=11 to_silver=9 to_red=7 to_blue=5 to_black=0
      """
  })
}

test "bad arguments leave the connection open" with scenarios {
  with_server(() => {
    reply = write_bytes("a", "colors all\r\n", 1s)
    expect reply.bytes() == "ERR usage COLORS\n"
    expect not reply.is_closed()
  })
}

test "a line that isn't a command closes the connection" with scenarios {
  with_server(() => {
    reply = write_bytes("a", "{each("PAINT it", "")}\nCOLORS\n", 1s)
    expect reply.bytes() == "ERR unknown_command\n"
    expect reply.is_closed()
  })
}

test "a line that's too long closes the connection" with scenarios {
  with_server(() => {
    reply = write_bytes("a", "COLORS{" ".repeat(251)}\n", 1s)
    expect reply.bytes() == "ERR line_too_long\n"
    expect reply.is_closed()
  })
}

test "a shutdown doesn't wait for an idle caller" with scenarios {
  with_server(() => {
    expect send("a", "COLORS").starts_with("OK")
    since = checkpoint()
    send_sigterm()
    expect since.exit_codes() == [0]
    elapsed_ms = checkpoint().at - since.at
    expect elapsed_ms < 1000
  })
}
