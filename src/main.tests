// A scene runs the real main on a simulated network and clock. This file has what all scenes share,
// and those on how a connection ends. The others are in scenes/, with a file for each subject.
import server/scenarios { checkpoint, send_sigterm, write_bytes }

pub fn with_server(scenario: fn()) {
  scenarios.run(main, settings: ["--listen", "127.0.0.1:8090"], scenario)
}

// The name of the connection that a test uses, unless it has several callers.
pub const planner = "planner"

pub fn ask(requests: Str) -> Text { ask_as(planner, requests) }

// Sends a request on each line, and returns the replies without their last newline. The caller's
// connection stays open.
pub fn ask_as(caller: Str, requests: Str) -> Text {
  write_bytes(caller, "{requests}\n", 1s).bytes().utf8_lossy().trim_suffix("\n")
}

test "a line that isn't a command closes the connection" with scenarios {
  with_server(() => {
    reply = write_bytes(planner, "{each("PAINT it", "")}\nCOLORS\n", 1s)
    expect reply.bytes() == "ERR unknown_command\n"
    expect reply.is_closed()
  })
}

test "a line that's too long closes the connection" with scenarios {
  with_server(() => {
    reply = write_bytes(planner, "COLORS{" ".repeat(251)}\n", 1s)
    expect reply.bytes() == "ERR line_too_long\n"
    expect reply.is_closed()
  })
}

test "a shutdown doesn't wait for an idle caller" with scenarios {
  with_server(() => {
    expect ask("COLORS").starts_with("OK")
    since = checkpoint()
    send_sigterm()
    expect since.exit_codes() == [0]
    elapsed_ms = checkpoint().at - since.at
    expect elapsed_ms < 1000
  })
}
