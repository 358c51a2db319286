// The ranges of arguments, and what a bad one gets.
import server/scenarios { write_bytes }
import /src/main { ask, planner, with_server }

test "the ends of each range are accepted" with scenarios {
  with_server(() => {
    for request in ["SPEED 1", "SPEED 10", "HEAT 20", "HEAT 220", "STOP"] {
      expect ask(request) == "OK"
    }

    expect ask("RUN 86400") == "OK time=86400 good=0 spoiled=0 left=0"
    expect ask("LOAD 20000 red") == "OK first=1 last=20000"
    expect ask("RESULTS {Int.max_value()}") == "OK lines=0"
    expect ask("START".pad_end(256)) == "OK"
  })
}

test "a number out of range or an unknown color is refused" with scenarios {
  with_server(() => {
    for arguments in ["0 red", "20001 red", "-1 red", "99999999999999999999 red", "1 mauve", "1"] {
      expect ask("LOAD {arguments}") == "ERR usage LOAD <1-20000> <color>"
    }

    for seconds in ["0", "86401", "1.5"] {
      expect ask("RUN {seconds}") == "ERR usage RUN <1-86400>"
    }

    for speed in [0, 11] { expect ask("SPEED {speed}") == "ERR usage SPEED <1-10>" }

    for target in [19, 221] { expect ask("HEAT {target}") == "ERR usage HEAT <20-220>" }
  })
}

test "an order with a bad argument is refused, even if its name is taken" with scenarios {
  with_server(() => {
    _ = ask("TRIAL\nORDER a 1 red 0")
    before = ask("ORDERS")
    for arguments in [
      "a_b 1 red 0",
      "tür 1 red 0",
      "{"a".repeat(21)} 1 red 0",
      "a 0 red 0",
      "a 20001 red 0",
      "a 1 mauve 0",
      "a 1 red -1",
      "a 1 red 1000000001",
      "a 1 red",
      "a 1 red 0 0",
    ] {
      expect ask("ORDER {arguments}") == "ERR usage ORDER <name> <1-20000> <color> <0-1000000000>"
    }

    expect ask("ORDERS all") == "ERR usage ORDERS"
    expect ask("ORDERS") == before
  })
}

test "MOVE judges its arguments before it looks for the order" with scenarios {
  with_server(() => {
    for arguments in ["a 0", "a 251", "a_b 1", "a"] {
      expect ask("MOVE {arguments}") == "ERR usage MOVE <name> <1-250>"
    }

    expect ask("MOVE a 1") == "ERR no_such_order"
  })
}

test "RESIZE judges its arguments first, and then needs an open order" with scenarios {
  with_server(() => {
    _ = ask("ORDER a 1 red 0\nFINISH\nORDER b 5 red 0\nCANCEL b")
    before = ask("ORDERS")
    for arguments in ["a 2", "b 6", "a 1"] {
      expect ask("RESIZE {arguments}") == "ERR order_closed"
    }

    expect ask("RESIZE c 1") == "ERR no_such_order"
    for arguments in ["c 0", "a 20001", "a", "a_b 1", "a 1 1"] {
      reply = write_bytes(planner, "RESIZE {arguments}\n", 1s)
      expect reply.bytes() == "ERR usage RESIZE <name> <1-20000>\n"
      expect not reply.is_closed()
    }

    expect ask("ORDERS") == before
  })
}

test "bad arguments leave the connection open" with scenarios {
  with_server(() => {
    reply = write_bytes(planner, "colors all\r\n", 1s)
    expect reply.bytes() == "ERR usage COLORS\n"
    expect not reply.is_closed()
  })
}

test "an argument that isn't UTF-8 is refused like any other, and the trial goes on"
    with scenarios {
  with_server(() => {
    _ = ask("TRIAL\nLOAD 5 red")
    before = ask("STATUS")
    reply = write_bytes(planner, concat(["LOAD 1 gr", [0xfc], "n\n"]), 1s)  // "grün" in Latin-1
    expect reply.bytes().utf8_lossy() == "ERR usage LOAD <1-20000> <color>\n"
    expect ask("STATUS") == before
  })
}
