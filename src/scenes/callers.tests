// Several callers on the shared line. With `only: []`, a simulation has no faults, and just the
// order of the server's tasks changes.
import tasks
import server/scenarios
import /src/main { ask, ask_as, with_server }

test "callers share one line" with scenarios {
  with_server(() => {
    expect ask("LOAD 2 black") == "OK first=1 last=2"
    expect ask_as("colleague", "load 3 White") == "OK first=3 last=5"
    expect ask("RUN 1230") == "OK time=1230 good=2 spoiled=0 left=3"
    expect ask_as("colleague", "STATUS")
      == "OK line=live time=1230 chain=running speed=4 heat=180 temperature=180 booth=white waiting=0 hanging=3 gap_hooks=11 good=2 spoiled=0"
  })
}

test "callers that load at once get different panels, until the queue is full" with scenarios {
  with_server(() => {
    replies =
      simulate(only: [], () => tasks.map_index(3, i => ask_as("caller-{i}", "LOAD 10000 red")))
    expect replies.sorted()
      == ["ERR queue_full", "OK first=1 last=10000", "OK first=10001 last=20000"]
  })
}

test "callers that load and run at once still get their own panels back" with scenarios {
  with_server(() => {
    colors = ["white", "black", "red"]
    replies =
      simulate(only: [], () => tasks.map(colors, color => ask_as(color, "LOAD 1 {color}\nRUN 700")))
    _ = ask("FINISH")
    for i, reply in replies {
      number = reply.words().list()[1].trim_prefix("first=")
      expect ask("PANEL {number}").starts_with("OK panel={number} color={colors[i]} state=good ")
    }
  })
}

test "of the callers that order under one name at once, only one gets it" with scenarios {
  with_server(() => {
    replies =
      simulate(only: [], () => tasks.map_index(3, i => ask_as("caller-{i}", "ORDER a 1 red {i}")))
    expect replies.sorted() == ["ERR name_taken", "ERR name_taken", "OK place=1"]
  })
}

test "callers that cancel and run at once account for every panel of an order" with scenarios {
  with_server(() => {
    _ = ask("ORDER a 10 red 0")
    requests = ["CANCEL a", "CANCEL a", "RUN 30", "RUN 45"]
    replies = simulate(only: [], () => tasks.map_index(4, i => ask_as("caller-{i}", requests[i])))
    [refused, canceled] = replies[..2].sorted() else panic("two callers canceled")
    expect refused == "ERR order_closed"
    dropped = canceled.trim_prefix("OK dropped=").to_int() else panic("no caller canceled it")
    expect ask("FINISH").ends_with(" good={10 - dropped} spoiled=0 left=0")
  })
}

test "callers that cut an order and run at once never get more than its count" with scenarios {
  with_server(() => {
    _ = ask("ORDER a 10 red 0")
    requests = ["RESIZE a 4", "RUN 30", "RUN 45"]
    replies = simulate(only: [], () => tasks.map_index(3, i => ask_as("caller-{i}", requests[i])))
    count = match replies[0] {
      "OK waiting=4" | "OK waiting=2" | "OK waiting=1" => 4
      "ERR count_too_low least=5" => 10
      else => panic("no order of the requests gives that reply")
    }

    expect ask("FINISH").ends_with(" good={count} spoiled=0 left=0")
    expect ask("ORDERS").contains(" count={count} due=0 state=done ")
  })
}
