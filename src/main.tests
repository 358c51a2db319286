// These tests run the real main on a simulated network and clock.
import tasks
import server/scenarios { checkpoint, close, send_sigterm, write_bytes }

fn with_server(scenario: fn()) {
  scenarios.run(main, settings: ["--listen", "127.0.0.1:8090"], scenario)
}

// The name of the connection that a test uses, unless it has several callers.
const planner = "planner"

fn ask(requests: Str) -> Text { ask_as(planner, requests) }

// Sends a request on each line, and returns the replies without their last newline. The caller's
// connection stays open.
fn ask_as(caller: Str, requests: Str) -> Text {
  write_bytes(caller, "{requests}\n", 1s).bytes().utf8_lossy().trim_suffix("\n")
}

test "COLORS lists what each change of color costs" with scenarios {
  with_server(() => {
    expect ask("COLORS") == """
      OK lines=5
      color=white overbaked_at=130 to_white=0 to_silver=3 to_red=3 to_blue=3 to_black=3
      color=silver overbaked_at=150 to_white=5 to_silver=0 to_red=3 to_blue=3 to_black=3
      color=red overbaked_at=140 to_white=7 to_silver=5 to_red=0 to_blue=3 to_black=3
      color=blue overbaked_at=160 to_white=9 to_silver=7 to_red=5 to_blue=0 to_black=3
      color=black overbaked_at=200 to_white=11 to_silver=9 to_red=7 to_blue=5 to_black=0
      """
  })
}

test "callers share one line" with scenarios {
  with_server(() => {
    expect ask("LOAD 2 black") == "OK first=1 last=2"
    expect ask_as("colleague", "load 3 White") == "OK first=3 last=5"
    expect ask("RUN 1230") == "OK time=1230 good=2 spoiled=0 left=3"
    expect ask_as("colleague", "STATUS")
      == "OK line=live time=1230 chain=running speed=4 heat=180 temperature=180 booth=white waiting=0 hanging=3 gap_hooks=11 good=2 spoiled=0"
  })
}

test "a panel can be followed from the queue to its report" with scenarios {
  with_server(() => {
    expect ask("PANEL 1") == "ERR no_such_panel"
    _ = ask("LOAD 2 red")
    expect ask("PANEL 2") == "OK panel=2 color=red state=waiting ahead=1"

    _ = ask("RUN 555")
    first = "panel=1 color=red state=hanging position=36 zone=oven wash=120 dryer=150 booth=15 flash_off=180 oven=60 bake=10"
    second = "panel=2 color=red state=hanging position=35 zone=oven wash=120 dryer=150 booth=15 flash_off=180 oven=45 bake=7"
    expect ask("PANEL 2") == "OK {second}"
    expect ask("CHAIN") == "OK lines=2\n{first}\n{second}"
    expect ask("RESULTS 1") == "OK lines=0"

    _ = ask("RUN 660")
    report = "panel=1 color=red state=good time=1215 wash=120 dryer=150 booth=15 flash_off=180 oven=600 bake=100"
    expect ask("PANEL 1") == "OK {report}"
    expect ask("RESULTS 1") == "OK lines=1\n{report}"
    expect ask("PANEL 3") == "ERR no_such_panel"
    expect ask("PANEL {Int.max_value()}") == "ERR no_such_panel"
    expect ask("PANEL 0") == "ERR usage PANEL <number>"
  })
}

test "the oven follows its target slowly, even while the chain is stopped" with scenarios {
  with_server(() => {
    expect ask("SPEED 6\nHEAT 150\nSTOP") == "OK\nOK\nOK"
    _ = ask("LOAD 1 red\nRUN 60")
    expect ask("STATUS")
      == "OK line=live time=60 chain=stopped speed=6 heat=150 temperature=170 booth=clean waiting=1 hanging=0 gap_hooks=0 good=0 spoiled=0"
  })
}

test "a spoiled panel is reported with every reason" with scenarios {
  with_server(() => {
    expect ask("SPEED 10\nLOAD 1 red\nRUN 486").ends_with("OK time=486 good=0 spoiled=1 left=0")
    expect ask("PANEL 1")
      == "OK panel=1 color=red state=spoiled reasons=dirty,wet,blistered,underbaked time=486 wash=48 dryer=60 booth=6 flash_off=72 oven=240 bake=40"
  })
}

test "FINISH runs until the last panel is off, unless the chain is stopped" with scenarios {
  with_server(() => {
    expect ask("FINISH") == "OK time=0 good=0 spoiled=0 left=0"
    _ = ask("LOAD 2 red\nSTOP")
    expect ask("FINISH") == "ERR chain_stopped"
    expect ask("START\nFINISH") == "OK\nOK time=1230 good=2 spoiled=0 left=0"
  })
}

test "FINISH bakes at the heat that was set" with scenarios {
  with_server(() => {
    _ = ask("HEAT 140\nRUN 300\nLOAD 1 white")
    expect ask("FINISH") == "OK time=1515 good=0 spoiled=1 left=0"
    expect ask("PANEL 1")
      == "OK panel=1 color=white state=spoiled reasons=underbaked time=1515 wash=120 dryer=150 booth=15 flash_off=180 oven=600 bake=25"
  })
}

test "a hanging panel shows the heat that it has really had" with scenarios {
  with_server(() => {
    _ = ask("HEAT 200\nLOAD 1 white\nRUN 795")
    expect ask("PANEL 1")
      == "OK panel=1 color=white state=hanging position=52 zone=oven wash=120 dryer=150 booth=15 flash_off=180 oven=300 bake=100"
  })
}

test "RESULTS comes a page at a time" with scenarios {
  with_server(() => {
    _ = ask("LOAD 252 blue\nRUN 5000")
    expect ask("RESULTS 1").starts_with("OK lines=250\npanel=1 ")
    expect ask("RESULTS 251").starts_with("OK lines=2\npanel=251 ")
  })
}

test "trials compare two schedules, and leave the live line alone" with scenarios {
  with_server(() => {
    _ = ask("LOAD 1 red\nRUN 15")
    before = ask("STATUS")

    _ = ask("TRIAL\nLOAD 10 black\nLOAD 10 white")
    _ = ask_as("colleague", "TRIAL\nLOAD 10 white\nLOAD 10 black")
    expect ask("FINISH") == "OK time=1725 good=21 spoiled=0 left=0"
    expect ask_as("colleague", "FINISH") == "OK time=1665 good=21 spoiled=0 left=0"
    expect ask("STATUS").starts_with("OK line=trial time=1725 ")
    expect ask("PANEL 2").starts_with("OK panel=2 color=black state=good ")
    expect ask_as("onlooker", "STATUS") == before

    expect ask("LIVE\nSTATUS") == "OK\n{before}"
    close("colleague")
    expect ask_as("colleague", "STATUS") == before
  })
}

test "each trial starts from the live line as it is, with its totals but not its reports"
    with scenarios {
  with_server(() => {
    _ = ask("TRIAL\nLOAD 5 blue")
    _ = ask_as("colleague", "SPEED 10\nLOAD 2 red\nFINISH")
    expect ask("STATUS").ends_with("good=0 spoiled=0")

    expect ask("TRIAL\nSTATUS").ends_with("waiting=0 hanging=0 gap_hooks=0 good=0 spoiled=2")
    expect ask("PANEL 2") == "ERR forgotten oldest=3"
    expect ask("RESULTS 1") == "ERR forgotten oldest=3"
    expect ask("RESULTS 3") == "OK lines=0"
  })
}

test "a trial starts with the live line's settings" with scenarios {
  with_server(() => {
    _ = ask("SPEED 6\nHEAT 200\nSTOP\nRUN 60\nTRIAL")
    expect ask("STATUS")
      == "OK line=trial time=60 chain=stopped speed=6 heat=200 temperature=190 booth=clean waiting=0 hanging=0 gap_hooks=0 good=0 spoiled=0"
  })
}

// With `only: []` there are no faults, and just the order of the server's tasks changes.
test "callers that load at once get different panels, until the queue is full" with scenarios {
  with_server(() => {
    replies =
      simulate(only: [], () => tasks.map_index(3, i => ask_as("caller-{i}", "LOAD 10000 red")))
    expect replies.sorted()
      == ["ERR queue_full", "OK first=1 last=10000", "OK first=10001 last=20000"]
  })
}

test "callers that load and run at once still get their own panels back" with scenarios {
  with_server(() => {
    colors = ["white", "black", "red"]
    replies =
      simulate(only: [], () => tasks.map(colors, color => ask_as(color, "LOAD 1 {color}\nRUN 700")))
    _ = ask("FINISH")
    for i, reply in replies {
      number = reply.words().list()[1].trim_prefix("first=")
      expect ask("PANEL {number}").starts_with("OK panel={number} color={colors[i]} state=good ")
    }
  })
}

test "a number out of range or an unknown color is refused" with scenarios {
  with_server(() => {
    for arguments in ["0 red", "20001 red", "-1 red", "99999999999999999999 red", "1 mauve", "1"] {
      expect ask("LOAD {arguments}") == "ERR usage LOAD <1-20000> <color>"
    }

    for seconds in ["0", "86401", "1.5"] {
      expect ask("RUN {seconds}") == "ERR usage RUN <1-86400>"
    }

    for speed in [0, 11] { expect ask("SPEED {speed}") == "ERR usage SPEED <1-10>" }

    for target in [19, 221] { expect ask("HEAT {target}") == "ERR usage HEAT <20-220>" }
  })
}

test "the ends of each range are accepted" with scenarios {
  with_server(() => {
    for request in ["SPEED 1", "SPEED 10", "HEAT 20", "HEAT 220", "STOP"] {
      expect ask(request) == "OK"
    }

    expect ask("RUN 86400") == "OK time=86400 good=0 spoiled=0 left=0"
    expect ask("LOAD 20000 red") == "OK first=1 last=20000"
    expect ask("RESULTS {Int.max_value()}") == "OK lines=0"
    expect ask("START".pad_end(256)) == "OK"
  })
}

test "a refused request leaves a trial as it was, and still in use" with scenarios {
  with_server(() => {
    _ = ask("TRIAL\nLOAD 19999 red\nSTOP")
    before = ask("STATUS")
    expect before.starts_with("OK line=trial ")
    for (request, refusal) in [
      ("LOAD 2 red", "ERR queue_full"),
      ("FINISH", "ERR chain_stopped"),
      ("PANEL 20000", "ERR no_such_panel"),
      ("LIVE now", "ERR usage LIVE"),
    ] {
      expect ask("{request}\nSTATUS") == "{refusal}\n{before}"
    }
  })
}

test "a trial lasts through a pause, and ends after ten minutes of silence" with scenarios {
  with_server(() => {
    _ = ask("TRIAL")
    expect not write_bytes(planner, "", 590s).is_closed()
    expect ask("STATUS").starts_with("OK line=trial ")
    expect write_bytes(planner, "", 610s).is_closed()
  })
}

test "bad arguments leave the connection open" with scenarios {
  with_server(() => {
    reply = write_bytes(planner, "colors all\r\n", 1s)
    expect reply.bytes() == "ERR usage COLORS\n"
    expect not reply.is_closed()
  })
}

test "an argument that isn't UTF-8 is refused like any other, and the trial goes on"
    with scenarios {
  with_server(() => {
    _ = ask("TRIAL\nLOAD 5 red")
    before = ask("STATUS")
    reply = write_bytes(planner, concat(["LOAD 1 gr", [0xfc], "n\n"]), 1s)  // "grün" in Latin-1
    expect reply.bytes().utf8_lossy() == "ERR usage LOAD <1-20000> <color>\n"
    expect ask("STATUS") == before
  })
}

test "a line that isn't a command closes the connection" with scenarios {
  with_server(() => {
    reply = write_bytes(planner, "{each("PAINT it", "")}\nCOLORS\n", 1s)
    expect reply.bytes() == "ERR unknown_command\n"
    expect reply.is_closed()
  })
}

test "a line that's too long closes the connection" with scenarios {
  with_server(() => {
    reply = write_bytes(planner, "COLORS{" ".repeat(251)}\n", 1s)
    expect reply.bytes() == "ERR line_too_long\n"
    expect reply.is_closed()
  })
}

test "a shutdown doesn't wait for an idle caller" with scenarios {
  with_server(() => {
    expect ask("COLORS").starts_with("OK")
    since = checkpoint()
    send_sigterm()
    expect since.exit_codes() == [0]
    elapsed_ms = checkpoint().at - since.at
    expect elapsed_ms < 1000
  })
}

test "ORDERS lists the book in sequence, with names in lower case" with scenarios {
  with_server(() => {
    expect ask("ORDERS") == "OK lines=0"
    expect ask("ORDER Doors 1 black 0") == "OK place=1"
    expect ask_as("colleague", "order Top-Lids-0123456789Z 20000 WHITE 1000000000") == "OK place=2"
    expect ask("ORDERS") == """
      OK lines=2
      order=doors color=black count=1 due=0 state=open waiting=1 hanging=0 good=0 spoiled=0 gap_hooks=0
      order=top-lids-0123456789z color=white count=20000 due=1000000000 state=open waiting=20000 hanging=0 good=0 spoiled=0 gap_hooks=0
      """
  })
}

test "an order with a bad argument is refused, even if its name is taken" with scenarios {
  with_server(() => {
    _ = ask("TRIAL\nORDER a 1 red 0")
    before = ask("ORDERS")
    for arguments in [
      "a_b 1 red 0",
      "tür 1 red 0",
      "{"a".repeat(21)} 1 red 0",
      "a 0 red 0",
      "a 20001 red 0",
      "a 1 mauve 0",
      "a 1 red -1",
      "a 1 red 1000000001",
      "a 1 red",
      "a 1 red 0 0",
    ] {
      expect ask("ORDER {arguments}") == "ERR usage ORDER <name> <1-20000> <color> <0-1000000000>"
    }

    expect ask("ORDERS all") == "ERR usage ORDERS"
    expect ask("ORDERS") == before
  })
}

test "the book holds 250 orders, each with its own name" with scenarios {
  with_server(() => {
    for n in 1..=250 { expect ask("ORDER n{n} 20000 red 0") == "OK place={n}" }
    expect ask("ORDER x 1 red 0") == "ERR book_full"
    expect ask("ORDER n1 1 red 0") == "ERR name_taken"

    // The orders' panels don't count toward LOAD's limit.
    expect ask("LOAD 20000 red") == "OK first=1 last=20000"
    expect ask("STATUS").contains(" waiting=5020000 ")
  })
}

test "of the callers that order under one name at once, only one gets it" with scenarios {
  with_server(() => {
    replies =
      simulate(only: [], () => tasks.map_index(3, i => ask_as("caller-{i}", "ORDER a 1 red {i}")))
    expect replies.sorted() == ["ERR name_taken", "ERR name_taken", "OK place=1"]
  })
}

test "ORDERS shows what a sequence makes late" with scenarios {
  with_server(() => {
    expect ask("ORDER Doors 10 black 1400") == "OK place=1"
    expect ask("ORDER lids 10 white 1500") == "OK place=2"
    expect ask("FINISH") == "OK time=1665 good=20 spoiled=0 left=0"
    expect ask("ORDERS") == """
      OK lines=2
      order=doors color=black count=10 due=1400 state=done waiting=0 hanging=0 good=10 spoiled=0 gap_hooks=0 finished=1350 late=0
      order=lids color=white count=10 due=1500 state=done waiting=0 hanging=0 good=10 spoiled=0 gap_hooks=11 finished=1665 late=165
      """
    expect ask("PANEL 11")
      == "OK panel=11 color=white state=good time=1530 wash=120 dryer=150 booth=15 flash_off=180 oven=600 bake=100 order=lids"
  })
}

test "a remake costs two color changes" with scenarios {
  with_server(() => {
    _ = ask("ORDER a 1 white 2000\nORDER b 100 black 3000\nRUN 300\nSTOP\nRUN 100\nSTART")
    expect ask("FINISH") == "OK time=3085 good=101 spoiled=1 left=0"
    expect ask("PANEL 1").contains(" state=spoiled reasons=runs time=1315 ")
    expect ask("PANEL 78").ends_with(" order=a")
    expect ask("ORDERS") == """
      OK lines=2
      order=a color=white count=1 due=2000 state=done waiting=0 hanging=0 good=1 spoiled=1 gap_hooks=11 finished=2680 late=680
      order=b color=black count=100 due=3000 state=done waiting=0 hanging=0 good=100 spoiled=0 gap_hooks=6 finished=3085 late=85
      """
    expect ask("STATUS").contains(" gap_hooks=17 ")
  })
}

test "a remake takes the hook that arrives as the spoiled panel comes off, without end"
    with scenarios {
  with_server(() => {
    _ = ask("ORDER a 1 red 0\nSPEED 10")
    expect ask("RUN 486") == "OK time=486 good=0 spoiled=1 left=1"
    remake = "panel=2 color=red state=hanging position=0 zone=loading wash=0 dryer=0 booth=0 flash_off=0 oven=0 bake=0 order=a"
    expect ask("PANEL 2") == "OK {remake}"
    expect ask("CHAIN") == "OK lines=1\n{remake}"
    expect ask("RESULTS 1").ends_with(" bake=40 order=a")
    expect ask("FINISH") == "OK time=86886 good=0 spoiled=180 left=1"
  })
}

test "panels from LOAD go first, and belong to no order" with scenarios {
  with_server(() => {
    _ = ask("ORDER a 5 red 0\nRUN 30")
    expect ask("LOAD 2 blue") == "OK first=3 last=4"
    expect ask("STATUS").contains(" waiting=5 hanging=2 ")
    expect ask("PANEL 5") == "ERR no_such_panel"
    expect ask("FINISH") == "OK time=1425 good=7 spoiled=0 left=0"
    expect ask("ORDERS").ends_with(" gap_hooks=5 finished=1425 late=1425")
    expect ask("PANEL 4").ends_with(" bake=100")
    expect ask("PANEL 5").ends_with(" bake=100 order=a")
  })
}

test "a hook that's left empty for one order isn't given to a later one" with scenarios {
  with_server(() => {
    _ = ask("ORDER a 1 black 0\nORDER b 1 white 0\nORDER c 1 black 0")
    expect ask("RUN 180") == "OK time=180 good=0 spoiled=0 left=3"
    expect ask("STATUS").contains(" waiting=2 hanging=1 gap_hooks=11 ")
  })
}

test "an order can be rushed in a trial, which has its own copy of the book" with scenarios {
  with_server(() => {
    _ = ask("ORDER Doors 10 black 1400\nORDER lids 10 white 1500\nTRIAL")
    expect ask("MOVE lids 1") == "OK place=1"
    expect ask("FINISH") == "OK time=1545 good=20 spoiled=0 left=0"
    expect ask("ORDERS") == """
      OK lines=2
      order=lids color=white count=10 due=1500 state=done waiting=0 hanging=0 good=10 spoiled=0 gap_hooks=0 finished=1350 late=0
      order=doors color=black count=10 due=1400 state=done waiting=0 hanging=0 good=10 spoiled=0 gap_hooks=3 finished=1545 late=145
      """

    _ = ask("LIVE")
    expect ask("ORDERS") == """
      OK lines=2
      order=doors color=black count=10 due=1400 state=open waiting=10 hanging=0 good=0 spoiled=0 gap_hooks=0
      order=lids color=white count=10 due=1500 state=open waiting=10 hanging=0 good=0 spoiled=0 gap_hooks=0
      """
  })
}

test "a move in the middle of a gap keeps the cleaning that's been done" with scenarios {
  with_server(() => {
    _ = ask("ORDER a 1 black 0\nORDER b 1 white 0\nORDER c 1 blue 0\nRUN 60")
    expect ask("MOVE b 250") == "OK place=3"
    expect ask("FINISH") == "OK time=1455 good=3 spoiled=0 left=0"
    expect ask("ORDERS") == """
      OK lines=3
      order=a color=black count=1 due=0 state=done waiting=0 hanging=0 good=1 spoiled=0 gap_hooks=0 finished=1215 late=1215
      order=c color=blue count=1 due=0 state=done waiting=0 hanging=0 good=1 spoiled=0 gap_hooks=2 finished=1305 late=1305
      order=b color=white count=1 due=0 state=done waiting=0 hanging=0 good=1 spoiled=0 gap_hooks=12 finished=1455 late=1455
      """

    expect ask("MOVE A 2") == "OK place=2"  // A done order can be moved too.
  })
}

test "MOVE judges its arguments before it looks for the order" with scenarios {
  with_server(() => {
    for arguments in ["a 0", "a 251", "a_b 1", "a"] {
      expect ask("MOVE {arguments}") == "ERR usage MOVE <name> <1-250>"
    }

    expect ask("MOVE a 1") == "ERR no_such_order"
  })
}

test "a canceled order stays in the book until its panels are off and it's purged" with scenarios {
  with_server(() => {
    _ = ask("ORDER a 10 red 9000\nRUN 60")
    expect ask("CANCEL a") == "OK dropped=6"
    expect ask("PURGE") == "OK purged=0"
    expect ask("ORDER A 1 red 0") == "ERR name_taken"
    expect ask("CANCEL a") == "ERR order_closed"
    expect ask("FINISH") == "OK time=1260 good=4 spoiled=0 left=0"
    expect ask("ORDERS")
      == "OK lines=1\norder=a color=red count=10 due=9000 state=canceled waiting=0 hanging=0 good=4 spoiled=0 gap_hooks=0"

    expect ask("PURGE") == "OK purged=1"
    expect ask("PANEL 4").ends_with(" order=a")
    expect ask("MOVE a 1") == "ERR no_such_order"
    expect ask("ORDER a 1 blue 0") == "OK place=1"
  })
}

test "a canceled order is neither done nor remade, however its panels come off" with scenarios {
  (speed, totals) = each((4, "good=2 spoiled=0"), (10, "good=0 spoiled=2"))
  with_server(() => {
    _ = ask("SPEED {speed}\nORDER a 2 red 0\nRUN 60")
    expect ask("CANCEL a") == "OK dropped=0"
    expect ask("FINISH").ends_with(" {totals} left=0")
    expect ask("ORDERS").ends_with(" state=canceled waiting=0 hanging=0 {totals} gap_hooks=0")
  })
}

test "a done order can't be canceled, and a purge keeps the open ones in sequence" with scenarios {
  with_server(() => {
    _ = ask("ORDER done 1 red 0\nFINISH\nORDER c 1 red 0\nORDER b 1 red 0\nORDER a 1 red 0")
    expect ask("CANCEL done") == "ERR order_closed"
    expect ask("CANCEL x") == "ERR no_such_order"
    expect ask("CANCEL a_b") == "ERR usage CANCEL <name>"
    expect ask("PURGE done") == "ERR usage PURGE"
    expect ask("CANCEL B\nPURGE") == "OK dropped=1\nOK purged=2"
    expect ask("ORDERS").lines().map(row => row.cut(' ').0) == ["OK", "order=c", "order=a"]
  })
}

test "callers that cancel and run at once account for every panel of an order" with scenarios {
  with_server(() => {
    _ = ask("ORDER a 10 red 0")
    requests = ["CANCEL a", "CANCEL a", "RUN 30", "RUN 45"]
    replies = simulate(only: [], () => tasks.map_index(4, i => ask_as("caller-{i}", requests[i])))
    [refused, canceled] = replies[..2].sorted() else panic("two callers canceled")
    expect refused == "ERR order_closed"
    dropped = canceled.trim_prefix("OK dropped=").to_int() else panic("no caller canceled it")
    expect ask("FINISH").ends_with(" good={10 - dropped} spoiled=0 left=0")
  })
}

fn cut_doors_to_70() {
  _ = ask("ORDER doors 100 white 2400\nORDER lids 50 black 4000\nRUN 900")
  expect ask("RESIZE Doors 70") == "OK waiting=10"
}

test "an order that's cut keeps its place and its hanging panels" with scenarios {
  with_server(() => {
    cut_doors_to_70()
    expect ask("STATUS").contains(" waiting=60 hanging=60 ")
    expect ask("ORDERS") == """
      OK lines=2
      order=doors color=white count=70 due=2400 state=open waiting=10 hanging=60 good=0 spoiled=0 gap_hooks=0
      order=lids color=black count=50 due=4000 state=open waiting=50 hanging=0 good=0 spoiled=0 gap_hooks=0
      """
    expect ask("FINISH") == "OK time=3045 good=120 spoiled=0 left=0"
    expect ask("ORDERS").lines()[1].ends_with(" good=70 spoiled=0 gap_hooks=0 finished=2250 late=0")
  })
}

test "an order that's cut is still remade" with scenarios {
  with_server(() => {
    cut_doors_to_70()
    _ = ask("STOP\nRUN 300\nSTART")
    expect ask("FINISH") == "OK time=4005 good=120 spoiled=29 left=0"
    expect ask("ORDERS") == """
      OK lines=2
      order=doors color=white count=70 due=2400 state=done waiting=0 hanging=0 good=70 spoiled=29 gap_hooks=11 finished=3315 late=915
      order=lids color=black count=50 due=4000 state=done waiting=0 hanging=0 good=50 spoiled=0 gap_hooks=7 finished=4005 late=5
      """
  })
}

test "one more panel, after the color has changed, costs two more changes" with scenarios {
  with_server(() => {
    _ = ask("ORDER a 2 white 1300\nORDER b 10 black 2000\nRUN 120")
    expect ask("RESIZE a 3") == "OK waiting=1"
    expect ask("FINISH") == "OK time=1650 good=13 spoiled=0 left=0"
    expect ask("PANEL 6").ends_with(" order=a")
    expect ask("ORDERS") == """
      OK lines=2
      order=a color=white count=3 due=1300 state=done waiting=0 hanging=0 good=3 spoiled=0 gap_hooks=11 finished=1500 late=200
      order=b color=black count=10 due=2000 state=done waiting=0 hanging=0 good=10 spoiled=0 gap_hooks=6 finished=1650 late=0
      """
  })
}

test "RESIZE in a trial leaves the live book alone, and can be repeated" with scenarios {
  with_server(() => {
    _ = ask("ORDER a 10 red 0\nTRIAL")
    for _ in 0..2 { expect ask("RESIZE a 20000") == "OK waiting=20000" }
    _ = ask("LIVE")
    expect ask("ORDERS")
      == "OK lines=1\norder=a color=red count=10 due=0 state=open waiting=10 hanging=0 good=0 spoiled=0 gap_hooks=0"
  })
}

test "RESIZE judges its arguments first, and then needs an open order" with scenarios {
  with_server(() => {
    _ = ask("ORDER a 1 red 0\nFINISH\nORDER b 5 red 0\nCANCEL b")
    before = ask("ORDERS")
    for arguments in ["a 2", "b 6", "a 1"] {
      expect ask("RESIZE {arguments}") == "ERR order_closed"
    }

    expect ask("RESIZE c 1") == "ERR no_such_order"
    for arguments in ["c 0", "a 20001", "a", "a_b 1", "a 1 1"] {
      reply = write_bytes(planner, "RESIZE {arguments}\n", 1s)
      expect reply.bytes() == "ERR usage RESIZE <name> <1-20000>\n"
      expect not reply.is_closed()
    }

    expect ask("ORDERS") == before
  })
}

test "an order can't be cut below its good and unruined panels" with scenarios {
  with_server(() => {
    _ = ask("{each("LIVE", "TRIAL")}\nORDER a 100 red 0\nRUN 1350")  // 10 good, 80 hanging
    before = ask("ORDERS\nCHAIN")
    for count in [1, 10, 80, 89] {
      expect ask("RESIZE a {count}") == "ERR count_too_low least=90"
    }

    expect ask("ORDERS\nCHAIN") == before
    expect ask("RESIZE a 90") == "OK waiting=0"
    expect ask("FINISH") == "OK time=2550 good=80 spoiled=0 left=0"
    expect ask("ORDERS").ends_with(
      " state=done waiting=0 hanging=0 good=90 spoiled=0 gap_hooks=0 finished=2550 late=2550"
    )
  })
}

test "an order that's cut to its good panels is done, as of the last good one" with scenarios {
  with_server(() => {
    // A stop spoils the third panel in the booth, and LOAD's panels keep it from being remade.
    _ = ask("ORDER a 5 red 1300\nRUN 45\nLOAD 200 red\nRUN 285\nSTOP\nRUN 100\nSTART")
    expect ask("RESIZE a 1") == "ERR count_too_low least=2"
    expect ask("RUN 1500").contains(" spoiled=1 ")
    expect ask("RESIZE a 2") == "OK waiting=0"
    expect ask("ORDERS")
      == "OK lines=1\norder=a color=red count=2 due=1300 state=done waiting=0 hanging=0 good=2 spoiled=1 gap_hooks=0 finished=1330 late=30"
    expect ask("RESIZE a 3") == "ERR order_closed"
    expect ask("PURGE") == "OK purged=1"
  })
}

test "callers that cut an order and run at once never get more than its count" with scenarios {
  with_server(() => {
    _ = ask("ORDER a 10 red 0")
    requests = ["RESIZE a 4", "RUN 30", "RUN 45"]
    replies = simulate(only: [], () => tasks.map_index(3, i => ask_as("caller-{i}", requests[i])))
    count = match replies[0] {
      "OK waiting=4" | "OK waiting=2" | "OK waiting=1" => 4
      "ERR count_too_low least=5" => 10
      else => panic("no order of the requests gives that reply")
    }

    expect ask("FINISH").ends_with(" good={count} spoiled=0 left=0")
    expect ask("ORDERS").contains(" count={count} due=0 state=done ")
  })
}

test "an order can be cut at once when a stop has ruined its panels" with scenarios {
  with_server(() => {
    _ = ask("{each("LIVE", "TRIAL")}\nORDER doors 100 white 2400\nRUN 900\nSTOP\nRUN 2000")
    expect ask("RESIZE doors 10") == "ERR count_too_low least=11"
    expect ask("RESIZE doors 50") == "OK waiting=0"
    expect ask("STATUS").contains(" waiting=0 hanging=60 ")
    expect ask("ORDERS")
      == "OK lines=1\norder=doors color=white count=50 due=2400 state=open waiting=0 hanging=60 good=0 spoiled=0 gap_hooks=0"
    expect ask("START\nFINISH") == "OK\nOK time=5285 good=50 spoiled=49 left=0"
  })
}

test "every hanging panel stands in the way of a cut while none is ruined" with scenarios {
  with_server(() => {
    _ = ask("ORDER doors 100 white 2400\nRUN 900")
    expect ask("RESIZE doors 50") == "ERR count_too_low least=60"
  })
}

test "an order can be done with ruined panels still hanging" with scenarios {
  with_server(() => {
    _ = ask("ORDER a 12 red 0\nRUN 195\nSTOP\nRUN 700")
    expect ask("RESIZE a 3") == "ERR count_too_low least=4"
    expect ask("RESIZE a 4") == "OK waiting=0"
    expect ask("START\nRUN 1065") == "OK\nOK time=1960 good=4 spoiled=0 left=8"
    expect ask("ORDERS")
      == "OK lines=1\norder=a color=red count=4 due=0 state=done waiting=0 hanging=8 good=4 spoiled=0 gap_hooks=0 finished=1960 late=1960"
    expect ask("PURGE") == "OK purged=0"
    expect ask("FINISH") == "OK time=2080 good=0 spoiled=8 left=0"
    expect ask("ORDERS")
      .ends_with(" hanging=0 good=4 spoiled=8 gap_hooks=0 finished=1960 late=1960")
  })
}

test "an order that's cut to its good panels is done at once, though a ruined one hangs"
    with scenarios {
  with_server(() => {
    _ = ask("ORDER a 1 red 0\nRUN 1170\nRESIZE a 2\nRUN 45\nSTOP\nRUN 700")
    expect ask("RESIZE a 1") == "OK waiting=0"
    expect ask("ORDERS")
      == "OK lines=1\norder=a color=red count=1 due=0 state=done waiting=0 hanging=1 good=1 spoiled=0 gap_hooks=0 finished=1215 late=1215"
  })
}

test "a cut is taken from the second that ruins a panel" with scenarios {
  with_server(() => {
    _ = ask("ORDER a 2 red 0\nRUN 45\nSTOP\nRUN 585")
    expect ask("PANEL 1").contains(" wash=600 ")
    expect ask("RESIZE a 1") == "ERR count_too_low least=2"
    _ = ask("RUN 1")
    expect ask("RESIZE a 1") == "OK waiting=0"
  })
}

test "an underbaked panel is only ruined once it has left the oven" with scenarios {
  with_server(() => {
    _ = ask("SPEED 5\nORDER a 5 red 0\nRUN 875")
    expect ask("PANEL 1").contains(" position=71 ")
    expect ask("RESIZE a 4") == "ERR count_too_low least=5"
    _ = ask("RUN 1")
    expect ask("RESIZE a 3") == "ERR count_too_low least=4"
    expect ask("RESIZE a 4") == "OK waiting=0"
  })
}
