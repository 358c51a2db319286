// The book of orders: taking them, hanging and remaking their panels, MOVE, CANCEL and PURGE.
import server/scenarios
import /src/main { ask, ask_as, with_server }

test "ORDERS lists the book in sequence, with names in lower case" with scenarios {
  with_server(() => {
    expect ask("ORDERS") == "OK lines=0"
    expect ask("ORDER Doors 1 black 0") == "OK place=1"
    expect ask_as("colleague", "order Top-Lids-0123456789Z 20000 WHITE 1000000000") == "OK place=2"
    expect ask("ORDERS") == """
      OK lines=2
      order=doors color=black count=1 due=0 state=open waiting=1 hanging=0 good=0 spoiled=0 gap_hooks=0
      order=top-lids-0123456789z color=white count=20000 due=1000000000 state=open waiting=20000 hanging=0 good=0 spoiled=0 gap_hooks=0
      """
  })
}

test "the book holds 250 orders, each with its own name" with scenarios {
  with_server(() => {
    for n in 1..=250 { expect ask("ORDER n{n} 20000 red 0") == "OK place={n}" }
    expect ask("ORDER x 1 red 0") == "ERR book_full"
    expect ask("ORDER n1 1 red 0") == "ERR name_taken"

    // The orders' panels don't count toward LOAD's limit.
    expect ask("LOAD 20000 red") == "OK first=1 last=20000"
    expect ask("STATUS").contains(" waiting=5020000 ")
  })
}

test "ORDERS shows what a sequence makes late" with scenarios {
  with_server(() => {
    expect ask("ORDER Doors 10 black 1400") == "OK place=1"
    expect ask("ORDER lids 10 white 1500") == "OK place=2"
    expect ask("FINISH") == "OK time=1665 good=20 spoiled=0 left=0"
    expect ask("ORDERS") == """
      OK lines=2
      order=doors color=black count=10 due=1400 state=done waiting=0 hanging=0 good=10 spoiled=0 gap_hooks=0 finished=1350 late=0
      order=lids color=white count=10 due=1500 state=done waiting=0 hanging=0 good=10 spoiled=0 gap_hooks=11 finished=1665 late=165
      """
    expect ask("PANEL 11")
      == "OK panel=11 color=white state=good time=1530 wash=120 dryer=150 booth=15 flash_off=180 oven=600 bake=100 order=lids"
  })
}

test "panels from LOAD go first, and belong to no order" with scenarios {
  with_server(() => {
    _ = ask("ORDER a 5 red 0\nRUN 30")
    expect ask("LOAD 2 blue") == "OK first=3 last=4"
    expect ask("STATUS").contains(" waiting=5 hanging=2 ")
    expect ask("PANEL 5") == "ERR no_such_panel"
    expect ask("FINISH") == "OK time=1425 good=7 spoiled=0 left=0"
    expect ask("ORDERS").ends_with(" gap_hooks=5 finished=1425 late=1425")
    expect ask("PANEL 4").ends_with(" bake=100")
    expect ask("PANEL 5").ends_with(" bake=100 order=a")
  })
}

test "a hook that's left empty for one order isn't given to a later one" with scenarios {
  with_server(() => {
    _ = ask("ORDER a 1 black 0\nORDER b 1 white 0\nORDER c 1 black 0")
    expect ask("RUN 180") == "OK time=180 good=0 spoiled=0 left=3"
    expect ask("STATUS").contains(" waiting=2 hanging=1 gap_hooks=11 ")
  })
}

test "a remake costs two color changes" with scenarios {
  with_server(() => {
    _ = ask("ORDER a 1 white 2000\nORDER b 100 black 3000\nRUN 300\nSTOP\nRUN 100\nSTART")
    expect ask("FINISH") == "OK time=3085 good=101 spoiled=1 left=0"
    expect ask("PANEL 1").contains(" state=spoiled reasons=runs time=1315 ")
    expect ask("PANEL 78").ends_with(" order=a")
    expect ask("ORDERS") == """
      OK lines=2
      order=a color=white count=1 due=2000 state=done waiting=0 hanging=0 good=1 spoiled=1 gap_hooks=11 finished=2680 late=680
      order=b color=black count=100 due=3000 state=done waiting=0 hanging=0 good=100 spoiled=0 gap_hooks=6 finished=3085 late=85
      """
    expect ask("STATUS").contains(" gap_hooks=17 ")
  })
}

test "a remake takes the hook that arrives as the spoiled panel comes off, without end"
    with scenarios {
  with_server(() => {
    _ = ask("ORDER a 1 red 0\nSPEED 10")
    expect ask("RUN 486") == "OK time=486 good=0 spoiled=1 left=1"
    remake = "panel=2 color=red state=hanging position=0 zone=loading wash=0 dryer=0 booth=0 flash_off=0 oven=0 bake=0 order=a"
    expect ask("PANEL 2") == "OK {remake}"
    expect ask("CHAIN") == "OK lines=1\n{remake}"
    expect ask("RESULTS 1").ends_with(" bake=40 order=a")
    expect ask("FINISH") == "OK time=86886 good=0 spoiled=180 left=1"
  })
}

test "a move in the middle of a gap keeps the cleaning that's been done" with scenarios {
  with_server(() => {
    _ = ask("ORDER a 1 black 0\nORDER b 1 white 0\nORDER c 1 blue 0\nRUN 60")
    expect ask("MOVE b 250") == "OK place=3"
    expect ask("FINISH") == "OK time=1455 good=3 spoiled=0 left=0"
    expect ask("ORDERS") == """
      OK lines=3
      order=a color=black count=1 due=0 state=done waiting=0 hanging=0 good=1 spoiled=0 gap_hooks=0 finished=1215 late=1215
      order=c color=blue count=1 due=0 state=done waiting=0 hanging=0 good=1 spoiled=0 gap_hooks=2 finished=1305 late=1305
      order=b color=white count=1 due=0 state=done waiting=0 hanging=0 good=1 spoiled=0 gap_hooks=12 finished=1455 late=1455
      """

    expect ask("MOVE A 2") == "OK place=2"  // A done order can be moved too.
  })
}

test "a canceled order stays in the book until its panels are off and it's purged" with scenarios {
  with_server(() => {
    _ = ask("ORDER a 10 red 9000\nRUN 60")
    expect ask("CANCEL a") == "OK dropped=6"
    expect ask("PURGE") == "OK purged=0"
    expect ask("ORDER A 1 red 0") == "ERR name_taken"
    expect ask("CANCEL a") == "ERR order_closed"
    expect ask("FINISH") == "OK time=1260 good=4 spoiled=0 left=0"
    expect ask("ORDERS")
      == "OK lines=1\norder=a color=red count=10 due=9000 state=canceled waiting=0 hanging=0 good=4 spoiled=0 gap_hooks=0"

    expect ask("PURGE") == "OK purged=1"
    expect ask("PANEL 4").ends_with(" order=a")
    expect ask("MOVE a 1") == "ERR no_such_order"
    expect ask("ORDER a 1 blue 0") == "OK place=1"
  })
}

test "a canceled order is neither done nor remade, however its panels come off" with scenarios {
  (speed, totals) = each((4, "good=2 spoiled=0"), (10, "good=0 spoiled=2"))
  with_server(() => {
    _ = ask("SPEED {speed}\nORDER a 2 red 0\nRUN 60")
    expect ask("CANCEL a") == "OK dropped=0"
    expect ask("FINISH").ends_with(" {totals} left=0")
    expect ask("ORDERS").ends_with(" state=canceled waiting=0 hanging=0 {totals} gap_hooks=0")
  })
}

test "a done order can't be canceled, and a purge keeps the open ones in sequence" with scenarios {
  with_server(() => {
    _ = ask("ORDER done 1 red 0\nFINISH\nORDER c 1 red 0\nORDER b 1 red 0\nORDER a 1 red 0")
    expect ask("CANCEL done") == "ERR order_closed"
    expect ask("CANCEL x") == "ERR no_such_order"
    expect ask("CANCEL a_b") == "ERR usage CANCEL <name>"
    expect ask("PURGE done") == "ERR usage PURGE"
    expect ask("CANCEL B\nPURGE") == "OK dropped=1\nOK purged=2"
    expect ask("ORDERS").lines().map(row => row.cut(' ').0) == ["OK", "order=c", "order=a"]
  })
}

test "a gap counts for an order that's then canceled, and stays in the line's total"
    with scenarios {
  with_server(() => {
    _ = ask("ORDER a 1 black 0\nORDER b 1 white 0\nORDER c 1 black 0\nRUN 90")
    expect ask("CANCEL b") == "OK dropped=1"
    expect ask("ORDERS").lines()[2]
      == "order=b color=white count=1 due=0 state=canceled waiting=0 hanging=0 good=0 spoiled=0 gap_hooks=5"
    expect ask("PURGE") == "OK purged=1"
    expect ask("FINISH") == "OK time=1305 good=2 spoiled=0 left=0"
    expect ask("ORDERS") == """
      OK lines=2
      order=a color=black count=1 due=0 state=done waiting=0 hanging=0 good=1 spoiled=0 gap_hooks=0 finished=1215 late=1215
      order=c color=black count=1 due=0 state=done waiting=0 hanging=0 good=1 spoiled=0 gap_hooks=0 finished=1305 late=1305
      """
    expect ask("STATUS").contains(" gap_hooks=5 ")
  })
}

test "a name that's used again starts from nothing, and the earlier panels keep it" with scenarios {
  with_server(() => {
    _ = ask("ORDER a 2 black 0\nFINISH\nPURGE\nORDER a 1 white 3000\nFINISH")
    expect ask("ORDERS")
      == "OK lines=1\norder=a color=white count=1 due=3000 state=done waiting=0 hanging=0 good=1 spoiled=0 gap_hooks=0 finished=2445 late=0"
    for (number, color) in [(2, "black"), (3, "white")] {
      reply = ask("PANEL {number}")
      expect reply.starts_with("OK panel={number} color={color} ") and reply.ends_with(" order=a")
    }
  })
}
