// RESIZE: what a new count does to an order, and how far an order can be cut.
import server/scenarios
import /src/main { ask, with_server }

fn cut_doors_to_70() {
  _ = ask("ORDER doors 100 white 2400\nORDER lids 50 black 4000\nRUN 900")
  expect ask("RESIZE Doors 70") == "OK waiting=10"
}

test "an order that's cut keeps its place and its hanging panels" with scenarios {
  with_server(() => {
    cut_doors_to_70()
    expect ask("STATUS").contains(" waiting=60 hanging=60 ")
    expect ask("ORDERS") == """
      OK lines=2
      order=doors color=white count=70 due=2400 state=open waiting=10 hanging=60 good=0 spoiled=0 gap_hooks=0
      order=lids color=black count=50 due=4000 state=open waiting=50 hanging=0 good=0 spoiled=0 gap_hooks=0
      """
    expect ask("FINISH") == "OK time=3045 good=120 spoiled=0 left=0"
    expect ask("ORDERS").lines()[1].ends_with(" good=70 spoiled=0 gap_hooks=0 finished=2250 late=0")
  })
}

test "an order that's cut is still remade" with scenarios {
  with_server(() => {
    cut_doors_to_70()
    _ = ask("STOP\nRUN 300\nSTART")
    expect ask("FINISH") == "OK time=4005 good=120 spoiled=29 left=0"
    expect ask("ORDERS") == """
      OK lines=2
      order=doors color=white count=70 due=2400 state=done waiting=0 hanging=0 good=70 spoiled=29 gap_hooks=11 finished=3315 late=915
      order=lids color=black count=50 due=4000 state=done waiting=0 hanging=0 good=50 spoiled=0 gap_hooks=7 finished=4005 late=5
      """
  })
}

test "one more panel, after the color has changed, costs two more changes" with scenarios {
  with_server(() => {
    _ = ask("ORDER a 2 white 1300\nORDER b 10 black 2000\nRUN 120")
    expect ask("RESIZE a 3") == "OK waiting=1"
    expect ask("FINISH") == "OK time=1650 good=13 spoiled=0 left=0"
    expect ask("PANEL 6").ends_with(" order=a")
    expect ask("ORDERS") == """
      OK lines=2
      order=a color=white count=3 due=1300 state=done waiting=0 hanging=0 good=3 spoiled=0 gap_hooks=11 finished=1500 late=200
      order=b color=black count=10 due=2000 state=done waiting=0 hanging=0 good=10 spoiled=0 gap_hooks=6 finished=1650 late=0
      """
  })
}

test "an order can't be cut below its good and unruined panels" with scenarios {
  with_server(() => {
    _ = ask("{each("LIVE", "TRIAL")}\nORDER a 100 red 0\nRUN 1350")  // 10 good, 80 hanging
    before = ask("ORDERS\nCHAIN")
    for count in [1, 10, 80, 89] {
      expect ask("RESIZE a {count}") == "ERR count_too_low least=90"
    }

    expect ask("ORDERS\nCHAIN") == before
    expect ask("RESIZE a 90") == "OK waiting=0"
    expect ask("FINISH") == "OK time=2550 good=80 spoiled=0 left=0"
    expect ask("ORDERS").ends_with(
      " state=done waiting=0 hanging=0 good=90 spoiled=0 gap_hooks=0 finished=2550 late=2550"
    )
  })
}

test "an order that's cut to its good panels is done, as of the last good one" with scenarios {
  with_server(() => {
    // A stop spoils the third panel in the booth, and LOAD's panels keep it from being remade.
    _ = ask("ORDER a 5 red 1300\nRUN 45\nLOAD 200 red\nRUN 285\nSTOP\nRUN 100\nSTART")
    expect ask("RESIZE a 1") == "ERR count_too_low least=2"
    expect ask("RUN 1500").contains(" spoiled=1 ")
    expect ask("RESIZE a 2") == "OK waiting=0"
    expect ask("ORDERS")
      == "OK lines=1\norder=a color=red count=2 due=1300 state=done waiting=0 hanging=0 good=2 spoiled=1 gap_hooks=0 finished=1330 late=30"
    expect ask("RESIZE a 3") == "ERR order_closed"
    expect ask("PURGE") == "OK purged=1"
  })
}

test "an overdue order that's cut can turn out to have been on time" with scenarios {
  with_server(() => {
    _ = ask("ORDER a 2 red 1300\nRUN 15\nLOAD 200 red\nRUN 2000")
    expect ask("RESIZE a 1") == "OK waiting=0"
    expect ask("ORDERS").ends_with(
      " state=done waiting=0 hanging=0 good=1 spoiled=0 gap_hooks=0 finished=1215 late=0"
    )
  })
}

test "an order can be cut at once when a stop has ruined its panels" with scenarios {
  with_server(() => {
    _ = ask("{each("LIVE", "TRIAL")}\nORDER doors 100 white 2400\nRUN 900")
    expect ask("RESIZE doors 50") == "ERR count_too_low least=60"

    _ = ask("STOP\nRUN 2000")
    expect ask("RESIZE doors 10") == "ERR count_too_low least=11"
    expect ask("RESIZE doors 50") == "OK waiting=0"
    expect ask("STATUS").contains(" waiting=0 hanging=60 ")
    expect ask("ORDERS")
      == "OK lines=1\norder=doors color=white count=50 due=2400 state=open waiting=0 hanging=60 good=0 spoiled=0 gap_hooks=0"
    expect ask("START\nFINISH") == "OK\nOK time=5285 good=50 spoiled=49 left=0"
  })
}

test "a cut is taken from the second that ruins a panel" with scenarios {
  with_server(() => {
    _ = ask("ORDER a 2 red 0\nRUN 45\nSTOP\nRUN 585")
    expect ask("PANEL 1").contains(" wash=600 ")
    expect ask("RESIZE a 1") == "ERR count_too_low least=2"
    _ = ask("RUN 1")
    expect ask("RESIZE a 1") == "OK waiting=0"
  })
}

test "one stop can ruin white panels in the oven, and not black ones" with scenarios {
  with_server(() => {
    _ = ask("ORDER w 2 white 0\nORDER k 2 black 0\nRUN 900\nSTOP\nRUN 600")
    expect ask("CHAIN").words().filter(field => field.starts_with("bake="))
      == ["bake=167", "bake=165", "bake=155", "bake=152"]
    expect ask("RESIZE w 1") == "OK waiting=0"
    expect ask("RESIZE k 1") == "ERR count_too_low least=2"
  })
}

test "an underbaked panel is only ruined once it has left the oven" with scenarios {
  with_server(() => {
    _ = ask("SPEED 5\nORDER a 5 red 0\nRUN 875")
    expect ask("PANEL 1").contains(" position=71 ")
    expect ask("RESIZE a 4") == "ERR count_too_low least=5"
    _ = ask("RUN 1")
    expect ask("RESIZE a 3") == "ERR count_too_low least=4"
    expect ask("RESIZE a 4") == "OK waiting=0"
  })
}

test "an order can be done with ruined panels still hanging" with scenarios {
  with_server(() => {
    _ = ask("ORDER a 12 red 0\nRUN 195\nSTOP\nRUN 700")
    expect ask("RESIZE a 3") == "ERR count_too_low least=4"
    expect ask("RESIZE a 4") == "OK waiting=0"
    expect ask("START\nRUN 1065") == "OK\nOK time=1960 good=4 spoiled=0 left=8"
    expect ask("ORDERS")
      == "OK lines=1\norder=a color=red count=4 due=0 state=done waiting=0 hanging=8 good=4 spoiled=0 gap_hooks=0 finished=1960 late=1960"
    expect ask("PURGE") == "OK purged=0"
    expect ask("FINISH") == "OK time=2080 good=0 spoiled=8 left=0"
    expect ask("ORDERS")
      .ends_with(" hanging=0 good=4 spoiled=8 gap_hooks=0 finished=1960 late=1960")
  })
}

test "an order that's cut to its good panels is done at once, though a ruined one hangs"
    with scenarios {
  with_server(() => {
    _ = ask("ORDER a 1 red 0\nRUN 1170\nRESIZE a 2\nRUN 45\nSTOP\nRUN 700")
    expect ask("RESIZE a 1") == "OK waiting=0"
    expect ask("ORDERS")
      == "OK lines=1\norder=a color=red count=1 due=0 state=done waiting=0 hanging=1 good=1 spoiled=0 gap_hooks=0 finished=1215 late=1215"
  })
}

test "an order can be raised again while its ruined panels go on round the line" with scenarios {
  with_server(() => {
    _ = ask("ORDER a 12 red 0\nRUN 195\nSTOP\nRUN 700")
    expect ask("RESIZE a 4") == "OK waiting=0"
    expect ask("RESIZE a 13") == "OK waiting=1"
    expect ask("RESIZE a 6") == "OK waiting=0"
    expect ask("START\nFINISH") == "OK\nOK time=3280 good=6 spoiled=8 left=0"

    // It was ruined in the washer, but was still sprayed and baked.
    expect ask("PANEL 5")
      == "OK panel=5 color=red state=spoiled reasons=etched time=1975 wash=820 dryer=150 booth=15 flash_off=180 oven=600 bake=100 order=a"
  })
}
