// TRIAL and LIVE: what a trial starts with, and that it leaves the shared line alone.
import server/scenarios { close, write_bytes }
import /src/main { ask, ask_as, planner, with_server }

test "trials compare two schedules, and leave the live line alone" with scenarios {
  with_server(() => {
    _ = ask("LOAD 1 red\nRUN 15")
    before = ask("STATUS")

    _ = ask("TRIAL\nLOAD 10 black\nLOAD 10 white")
    _ = ask_as("colleague", "TRIAL\nLOAD 10 white\nLOAD 10 black")
    expect ask("FINISH") == "OK time=1725 good=21 spoiled=0 left=0"
    expect ask_as("colleague", "FINISH") == "OK time=1665 good=21 spoiled=0 left=0"
    expect ask("STATUS").starts_with("OK line=trial time=1725 ")
    expect ask("PANEL 2").starts_with("OK panel=2 color=black state=good ")
    expect ask_as("onlooker", "STATUS") == before

    expect ask("LIVE\nSTATUS") == "OK\n{before}"
    close("colleague")
    expect ask_as("colleague", "STATUS") == before
  })
}

test "each trial starts from the live line as it is, with its totals but not its reports"
    with scenarios {
  with_server(() => {
    _ = ask("TRIAL\nLOAD 5 blue")
    _ = ask_as("colleague", "SPEED 10\nLOAD 2 red\nFINISH")
    expect ask("STATUS").ends_with("good=0 spoiled=0")

    expect ask("TRIAL\nSTATUS").ends_with("waiting=0 hanging=0 gap_hooks=0 good=0 spoiled=2")
    expect ask("PANEL 2") == "ERR forgotten oldest=3"
    expect ask("RESULTS 1") == "ERR forgotten oldest=3"
    expect ask("RESULTS 3") == "OK lines=0"
  })
}

test "a trial starts with the live line's settings" with scenarios {
  with_server(() => {
    _ = ask("SPEED 6\nHEAT 200\nSTOP\nRUN 60\nTRIAL")
    expect ask("STATUS")
      == "OK line=trial time=60 chain=stopped speed=6 heat=200 temperature=190 booth=clean waiting=0 hanging=0 gap_hooks=0 good=0 spoiled=0"
  })
}

test "an order can be rushed in a trial, which has its own copy of the book" with scenarios {
  with_server(() => {
    _ = ask("ORDER Doors 10 black 1400\nORDER lids 10 white 1500\nTRIAL")
    expect ask("MOVE lids 1") == "OK place=1"
    expect ask("FINISH") == "OK time=1545 good=20 spoiled=0 left=0"
    expect ask("ORDERS") == """
      OK lines=2
      order=lids color=white count=10 due=1500 state=done waiting=0 hanging=0 good=10 spoiled=0 gap_hooks=0 finished=1350 late=0
      order=doors color=black count=10 due=1400 state=done waiting=0 hanging=0 good=10 spoiled=0 gap_hooks=3 finished=1545 late=145
      """

    _ = ask("LIVE")
    expect ask("ORDERS") == """
      OK lines=2
      order=doors color=black count=10 due=1400 state=open waiting=10 hanging=0 good=0 spoiled=0 gap_hooks=0
      order=lids color=white count=10 due=1500 state=open waiting=10 hanging=0 good=0 spoiled=0 gap_hooks=0
      """
  })
}

test "RESIZE in a trial leaves the live book alone, and can be repeated" with scenarios {
  with_server(() => {
    _ = ask("ORDER a 10 red 0\nTRIAL")
    for _ in 0..2 { expect ask("RESIZE a 20000") == "OK waiting=20000" }
    _ = ask("LIVE")
    expect ask("ORDERS")
      == "OK lines=1\norder=a color=red count=10 due=0 state=open waiting=10 hanging=0 good=0 spoiled=0 gap_hooks=0"
  })
}

test "a refused request leaves a trial as it was, and still in use" with scenarios {
  with_server(() => {
    _ = ask("TRIAL\nLOAD 19999 red\nSTOP")
    before = ask("STATUS")
    expect before.starts_with("OK line=trial ")
    for (request, refusal) in [
      ("LOAD 2 red", "ERR queue_full"),
      ("FINISH", "ERR chain_stopped"),
      ("PANEL 20000", "ERR no_such_panel"),
      ("LIVE now", "ERR usage LIVE"),
    ] {
      expect ask("{request}\nSTATUS") == "{refusal}\n{before}"
    }
  })
}

test "a trial lasts through a pause, and ends after ten minutes of silence" with scenarios {
  with_server(() => {
    _ = ask("TRIAL")
    expect not write_bytes(planner, "", 590s).is_closed()
    expect ask("STATUS").starts_with("OK line=trial ")
    expect write_bytes(planner, "", 610s).is_closed()
  })
}
