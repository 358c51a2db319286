# Overhead Paint Line
This is a TCP server that plays the paint line of a washing machine factory. It's for production planners, whose scheduling software can try a sequence of orders on it, and see what each color change or stop would cost.

Every hook on the line hangs from one chain, which carries panels through washing, spraying and baking. The server leaves gaps for cleaning the booth, follows each panel second by second, and reports it as good or spoiled, with the reasons. It also keeps a book of orders, remakes their spoiled panels, and shows which are late.

Build it and start it, on a machine that can give it 48 MB or more:

    stet build
    tmp/main --listen 127.0.0.1:7070

Every connection starts on one shared line. That's kept in memory, so a restart begins with an empty line and an empty book. There's no sign-in, so only listen where you trust the callers.

## Try it
In another terminal, connect with bash. This `ask` sends some requests, and prints the reply to the last one:

    exec 3<>/dev/tcp/127.0.0.1/7070
    ask() { for request; do echo "$request" >&3; read -r reply <&3; done; echo "$reply"; }

Each example begins with `TRIAL`, which takes a private copy of the shared line. So on a fresh server, you can run them in any order.

**See what a sequence makes late.** With the black doors first, the white lids wait 11 hooks for the booth to be cleaned, and finish 165 seconds late:

    ask TRIAL 'ORDER doors 10 black 1400' 'ORDER lids 10 white 1500' FINISH
    # OK time=1665 good=20 spoiled=0 left=0
    ask ORDERS; head -2 <&3
    # OK lines=2
    # order=doors color=black count=10 due=1400 state=done waiting=0 hanging=0 good=10 spoiled=0 gap_hooks=0 finished=1350 late=0
    # order=lids color=white count=10 due=1500 state=done waiting=0 hanging=0 good=10 spoiled=0 gap_hooks=11 finished=1665 late=165

**See what color changes cost.** The same forty panels take 330 seconds longer in four batches than in two:

    ask TRIAL 'LOAD 10 black' 'LOAD 10 white' 'LOAD 10 black' 'LOAD 10 white' FINISH
    # OK time=2175 good=40 spoiled=0 left=0
    ask TRIAL 'LOAD 20 white' 'LOAD 20 black' FINISH
    # OK time=1845 good=40 spoiled=0 left=0

**See what a stop spoils.** When a full line stops for five minutes, the panels in the oven and the booth are lost, and those in the dryer aren't:

    ask TRIAL 'LOAD 80 white' 'RUN 1200' STOP 'RUN 300' START FINISH
    # OK time=2700 good=39 spoiled=41 left=0
    ask 'PANEL 30'
    # OK panel=30 color=white state=spoiled reasons=overbaked time=1950 wash=120 dryer=150 booth=15 flash_off=180 oven=900 bake=150
    ask 'PANEL 61'
    # OK panel=61 color=white state=spoiled reasons=runs time=2415 wash=120 dryer=150 booth=315 flash_off=180 oven=600 bake=100
    ask 'PANEL 65'
    # OK panel=65 color=white state=good time=2475 wash=120 dryer=450 booth=15 flash_off=180 oven=600 bake=100

## The protocol
A request is one line of up to 256 bytes, in either case. The reply is `OK`, with any `name=value` fields, or `ERR word`. A listing is `OK lines=N`, followed by N lines. Times are in seconds on the line's own clock, which only `RUN` and `FINISH` move.

| Request | What it does |
|-|-|
| `LOAD count color` | Queues panels to be hung, and gives the `first` and `last` of their numbers. Up to 20,000 of these can wait, and they can't be canceled or moved up the queue. |
| `ORDER name count color due` | Adds an order for 1 to 20,000 good panels at the end of the book, and gives its `place`. A name is 1 to 20 ASCII letters, digits or hyphens, and is shown in lower case. `due` is a time from 0 to 1,000,000,000, and only affects `late`. The book holds 250 orders. |
| `MOVE name place` | Puts any order at that place, from 1 to 250, or last if the book is shorter. Gives the `place` that it got. |
| `RESIZE name count` | Gives an open order a new count, from 1 to 20,000, and gives how many of its panels are now `waiting`. The count is the whole order's, and can't be less than its good panels and its hanging ones that aren't ruined. |
| `CANCEL name` | Hangs nothing more for an open order, and gives how many waiting panels were `dropped`. Its hanging panels go on and are counted, but it stays canceled. |
| `PURGE` | Removes every done or canceled order that has nothing hanging, and gives how many were `purged`. |
| `ORDERS` | Lists the book in sequence. An order's `state` is `open`, `done` or `canceled`. A done one also has `finished`, when its last good panel came off, and `late`, the seconds from `due` to then, or 0. |
| `SPEED n` | Sets the chain to 1 to 10 hooks a minute. It starts at 4. A steady 7 or more spoils every panel. |
| `HEAT degrees` | Sets the oven's target to 20 to 220 °C. It starts at 180, already hot. |
| `STOP`, `START` | Stops and starts the chain. The washer, the booth and the oven stay on. |
| `RUN seconds` | Lets up to 86,400 seconds pass. Gives the `time`, how many panels came off `good` and `spoiled`, and how many are `left`. |
| `FINISH` | The same, until no panel is left, remakes included, or 86,400 seconds have passed. |
| `STATUS` | Gives the settings, the oven's real `temperature`, the last color in the `booth`, and the totals. `gap_hooks` counts the hooks that were left empty for cleaning while a panel was waiting. |
| `PANEL number` | Describes a panel, whose `state` is `waiting`, `hanging`, `good` or `spoiled`. |
| `CHAIN` | Lists the hanging panels, starting with the next to come off. |
| `RESULTS number` | Lists up to 250 finished panels, starting with that one. The latest 20,000 are kept. |
| `COLORS` | Lists the colors, with their baking limits and cleaning gaps. |
| `TRIAL` | Gives this connection a fresh, private copy of the shared line, with its book and its totals, but without its past results. Its later requests go to the copy. |
| `LIVE` | Drops the copy, and goes back to the shared line. Closing the connection drops it too. |

`STATUS`'s `waiting` and a run's `left` include the orders' waiting panels. `PANEL`, `CHAIN` and `RESULTS` end the line for an order's panel with `order=name`, even after a purge.

A refused request changes nothing. The errors are `usage …`, `queue_full`, `chain_stopped` (for `FINISH`), `name_taken`, `book_full`, `no_such_order`, `order_closed` (for `RESIZE` and `CANCEL`), `count_too_low least=N`, `no_such_panel` and `forgotten oldest=N`. The server also closes the connection after `unknown_command`, `line_too_long` or `server_full`, and after ten minutes of silence.

**Read the replies as they come.** You may send many requests at once, but:
- Once unread replies fill the connection's buffers, the server waits for you. If it can send nothing for a minute, it resets the connection with no `ERR` line, and you lose your trial and the remaining requests. What counts is the size of the replies, and a few hundred KB can be enough. A page of `RESULTS` is 25 KB or more, so 20 short requests can do it. Reading only a few KB a second can too, since the buffers empty in large steps.
- Read every reply before you close. Closing with replies unread or still to come resets the connection, and the server drops the requests that it hasn't reached. The earlier ones stay done, and nothing tells you how many those were. It's safe to close only your sending side, and then read to the end.

**Changing a count.** A resized order keeps its name, color, due time, place and figures so far. From the next hook on, hanging and remakes go by the new count. `RESIZE` gives the first of these replies that applies:

| Reply | When |
|-|-|
| `ERR usage RESIZE <name> <1-20000>` | An argument is bad, missing or extra. |
| `ERR no_such_order` | No order in the book has that name. |
| `ERR order_closed` | The order is done or canceled. |
| `ERR count_too_low least=N` | The order's good panels and its hanging ones that aren't ruined come to N, and the count is lower. The lowest count that it can take now is N. |
| `OK waiting=N` | The order has that count, which may be the one it had, and N of its panels wait. |

A hanging panel is *ruined* if it's already etched, runs, dusty or overbaked, or has left a zone as dirty, wet, blistered or underbaked. One that's only bound to be spoiled later isn't. A ruined panel counts as `hanging` until it comes off, and is only then reported and, if the count needs it, remade.

An order is done as soon as it has its count of good panels, even with ruined ones still hanging. Those count as its `spoiled` when they come off. So one that's cut to its good panels is done at once, and can't be raised again. Its `finished` is still when its last good panel came off.

## The line
The zones' lengths, the colors, the cleaning gaps and the baking curve are made up, and aren't those of a real factory.

Whenever the chain moves on by a hook, the next panel is hung at position 0, unless that hook has to stay empty. So a new panel always waits for the next move, even if the hook that's there now is empty. It comes off when it reaches position 80.

| Positions | Zone | At speed 4 | The panel is spoiled as |
|-|-|-|-|
| 0 | `loading` | 15 s | |
| 1–8 | `wash` | 120 s | `dirty` under 50 s, `etched` over 600 s |
| 9–18 | `dryer` | 150 s | `wet` under 80 s |
| 19 | `booth` | 15 s | `runs` over 90 s |
| 20–31 | `flash_off`, where the paint dries | 180 s | `blistered` under 120 s, `dusty` over 900 s |
| 32–71 | `oven` | 600 s | `underbaked` under 90%, `overbaked` from its color's limit up |
| 72–79 | `cooling` | 120 s | |

**A steady speed of 7 to 10 makes no good panel, at any heat.** Each one passes through `flash_off` in under 120 s, and is `blistered`. So an order is remade without end, and `FINISH` gives up after a day with panels still `left`. Speeds 1 to 6 each have a range of heat that works.

**Orders.** Panels from `LOAD` go first, belong to no order and aren't remade. When none waits, the next panel is from the first order in the book that has one waiting, and it gets its number as it's hung. This is chosen afresh for each hook. If that color needs the hook left empty, no other panel takes it, and it counts in that order's `gap_hooks` as well as the total. An open order's waiting panels are its count, less its good and hanging ones, but never below 0. So if the count needs it, a spoiled panel is wanted again as it comes off, in time for the hook that arrives on that move, and remakes have no limit.

**Baking.** Ten minutes at 180 °C is a `bake` of 100%. Paint bakes at ¼ of that rate at 140 °C, ½ at 160, twice at 200 and four times at 220, and not at all at 120 or less. Between those points, the rate follows a straight line. The oven moves 1 °C toward its target every 6 seconds, so turning it down can save panels in a stop, but not at once.

**Cleaning.** A change of color takes this many empty hooks. Hooks that were empty anyway count.

| From | to white | to silver | to red | to blue | to black | Overbaked at |
|-|-:|-:|-:|-:|-:|-:|
| white | 0 | 3 | 3 | 3 | 3 | 130% |
| silver | 5 | 0 | 3 | 3 | 3 | 150% |
| red | 7 | 5 | 0 | 3 | 3 | 140% |
| blue | 9 | 7 | 5 | 0 | 3 | 160% |
| black | 11 | 9 | 7 | 5 | 0 | 200% |

## What's proved
A planner can rely on these, on the shared line and in every trial, whatever callers load, order and set.

**A color change always costs its cleaning, and no more.** A panel never enters the booth until the empty hooks for its change of color have passed, and a stop doesn't clean the booth. A hook only stays empty if no panel waits, or if the next one needs that gap. `gap_hooks` counts exactly the hooks that waiting panels had to let pass, both in total and for each order.

**A panel is judged on what really happened to it.** Its heat counts every second that it hung in the oven, moving or stopped, by the baking curve and at the oven's real temperature. Its seconds in each zone are exact too. It's good exactly when all of those are within the limits, and a spoiled one is given every reason that applies, and no other.

**The line keeps its sequence and its time.** Each hook is offered to the next panel, chosen as under **Orders** above. Panels come off in the order they were hung, each with one report, and in the color that was asked for. A stopped chain moves nothing, a running one keeps exactly to its speed, and the oven only moves as under **Baking**. `FINISH` ends as the last panel comes off, or after a day.

**An order never gets more good panels than its count.** Unless it's canceled, it's done exactly when it has that many, and `finished` is when the last of them came off. Its figures count just the panels that were hung for it. A done or canceled order never opens again, and nothing more is hung for it. A cut is refused as too low only below an order's good and unruined panels.

**A request does its own job, or nothing.** One that changes the line or the book does what the table says, in one step, and changes nothing else. With valid arguments, it's refused exactly when one of the errors above applies, and then nothing changes. Nothing that's done in a trial changes the shared line, and nor does a request that only reads it.

**The replies tell the truth.** The reply to a change gives the true numbers, and `STATUS`, `ORDERS`, `PANEL`, `CHAIN` and `RESULTS` give the true figures for what was asked. A report never changes, and a line keeps just its latest 20,000, though a trial starts with none. A run never pushes out its own reports, but on the shared line, another caller's run can do so before you read them.

The proofs begin with a request that has been parsed and given to a trial or the shared line. They end with the text of an `OK` reply, or the reason for a refusal, but not the text of its `ERR` line. They're about requests that complete, so they don't rule out a crash, such as from running out of memory or a counter that overflows. They take the cleaning gaps and each color's baking limit from the program's own table, and rely on Stet's `shared_state` to apply each change whole.

## What's only tested
**That a request reaches the right line, as the right request.** Two callers send generated requests, of every kind but `COLORS`, and each reply is compared with a separate, plain model of the line. That also checks that `TRIAL` copies the shared line as it is at that moment, the numbers in the table of colors, the starting settings, the names of the zones and the order of a panel's reasons.

**How a connection behaves.** Tests cover a connection keeping its trial, callers that act at once, bad requests and the wording of errors, the ranges of arguments, and the limits on a request's length and on silence. They also cover `COLORS`, remakes without end and the largest requests.

**How much memory the server needs.** That a full server turns the next caller away, and drops none for lack of memory, is tested at four sizes from 48 to 128 MB, with every line as full as it can be.

## Working on it
`stet prove --thorough` checks the proofs, and `stet test --thorough --scripts` runs all the tests. NOTES.md has the rules that a change has to keep.

A request comes in through src/talk.stet and is parsed in src/protocol.stet. Then src/commands.stet carries it out, or src/queries.stet answers it. What those two are proved to do is written separately, in src/outcomes.stet and src/replies.stet. The line itself is in src/line.stet and src/line/. The tests of whole requests are in src/scenes/, the model is src/model.tests, and the scripts in test/ run the built server.
