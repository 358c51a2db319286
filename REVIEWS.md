# Reviews

## 2027-01-07, at 8d255c8
One small bug, where the program doesn't do what NOTES.md says. Nothing broke SPEC.md's three rules.

### Bugs
**1. An order can't always be cut further once its ruined panels come off.** On a fresh server:

    ORDER doors 100 white 2400
    RUN 900
    STOP
    RUN 2000           (this ruins 49 of the 60 hanging panels)
    RESIZE doors 50    ERR count_too_low least=60
    RESIZE doors 60    OK waiting=0
    START

Then send `RUN 1` and `RESIZE doors 50` in turn, over and over.

- **The right answer:** the cut is taken at some point. NOTES.md says that a ruined panel counts toward `least` until it comes off, and "Then the order can be cut further."
- **What it did:** `ERR count_too_low least=60` at all 2,384 seconds, and then `ERR order_closed`. All 49 were remade, and the order ended `good=60 spoiled=49`, though the planner had asked for 50 before any remake was hung. With `ORDER lids 50 black 4000` added after `START`, `least` does fall, and the cut is taken.
- README.md's rule for remakes calls for what the program did, so the two pages disagree, and it may be NOTES.md that has to change. See the first question below.

### For the owner to decide
Each of these is written down in README.md or NOTES.md, and each was seen.
1. **Should a cut below an order's good and hanging panels be refused?** The ticket allows any count from 1 to 20,000. The planner can only cut to `least`, and the line then remakes panels that nobody wants (bug 1). `CANCEL` stops that, but loses the remakes and `late`, which is what the ticket complained of.
2. **Should a cut be able to make an overdue order on time?** After `ORDER a 2 red 1300`, `RUN 15`, `LOAD 200 red` and `RUN 2000`, `RESIZE a 1` gives `finished=1215 late=0` at time 2015. It can't be undone: `RESIZE a 2` gives `ERR order_closed`.
3. **Should a caller that reconnects start on the shared line?** After `TRIAL` and a lost connection, a `LOAD 20000 black` that was meant for the trial fills everyone's queue. Its reply looks the same, and it can't be canceled.
4. **Should a restart lose the line and the book?** Panel numbers start at 1 again, so an old number can name a different panel.
5. **Should remakes have no limit?** After `SPEED 5` and `ORDER a 1 red 0`, `FINISH` gives `OK time=86400 good=0 spoiled=89 left=1`. Only `left` shows that it gave up, and the shared clock has moved on a day for everyone.

### What was tried
All of it was over TCP, against the built program.
- **A new model,** in Python, with a slot for each hook. It agreed on all 75,000 random requests, from three callers on 150 fresh servers, with trials, stops, changes of speed and heat, reused names, and cuts to within one of `least`.
- **Odd text:** CRLF, tabs, signs, leading zeros, numbers around 2^63 and 2^64, letters and digits that aren't ASCII, bad UTF-8, a NUL, an HTTP request, lines of 255 to 257 bytes, and a request cut short, which is dropped.
- **Callers at once:** 20 that load, run, resize and move. Each got its own panels, and the totals added up. Also a caller that leaves in the middle of a trial, and a restart.
- **Long batches:** 1,500 one-day trials sent at once, and 900 days on the shared line. Every request was answered, and another caller waited 0.1 s at most. Replies to such a batch come in bursts, the first after 10 to 13 s.
- **Reports:** 200,000 one-panel orders, in a trial and on the shared line. The latest 20,000 reports had the right numbers and names, and the server stayed under 13 MB.
- **Full servers** at 48, 56, 64 and 128 MB, where every line kept 20,000 reports on different orders. No caller was dropped. At 32 MB one was, as NOTES.md warns.

## 2027-01-07, a second review, at 394b7fe
One bug, which takes a full server with a small memory limit. No reply was wrong. The code and NOTES.md haven't changed since the review above, so its bug and its questions still stand.

### Bugs
**1. A full server drops a caller for lack of memory, at 48 MB and at sizes up to 128 MB.** Start it with `STET_MEMORY=48M`, and connect the six callers that it takes. They take turns, and read each reply before the next request. To *fill* a line, do this 80 times, with a new 20-digit name for every order:

    ORDER 00000000000000000000 1 red 0     (250 of these)
    FINISH
    PURGE

Caller 1 fills the shared line. Then in case **(a)**, all six in turn send `TRIAL` and fill their trial. In case **(b)**, only callers 2 to 6 do that, and caller 1, still on the shared line, sends `LOAD 20000 red` and `RUN 86400`.

- **The right answer:** `OK` to every request, and `OK time=482400 good=5680 spoiled=0 left=14320` to that `RUN`. NOTES.md says "Give the server 48 MB or more", and gives this very load as what can fail "with less". The ticket takes 48 MB to be enough for a full server.
- **What it did in (a):** caller 6's connection was reset at a `FINISH`, with no `ERR` line, and its trial was lost. The log says `task stopped: Memory`. A little more memory doesn't help, since the server then takes more callers. With one caller for each 8 MB, the last was dropped at 56, 64, 96 and 128 MB too. Nobody was at 256 or 512 MB.
- **What it did in (b):** the `RUN` reset the connection, on each of three servers. It did so again each time that the caller came back and repeated it. The shared line was left as it had been, and `RUN 3600` worked.
- The review above saw no drop at these sizes, and the details do matter. At 48 MB, nobody was dropped when each order was for two panels or more. With 5-digit names and all six in trials, one was, at a one-day run at `SPEED 10`.

### For the owner to decide
Each of these was seen. None counts as a bug, since they come from the server library, from TCP, or from numbers that the owner chose to keep.
1. **Should a caller lose its trial for being slow to read?** NOTES.md warns of that for one that "sends megabytes", but large replies are enough. A caller that asked for 40 pages of `RESULTS` at once, in about 500 bytes, and began to read 75 s later, got five pages and a reset. With 10 pages it got them all.
2. **Should README.md tell callers to read their replies before they close?** One that sent 5,000 `LOAD 1 red` to the shared line and closed at once had 744 of them carried out. Callers that closed only their sending side had every request answered.
3. **Should README.md say that speeds 7 to 10 spoil everything?** At those steady speeds, no heat from 120 to 220 °C gave a good panel, so an order is remade without end. Speeds 1 to 6 each have a range of heat that works.

### What was tried
All of it was over TCP, against the built program, and all but the above behaved as documented.
- **"Without RESIZE, every request is answered as today":** a build of b1d559c gave the same replies to 120,000 random requests, with books of up to 250 orders.
- **A trial foretells the line:** 95,000 random requests got the same replies in a trial and then on the shared line, where each `RUN` was split in two.
- **Edges reached by stopping:** the last good second and the first bad one in the washer, the booth and the flash-off zone, and for each color's baking limit. Also a stop of 50,000 days, which takes the clock past 2^32, and README.md's examples as they're written.
- **Real time:** silence ends a connection at 600 s, also before a first request or in the middle of one. A trial outlasts 590 s.
- **How a connection begins and ends:** each command as the first line, names such as `http`, `-` and `007`, a byte at a time, a bad line in the middle of a batch, SIGTERM during a batch, and a port that's in use.
- **Crowds:** up to 200 callers running one-day trials without a pause. All were answered, though some waited 26 s. Full servers of 6 to 3,012 callers, and with few file descriptors, gave a freed place to the next caller at once.
- **Leaks:** 750,000 orders that one caller made and another purged, 500 days that one loaded and another ran, and 20,000 connections that left in a trial. The server stayed under 10 MB.
