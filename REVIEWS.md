# Reviews

## 2027-01-07, at 8d255c8
One small bug, where the program doesn't do what NOTES.md says. Nothing broke SPEC.md's three rules.

### Bugs
**1. An order can't always be cut further once its ruined panels come off.** On a fresh server:

    ORDER doors 100 white 2400
    RUN 900
    STOP
    RUN 2000           (this ruins 49 of the 60 hanging panels)
    RESIZE doors 50    ERR count_too_low least=60
    RESIZE doors 60    OK waiting=0
    START

Then send `RUN 1` and `RESIZE doors 50` in turn, over and over.

- **The right answer:** the cut is taken at some point. NOTES.md says that a ruined panel counts toward `least` until it comes off, and "Then the order can be cut further."
- **What it did:** `ERR count_too_low least=60` at all 2,384 seconds, and then `ERR order_closed`. All 49 were remade, and the order ended `good=60 spoiled=49`, though the planner had asked for 50 before any remake was hung. With `ORDER lids 50 black 4000` added after `START`, `least` does fall, and the cut is taken.
- README.md's rule for remakes calls for what the program did, so the two pages disagree, and it may be NOTES.md that has to change. See the first question below.

### For the owner to decide
Each of these is written down in README.md or NOTES.md, and each was seen.
1. **Should a cut below an order's good and hanging panels be refused?** The ticket allows any count from 1 to 20,000. The planner can only cut to `least`, and the line then remakes panels that nobody wants (bug 1). `CANCEL` stops that, but loses the remakes and `late`, which is what the ticket complained of.
2. **Should a cut be able to make an overdue order on time?** After `ORDER a 2 red 1300`, `RUN 15`, `LOAD 200 red` and `RUN 2000`, `RESIZE a 1` gives `finished=1215 late=0` at time 2015. It can't be undone: `RESIZE a 2` gives `ERR order_closed`.
3. **Should a caller that reconnects start on the shared line?** After `TRIAL` and a lost connection, a `LOAD 20000 black` that was meant for the trial fills everyone's queue. Its reply looks the same, and it can't be canceled.
4. **Should a restart lose the line and the book?** Panel numbers start at 1 again, so an old number can name a different panel.
5. **Should remakes have no limit?** After `SPEED 5` and `ORDER a 1 red 0`, `FINISH` gives `OK time=86400 good=0 spoiled=89 left=1`. Only `left` shows that it gave up, and the shared clock has moved on a day for everyone.

### What was tried
All of it was over TCP, against the built program.
- **A new model,** in Python, with a slot for each hook. It agreed on all 75,000 random requests, from three callers on 150 fresh servers, with trials, stops, changes of speed and heat, reused names, and cuts to within one of `least`.
- **Odd text:** CRLF, tabs, signs, leading zeros, numbers around 2^63 and 2^64, letters and digits that aren't ASCII, bad UTF-8, a NUL, an HTTP request, lines of 255 to 257 bytes, and a request cut short, which is dropped.
- **Callers at once:** 20 that load, run, resize and move. Each got its own panels, and the totals added up. Also a caller that leaves in the middle of a trial, and a restart.
- **Long batches:** 1,500 one-day trials sent at once, and 900 days on the shared line. Every request was answered, and another caller waited 0.1 s at most. Replies to such a batch come in bursts, the first after 10 to 13 s.
- **Reports:** 200,000 one-panel orders, in a trial and on the shared line. The latest 20,000 reports had the right numbers and names, and the server stayed under 13 MB.
- **Full servers** at 48, 56, 64 and 128 MB, where every line kept 20,000 reports on different orders. No caller was dropped. At 32 MB one was, as NOTES.md warns.
