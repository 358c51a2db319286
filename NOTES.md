# Notes

## Open questions
1. **Should `RESIZE` be able to cut an order below its good and hanging panels?** The ticket allows any count from 1 to 20,000. But a hanging panel can't be changed and counts for its order (rules 3 and 8), so the order could get more good panels than its count, against rule 7. That rule is kept: such a count gets `ERR count_too_low least=N`, where N is the lowest that would be taken. Allowing it needs a rule for the surplus panels.
2. **When is an order finished, if it's cut to the good panels that it already has?** It's done at once, by rule 7. Its `finished` and `late` go by when its last good panel came off, as for any order, and not by the time of the `RESIZE`. So an order that was overdue can turn out to have been on time.

## Rules that must always hold
1. A new color never reaches the booth before enough empty hooks have passed for cleaning, however orders are moved, resized, canceled or remade.
2. A panel is judged on the heat it actually received, including during stops.
3. Panels come off in exactly the order they were hung, each one once, in the color it was loaded or ordered in. No request about orders changes a hanging panel.
4. A hook only stays empty for the next panel's cleaning, or because no panel waits. The next panel is the first from `LOAD`, or else one from the first order in the book that has one waiting.
5. A stopped chain moves nothing.
6. A panel is called good only if nothing spoiled it, and a spoiled one comes with every reason.
7. An order never gets more good panels than its count, and unless it's canceled, it's done exactly when it has that many.
8. Each panel counts once, for the order that it was hung for. A panel from `LOAD` counts for none.
9. `RESIZE` changes no other order, and a refused one changes nothing.
10. Between requests, a line holds no reports in memory beyond the latest 20,000.

## Other rules
- The zones' lengths, the colors, the cleaning gaps and the baking curve are made up, and the owner has chosen to keep them.
- A restart begins with an empty line and an empty book.
- A connection starts on the shared line, even if its caller has just lost a trial.
- A spoiled panel stays on its hook, and is still sprayed and baked. It's only judged when it comes off.
- A panel from `LOAD` can't be canceled or moved up the queue.
- An order whose panels are all hanging is still open, so it can be canceled, with `dropped=0`. It then stays canceled, even if they all come off good.
- A hanging panel counts toward `RESIZE`'s `least` even if a stop has already ruined it, since it's only judged when it comes off. Then the order can be cut further.
- A gap counts for the order that was next when the hook arrived, even if another panel is hung after that gap. Purging the order leaves the line's totals as they are.
- A name that's used again after a purge starts from nothing, but the earlier order's panels still show that name.
- The booth starts clean, so the first color needs no gap. Cleaning is counted in hooks, so a stop doesn't clean it.
- A chain that's stopped or changes speed between two hooks keeps the distance that it has covered.
- The oven's steps fall on the multiples of 6 seconds on the line's clock, whenever its target was set.
- `bake` is rounded down to a whole percent.
- Each request takes effect whole, and other callers wait for it. The longest run takes about 30 ms, or 40 ms with a full book.
- An empty request line is an unknown command, so it closes the connection.
- A caller may send many requests at once, but one that sends megabytes without reading any replies is stalled, and then cut off after a minute.
- The server takes one caller for each 8 MB of its memory limit, as far as its file descriptors allow, and tells the next `server_full`.
- Give the server 48 MB or more. With less, a full server can run out of memory and drop a caller, if the shared line and every trial each keep 20,000 reports that all name different orders.
