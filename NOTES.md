# Notes

## Open questions
None.

## Rules that must always hold
1. A new color never reaches the booth before enough empty hooks have passed for cleaning, however orders are moved, resized, canceled or remade.
2. A panel is judged on the heat it actually received, including during stops.
3. Panels come off in exactly the order they were hung, each one once, in the color it was loaded or ordered in. No request about orders changes a hanging panel.
4. A hook only stays empty for the next panel's cleaning, or because no panel waits. The next panel is the first from `LOAD`, or else one from the first order in the book that has one waiting.
5. A stopped chain moves nothing.
6. A panel is called good only if nothing spoiled it, and a spoiled one comes with every reason.
7. An order never gets more good panels than its count, and unless it's canceled, it's done exactly when it has that many. A cut is refused as too low only below its good and unruined panels.
8. Each panel counts once, for the order that it was hung for. A panel from `LOAD` counts for none.
9. `RESIZE` changes no other order, and a refused one changes nothing.
10. Between requests, a line holds no reports in memory beyond the latest 20,000.
11. With 48 MB or more, a caller that the server has taken is never dropped for lack of memory.

## Other rules
- The zones' lengths, the colors, the cleaning gaps and the baking curve are made up, and the owner has chosen to keep them.
- A restart begins with an empty line and an empty book.
- A connection starts on the shared line, even if its caller has just lost a trial.
- A ruined panel stays on its hook, and is still sprayed and baked. `PANEL` and `CHAIN` don't mark it as ruined.
- A panel from `LOAD` can't be canceled or moved up the queue.
- An order whose panels are all hanging is still open, so it can be canceled, with `dropped=0`. It then stays canceled, even if they all come off good.
- An order that's cut to its good panels goes by the last of them, and not by the time of the `RESIZE`. So one that was overdue can turn out to have been on time.
- A gap counts for the order that was next when the hook arrived, even if another panel is hung after that gap. Purging the order leaves the line's totals as they are.
- A name that's used again after a purge starts from nothing, but the earlier order's panels still show that name.
- The booth starts clean, so the first color needs no gap. Cleaning is counted in hooks, so a stop doesn't clean it.
- A chain that's stopped or changes speed between two hooks keeps the distance that it has covered.
- The oven's steps fall on the multiples of 6 seconds on the line's clock, whenever its target was set.
- `bake` is rounded down to a whole percent.
- Each request takes effect whole, and other callers wait for it. The longest run takes about 30 ms, or 40 ms with a full book.
- An empty request line is an unknown command, so it closes the connection.
- The server takes one caller for each 12 MB of its memory limit, as far as its file descriptors allow, and tells the next `server_full`. That's four at 48 MB, five at 64 and ten at 128. One public Internet address can't take every place.
- A caller keeps its place on a full server, even before its first request. So callers that connect and say nothing can keep others out for ten minutes.
- Give the server 48 MB or more. With less, a full server may run out of memory and drop a caller.
