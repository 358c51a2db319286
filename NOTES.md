# Notes

## Rules that must always hold
1. A new color never reaches the booth before enough empty hooks have passed for cleaning, however orders are moved, resized, canceled or remade.
2. A panel is judged on the heat it actually received, including during stops. It's called good only if nothing spoiled it, and a spoiled one comes with every reason.
3. Panels come off in exactly the order they were hung, each one once, in the color it was loaded or ordered in.
4. A hook only stays empty for the next panel's cleaning, or because no panel waits. The next panel is the first from `LOAD`, or else one from the first order in the book that has one waiting.
5. A stopped chain moves nothing.
6. An order never gets more good panels than its count, and unless it's canceled, it's done exactly when it has that many. A cut is refused as too low only below its good and unruined panels.
7. Each panel counts once, for the order that it was hung for. A panel from `LOAD` counts for none.
8. Each request takes effect whole, and a refused one changes nothing. No request about orders changes a hanging panel, and `RESIZE` changes no other order.
9. Between requests, a line holds no reports in memory beyond the latest 20,000.
10. With 48 MB or more, a caller that the server has taken is never dropped for lack of memory, though with less it may be. To keep to that, the server takes one caller for each 12 MB of its limit, as far as its file descriptors allow, and tells the next `server_full`. That's four at 48 MB, five at 64 and ten at 128.

## Other rules
**The line**
- The booth starts clean, so the first color needs no gap.
- A chain that's stopped or changes speed between two hooks keeps the distance that it has covered.
- The oven's steps fall on the multiples of 6 seconds on the line's clock, whenever its target was set.
- `bake` is rounded down to a whole percent.
- A ruined panel stays on its hook, and is still sprayed and baked. `PANEL` and `CHAIN` don't mark it as ruined.

**Orders**
- An order whose panels are all hanging is still open, so it can be canceled, with `dropped=0`.
- An order that was overdue can turn out to have been on time, if it's cut to good panels that came off in time.
- A gap counts for the order that was next when the hook arrived, even if another panel is hung after that gap. Purging the order leaves the line's totals as they are.
- A name that's used again after a purge starts from nothing.

**Callers**
- While one request is carried out, even a run of a whole day, other callers wait for it.
- An empty request line is an unknown command, so it closes the connection.
- A caller keeps its place on a full server, even before its first request. So callers that connect and say nothing can keep others out for ten minutes, though one public Internet address can't take every place.
