# Notes

## Open questions
- **What are the real line's numbers?** SPEC.md gives no zone lengths, colors, cleaning gaps or baking curve. The ones in README.md are made up to be plausible, and should be replaced with the factory's before anyone plans by them.
- **Should the line run by the wall clock?** It doesn't. Time passes only when a caller asks, so that a scheduler can play a whole shift at once and always get the same answer.
- **Should the line outlive a restart, or ask who is calling?** SPEC.md asks for neither. A restart begins with an empty line, and anyone who can connect may run it.
- **Should a connection start on the shared line?** It does, and a change there can't be undone. So a scheduler that reconnects after losing its trial, or sends on after a mistyped `TRIAL`, changes the shared line. The alternative is to refuse changes until a caller has said `LIVE` or `TRIAL`.
- **Should a new panel take an empty hook that's already at the loading station?** It doesn't, even if the chain is stopped. It waits for the next hook, which makes it one hook later (15 s at speed 4), and `gap_hooks` doesn't count that. The alternative is for `LOAD` to hang it at once.

## Rules that must always hold
1. A new color never reaches the booth before enough empty hooks have passed for cleaning.
2. A panel is judged on the heat it actually received, including during stops.
3. Panels come off in exactly the order they were hung, each one once, in the color it was loaded for.
4. A color change costs only its cleaning gap: any other hook that arrives while a panel waits is given one.
5. A stopped chain moves nothing.
6. A panel is called good only if nothing spoiled it, and a spoiled one comes with every reason.

## Other rules
- A spoiled panel stays on its hook, and is still sprayed and baked. It's only judged when it comes off.
- A panel that's been loaded can't be canceled or moved up the queue.
- The booth starts clean, so the first color needs no gap. Cleaning is counted in hooks, so a stop doesn't clean it.
- A chain that's stopped or changes speed between two hooks keeps the distance that it has covered.
- The oven's steps fall on the multiples of 6 seconds on the line's clock, whenever its target was set.
- `bake` is rounded down to a whole percent.
- Each request takes effect whole, and other callers wait for it. The longest run takes about 30 ms.
- An empty request line is an unknown command, so it closes the connection.
- A caller may send many requests at once, but one that sends megabytes without reading any replies is stalled, and then cut off after a minute.
- The server takes one caller for each 8 MB of its memory limit, as far as its file descriptors allow, and tells the next `server_full`.
