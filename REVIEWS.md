# Reviews

## 2027-01-09, at cec2538
One small bug. I found no wrong march, guide or par, and no lost work.

I ran the built site in Chromium, with real workers. Squares are (column, row), from 1 at the top left.
- **Against a model written for this review:** Follow nearest and its count on 75 random layouts, their pars (to four commands for up to five musicians, and to three for more), and 200 commands by mouse and touch. All agreed. Hints won 56 of those puzzles and innings 3 to 12 at par.
- **Saved work:** reloads, Back and Forward, two tabs that edit, delete and score, a tab that comes back from the browser's cache, full storage, and 300 puzzles.
- **Links and titles:** damaged, forged and huge links, a link that arrives during an edit or a dialog, and titles at the limit, in emoji and from an input method.
- **Timing and screens:** double clicks, a held Enter, 40 edits during a slow search, a worker that can't load, and windows from 320 wide.

Not tried: other browsers, real phones, a screen reader and the sound.

### Bugs
1. **After a dropped connection, the editor says "Thinking…" and never gives a par.**
   - Input: have a saved puzzle, such as inning 1 with its ring at (8, 6). Reload at the innings, and make the request for the worker's script fail. Press "Make a puzzle", which rightly says that the search couldn't start. Restore the connection, open My puzzles, and close it.
   - Right answer: "Par 1", or still the message that the search couldn't start. README.md has the page say that it's thinking during a search, and this one takes a moment.
   - What it did: it still said "Thinking…" after 90 seconds, with Play disabled. Adding a fence brought the par back.

### For the owner to decide
- **One press of Follow nearest can leave a nearer guide unused,** as README.md allows. Make a puzzle from inning 2 and press it: three guides change, and No. 2 keeps No. 1, though No. 4 is nearer, in sight and no longer her follower. A second press gives her No. 4. In my model, a second press changed about a third of random bands of nine, but none in which everyone began by following No. 1.
- **"Try again" after a link's search can't start.** The page has by then taken the link out of the address, and hasn't saved its puzzle. So a reload shows the innings with no message, and the player has to find the link again.
- **A deleted puzzle can come back from another tab.** It does if that tab is playing it and is reloaded, or has edited it and U is pressed with nothing to undo. Likewise, reloading a game whose puzzle another tab has changed adds the old layout as a second row, with the same title.
- **Searches can take longer than README.md's two seconds.** This took about five: Nos. 1 to 9 at (6, 2), (7, 4), (5, 3), (4, 2), (3, 1), (2, 4), (1, 7), (1, 5) and (4, 1), each following the one before, with No. 9 as the tuba, fences at (8, 1) and (9, 2), and the ring at (9, 1). The page went on answering.
- **Small things.** A bad link that's pasted over the innings stays in the address, so its message comes back at the next reload. On a touch screen of 844 by 390, My puzzles cuts off the left edge of each Play button.
