# Reviews

## 2027-01-09, at cec2538
One small bug. I found no wrong march, guide or par, and no lost work.

I ran the built site in Chromium, with real workers. Squares are (column, row), from 1 at the top left.
- **Against a model written for this review:** Follow nearest and its count on 75 random layouts, their pars (to four commands for up to five musicians, and to three for more), and 200 commands by mouse and touch. All agreed. Hints won 56 of those puzzles and innings 3 to 12 at par.
- **Saved work:** reloads, Back and Forward, two tabs that edit, delete and score, a tab that comes back from the browser's cache, full storage, and 300 puzzles.
- **Links and titles:** damaged, forged and huge links, a link that arrives during an edit or a dialog, and titles at the limit, in emoji and from an input method.
- **Timing and screens:** double clicks, a held Enter, 40 edits during a slow search, a worker that can't load, and windows from 320 wide.

Not tried: other browsers, real phones, a screen reader and the sound.

### Bugs
1. **After a dropped connection, the editor says "Thinking…" and never gives a par.**
   - Input: have a saved puzzle, such as inning 1 with its ring at (8, 6). Reload at the innings, and make the request for the worker's script fail. Press "Make a puzzle", which rightly says that the search couldn't start. Restore the connection, open My puzzles, and close it.
   - Right answer: "Par 1", or still the message that the search couldn't start. README.md has the page say that it's thinking during a search, and this one takes a moment.
   - What it did: it still said "Thinking…" after 90 seconds, with Play disabled. Adding a fence brought the par back.

### For the owner to decide
- **One press of Follow nearest can leave a nearer guide unused,** as README.md allows. Make a puzzle from inning 2 and press it: three guides change, and No. 2 keeps No. 1, though No. 4 is nearer, in sight and no longer her follower. A second press gives her No. 4. In my model, a second press changed about a third of random bands of nine, but none in which everyone began by following No. 1.
- **"Try again" after a link's search can't start.** The page has by then taken the link out of the address, and hasn't saved its puzzle. So a reload shows the innings with no message, and the player has to find the link again.
- **A deleted puzzle can come back from another tab.** It does if that tab is playing it and is reloaded, or has edited it and U is pressed with nothing to undo. Likewise, reloading a game whose puzzle another tab has changed adds the old layout as a second row, with the same title.
- **Searches can take longer than README.md's two seconds.** This took about five: Nos. 1 to 9 at (6, 2), (7, 4), (5, 3), (4, 2), (3, 1), (2, 4), (1, 7), (1, 5) and (4, 1), each following the one before, with No. 9 as the tuba, fences at (8, 1) and (9, 2), and the ring at (9, 1). The page went on answering.
- **Small things.** A bad link that's pasted over the innings stays in the address, so its message comes back at the next reload. On a touch screen of 844 by 390, My puzzles cuts off the left edge of each Play button.

## 2027-01-09, at 8cfc15a
Two bugs. The first makes the game hard to play on an upright phone or in a tall window.

I ran the released site in Chromium, with emulated touch, and looked where the review above didn't.
- **A page that scrolls:** taps, clicks, drags and two-finger gestures, in windows that are too short for the whole page.
- **Several tabs:** links that open at the same moment, and a frozen tab that wakes after another's edit.
- **Against a model written for this review:** 160 hints after a random first command, and 160 captions of who is blocked and whom she adopts, on 70 random puzzles. All agreed.
- **Keys and the outline:** keys under a dialog and in the title, Caps Lock, the number pad, and editing through "Who follows whom". About 7,800 random presses, drags and links, with marches under way, raised no error.
- **The rest:** blocked and unreadable storage, plain HTTP, links with a query, the order of odd titles, Share and Delete at the end of a long list, and the notes that are played with the sound on and off.

Not tried: other browsers, real phones, a screen reader, and listening to the sound.

### Bugs
1. **In an upright window, pressing a musician scrolls the page, and the press then gives the wrong command or picks someone else.**
   - Input: on a touch screen of 390 by 844, open the page with nothing saved. The whole field is in view. Drag No. 3 three squares to the right, in a level line.
   - Right answer: "No. 3, right 3", which is inning 1's catch. README.md says to drag a musician in a straight line, or to pick her and then a dot. The same drag makes the catch at 1280 by 800 and at 844 by 390.
   - What it did: as the finger came down, the page jumped 245 pixels, to her row in "Who follows whom". It then gave "No. 3, down 2", and used up a command. So it did at 375 by 667, 412 by 915 and 820 by 1180, and with a mouse at 960 by 1000 and 700 by 700. In all of these, a tap or a click that slips by one pixel gives that command too.
   - A tap that doesn't move goes wrong as well. At 390 by 844, with the page at its top each time, 17 of 52 taps on musicians in seven innings picked someone else or nobody. In inning 2, after No. 2 up 1, a tap on No. 6 picks No. 1. In inning 9, after No. 1 up 2, a tap on No. 5 takes that command back.
   - A number key makes the page jump too.
2. **Links that open at the same moment aren't all added to My puzzles, and nothing says so.**
   - Input: have links to five layouts, such as inning 1 with its ring at (3, 6), (4, 6), (5, 6), (6, 6) and (7, 6). Open them in five tabs at once, as "Open all" does for a folder of bookmarks. When each has started its puzzle, close them, and open My puzzles.
   - Right answer: five rows. README.md says that opening a link adds its puzzle unless that layout is there already.
   - What it did: every tab started its puzzle with no message, but in 8 of 10 tries there were only three or four rows. With two links, one was missing in 2 of 10 tries. With 100 ms between the tabs, none was lost in 10 tries.

### For the owner to decide
- **A click on a bandmate's number can give a command.** In inning 2, at 1280 by 800, click No. 2, and then the top of the number on No. 3's jacket. That gives "No. 2, right 4" and doesn't pick No. 3, since the diamond's target covers her number. Hovering does preview it.
- **A look at a new puzzle ends the last one's Undo.** Clear a puzzle's obstacles, press "Make a puzzle" and Done, and edit the first again. Undo is disabled, and the obstacles are gone for good. README.md names only a reload and another tab as ending it.
- **The editor's address looks like a link, but isn't one.** In another browser it gets "That link can't be read. It may have been cut short."
- **Small things.** With twelve slow puzzles ahead of it in My puzzles, a par of 1 took 16 seconds to show. If the whole saved list is unreadable, My puzzles says that there's nothing there yet. The letter keys follow the keyboard's layout, so H gives no hint on a Russian one.
