# Catch It in the Tuba

This is a puzzle game about moving things that depend on one another. A home run is dropping toward a marching band, and the tuba player refuses to break formation. Move one musician, and everyone who takes their position from her follows. You have a few commands to bring the tuba under the ball.

There are twelve puzzles, called innings, and an editor for making your own. The game is a web page of HTML and SVG, written in Stet. Stet's pages are experimental, and this one has only been tried in Chromium.

## Make a first catch
You need Stet, and Node 22.15 or later. Run this in the project's top folder, and open http://127.0.0.1:8080.

    stet run --watch

The page opens at inning 1. Each arrow points from a musician to her guide, the one she follows. The tuba is No. 5, his guide is No. 3, and the ball will land on the gold ring, three squares to his right.

1. Click No. 3. Dots appear on the squares that she can march to.
2. Point at the third dot to her right. Chalk marks show where everyone would go, and the caption says "No. 3 marches right 3. That's a catch!"
3. Click that dot. The tuba goes with her, and the caption says "Caught in 1 command! That's par, and a star."

## Make and share a puzzle
1. While inning 1 is still on show, press "Make a puzzle". The editor opens on a copy of the current puzzle's starting position.
2. Type "Bunt" as the title. Press Ring, and click the eighth square from the left in the ring's row. After a moment, the page says "Par 2".
3. Press Play. March No. 1 left 2, and then No. 3 right 7, to make the catch.
4. Press Share, and then "Copy link". The link holds the whole puzzle, and opens it for anyone who can reach the site.

An address at 127.0.0.1 only works on your own machine. For links that friends can open, run `stet release`, and put site/dist on a web host.

## The rules of the game
### The band
- No. 1 is the leader. Everyone else has exactly one guide, and following guides always ends at the leader, and never circles.
- No two musicians share a square, and nobody stands on a fence or a mascot.

### A command
- A command marches anyone but the tuba some squares in one direction, a step at a time. It ends early only if she's blocked, and then at once.
- Her followers, direct or not, keep their offsets from their guides unless they're blocked. As many of them step as can, and nobody else moves.
- Fences, mascots and the wall round the field all block, and so does a bandmate who isn't stepping. A guide who is sent toward her own follower, when that follower has no room, is the one who's blocked.
- A follower only tries to step when her guide does. So the followers of a blocked musician wait, and keep their guides.
- The ball is caught when a command ends with the tuba on the ring. No command is taken once the ball is down.

### A new guide
- A blocked musician stops, and adopts the nearest eligible guide. A tie goes to the lower uniform number. Nobody else's guide changes.
- A guide is eligible if she's in sight, and isn't one of the chooser's followers, direct or not.
- Only mascots block sight. Distance and sight are measured in a straight line between the middles of squares, and a line that only touches a mascot's corner is clear.
- The old guide is eligible too. She's kept, at a new offset, if she's still the nearest, or if nobody is eligible.
- Those who are blocked in the same step choose after it, in uniform order.

### Par, hints and scores
- Par is the fewest commands that make the catch, and the ball stays up for one more. A catch at par earns a star, with or without hints.
- Only a catch changes a best score, and a worse catch never replaces a better one.
- A made puzzle's best score belongs to its exact layout, which is everything but the title, and never affects the innings. It outlasts the puzzle, and comes back with the same layout.
- A search, for par or for a hint, never freezes the page, and its result is dropped if the position has changed. The page says that it's thinking only while a search is under way or waiting its turn.
- Picking a musician, or letting go of her, calls off the search for a hint.
- The browser keeps your best scores, your own puzzles and the choice of sound, but not a half-played inning.

### The controls
- Drag a musician in a straight line, or pick her and then a dot. A march into an obstacle shows as a diamond, and is only offered if it changes her guide.
- On a keyboard, a number picks a musician, the arrows aim and Enter marches. U undoes, R restarts and H gives a hint.
- In any window, a press picks the musician that it lands on, and a drag gives the command that the hand traced. A dot or a diamond on a bandmate's square sits in the corner by her feet, so her face and her number still pick her.
- While any of the field is in view, the page doesn't scroll for picking someone, aiming, a hint or the end of a game.
- Captions always say "the tuba" in place of his number, and call the field's edge "the wall".

## The rules of made puzzles
### A layout
- A band has two to nine musicians, numbered from 1 without gaps. The leader is never the tuba.
- No two obstacles share a square. The ring may lie under any musician but the tuba, and never under a fence or a mascot.

### The editor
- Pick a tool and then a square, or drag anything to move it. With the Guide tool, pick a musician and then her guide, or drag from one to the other. That guide needn't be near or in sight.
- On a keyboard, a letter picks a tool, the arrows move the cursor, a number takes it to a musician, and Enter uses the tool. Delete removes, and U undoes.
- An edit that would break a rule is refused, changes nothing, and says why.
- A new musician takes the next number and follows No. 1. When one is removed, her direct followers take her guide, and higher numbers move down by one. The leader and the tuba can't be removed.
- Each change to the field can be undone. Undo outlasts a game of that puzzle, but not a reload, or a change to it in another tab, which the editor takes up.
- A title has up to 40 characters, and a blank one shows as "Untitled". Characters are Unicode code points, so some emoji count as several.
- Par is worked out after each change, up to four commands. If that search can't start, the editor says so, and tries again when the field changes.
- Only a puzzle with a par can be played or shared, and it plays as an inning does.

### Follow nearest
- This button, or the key A, has everyone but the leader choose a guide once, in uniform order, as if she were blocked. The tuba chooses, and may be chosen, like anyone else.
- It changes only guides, and the caption says how many. One Undo takes them all back, and if no guide changes there's nothing to undo.
- A follower who chooses later may leave, so a second press can change more guides. Holding the key down is one press.

### My puzzles
- "My puzzles" keeps your puzzles, finished or not, in order of title and then of age.
- A new puzzle joins it only once its field or title is changed, it's played, or Share shows its link. An edit that's refused or changes nothing doesn't add it, and undoing every change doesn't take it out.
- Every change is saved at once. If the browser won't take it, the page says so, and tries again with the next save.
- Saving one puzzle never loses another, whatever other tabs are saving.
- Par is never saved, and is worked out again after a reload.
- Deleting a puzzle asks first. A saved puzzle that can't be read or breaks a rule is listed as damaged, and can only be deleted.

### Links and addresses
- Opening a link works out its par afresh, adds it to My puzzles unless that layout is there already, and starts it. If the player gives a command or leaves the inning while the link is being checked, its puzzle is added but not started.
- A link to a layout that's there already plays under the link's title, and renames nothing. Edit opens the one that was there. A layout whose link opens in two tabs at the same moment may be listed twice.
- A link that can't be read, breaks a rule or has no par gets a message and the usual innings, and changes nothing that's saved.
- The address names the puzzle that's being edited or played, so a reload comes back to it. If it isn't in My puzzles, a reload of the editor goes back to the innings.
- The editor's address isn't a link. In a browser that doesn't keep its puzzle, it gets the usual innings and a message that points to Share, and saves nothing. If its puzzle is damaged, the message says that it can't be read.

## Limits
- Opening another puzzle in the editor ends the last one's Undo.
- A tab that still has a deleted puzzle open can put it back.
- If a link's search can't start, the link has to be opened again.
- How long a search takes depends on the machine. The slowest that's been found has taken five or six seconds, and has also taken ten.
- Two tabs that act within a few milliseconds of each other could lose a score, or bring back a puzzle that was deleted from the old list, in which earlier versions kept them all.

## What's proved
The proofs hold for every band and field. A march is proved to finish without a crash, given enough stack and memory, and the other proofs say what's true if the code finishes. The names in brackets are the files that hold the claims.

They all share two gaps. Wherever someone chooses a guide, which squares a mascot hides is only tested. And the proofs are about the game and the puzzle that the page holds, and not about its controls, its picture or its words.

In a game:
- The rules under "The band", "A command" and "A new guide" always hold (chain, band, adoption, march and game).
- They allow a command just one outcome (one_outcome). The commanded musician goes where she's sent, or as far as she can, and those who weren't following her are never moved or given another guide (promises).
- The game is the puzzle's start, changed only by the commands that are counted as used. Undo gives it back exactly as it was before the latest command, all the way to the start (play).
- Marching gives the previewed command, and leaves everyone with the square and the guide that the preview has. With no preview, it does nothing (play).
- Picking a musician clears the preview and ends any drag. A command or an Undo ends a drag too (play).
- Scoring does nothing without a catch. With one, it keeps the lower score for that inning's title or that made puzzle's layout, and changes no other (scorecard).

In a made puzzle, whether it's edited, saved or from a link:
- The rules under "The band" and "A layout" always hold (layout).
- Its par is the fewest of all possible commands, and it has none just when four aren't enough. A par that's worked out for one layout is never taken for another's (verdict, solver and par).
- It can't be played or shared without a par, and it's played from its own layout, with one command to spare (challenge).
- The text that stands for it, in a link or in storage, reads back as the same title and layout (packing).
- Adding and removing a musician go by the editor's rule, and a refused edit changes nothing (change and draft).
- Follow nearest is never refused. The guides that it chooses, its count and its Undo go by its rules, and it changes nothing else (change and draft).

In the browser's storage, if the page runs as Stet's experimental model says (app):
- A score is only recorded for a puzzle in which a command has just been given, and a puzzle is only deleted after a yes.
- The page writes there only to record a score, to keep or delete a made puzzle, or to switch the sound.

## What's only tested
Everything else is only tested, apart from the sound, which no test listens to.
- What a mascot hides is compared, for every pair of squares, with a walk along their line (grid.tests).
- The commands that are offered, and each step of random commands, are compared with a slow, plain version of the rules (rulebook.tests). The page offers every command of the shortest catches that are tried (solver.tests).
- Each inning starts as it's drawn, has a title of its own, and can be won at par but not in less. Every catch at par in inning 3 gives the tuba another guide.
- After every first command in every inning, hints lead to a catch if anything does.
- The editor's other edits, and which are refused, are compared with a plain model of the rules (change.tests). Undo after them is tested too.
- Page tests check that the mouse, touch and keyboard call the proved functions, and read back what the page draws and says. That includes previews, medals, thinking, late hints, and that the par on show is for the layout on show.
- They check that the field stays still in windows of each shape, and that no dot or diamond covers a face or a number.
- They check that every catch is scored and saved, that links and storage keep a puzzle's text, that deleting takes just one puzzle, and the other rules of My puzzles, links and addresses.
- Puzzles from earlier versions still open, and tabs that save at the same moment lose no puzzle. shelf.tests models such tabs, and test/links_at_once.mjs races real ones.
- Thinking always ends when a connection drops or comes back. Page tests have no real workers, so test/dropped_connection.mjs tries the built site.

## The code
These commands check it. The tests need Chromium.

    stet test           # runs the tests
    stet test --scripts # runs those in test/ too, on the built site
    stet prove          # proves the claims

It's all in site/src, where a name such as `grid` is grid.stet, with any grid.tests and grid.css beside it. The code's `mark` is the player's ring. The code counts squares and musicians from 0, and the tests count squares from 1, as (column, row).

| Part | Files |
|-|-|
| The rules | grid, field, chain, band, adoption, march, game |
| What follows from them, as proofs | promises, one_outcome, par |
| The puzzles | innings, puzzle, sketch, challenge, solver, hint, scorecard |
| Made puzzles | layout, change, tool, design, draft, verdict, packing |
| Working out what to show | forecast, commentary, notice, aiming, pose, point, roster |
| The state of a game | play, session, parade, scores, music |
| The state of made puzzles | workshop, umpire, shelf, usher, address |
| The keyboard | keys, editor_keys, common_keys, focus |
| A game's screen | stage, ball, plan, controls, fanfare, caption, dugout, lineup |
| The editor's screen | worksite, workbench |
| What both screens draw | picture, scenery, mark, obstacles, formation, figure, arrow, strip, outline, standing |
| The rest of the page | app, masthead, help, scoreboard, lobby, library, share, save_warning |
| What the tests share | helpers.tests, screen.tests |

To add an inning, sketch it in innings.stet with its answer. The tests check the answer and the par. A hint searches as many commands ahead as the par, so time it before you add a par above 4.

Each made puzzle has its own key in local storage, and the old list is still read. The page leaves out `storage.records`, since that loads and saves a moment late, and an address has to find its puzzle as the page opens.

The page uses Stet's look, icons, dialog, shortcuts, tooltips, tree_view and data_table, with toasts for a save that fails, and undo in the editor. It leaves out these parts:
- A game doesn't use undo, since a claim can't read the steps that it keeps.
- The outline isn't movable, since tree_view would also reorder siblings, and gives no reason for a move that it won't make.
- The tools aren't tabs, since they have no panels.
- The other messages aren't toasts, since they belong with the field, and have to stay until they're read.
- A drag doesn't use sortable, since it's a move on a grid and not a change of order.
