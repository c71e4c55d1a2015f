# Catch It in the Tuba

A puzzle in twelve innings, and an editor for making more. A home run is dropping toward a marching band, and the tuba player refuses to break formation. Move one musician and everyone who takes their position from her follows. You have a few commands to bring the tuba under the ball.

It's a web page of HTML and SVG, written in Stet. Stet's pages are experimental, and this one has only been tried in Chromium.

    stet run --watch    # serves it at http://127.0.0.1:8080
    stet test           # runs the tests, which need Node 22.15 or later, and Chromium
    stet test --scripts # runs those in test/ too, on the built site
    stet prove          # proves the rules
    stet release        # writes the site to site/dist

## How to play
Each arrow points from a musician to her guide. Drag a musician in a straight line, or pick her and then a dot. Chalk marks show what a command will do before you give it. End a command with the tuba on the gold ring to make the catch.

In any window, a press picks the musician that it lands on, and a drag gives the command that the hand traced. A dot or a diamond on a bandmate's square sits in the corner by her feet, so her face and her number still pick her. Picking someone, aiming, a hint and the end of a game don't scroll the page while any of the field is in view.

On a keyboard, a number picks a musician, the arrows aim and Enter marches. U undoes, R restarts and H gives a hint. Your best scores, your own puzzles and the choice of sound are kept in the browser, but a half-played inning isn't.

## The rules
From the brief:
- Every musician except the leader has exactly one guide, and following guides never leads in a circle.
- No two musicians share a square.
- A musician keeps her offset from her guide. If a fence or a mascot blocks her, she stops and adopts the nearest eligible guide, with ties going to the lower uniform number.

Where the brief is silent, this page decides:
- A command marches anyone but the tuba some squares in one direction, a step at a time. It ends early if she's blocked. A march into an obstacle is only offered if it changes her guide.
- The wall round the field blocks as a fence does, and so does a bandmate who isn't stepping. A guide who is sent toward her own follower, when that follower has no room, is the one who's blocked.
- A musician only tries to step when her guide does. So the followers of a blocked musician wait, and keep their guides.
- A guide is eligible if she's in sight, and isn't one of the chooser's followers, direct or not. Only mascots block sight. Distance and sight are both measured in a straight line between the middles of squares, and a line that only touches a mascot's corner is clear.
- The old guide is eligible too, and is kept at a new offset if she's still the nearest, or if nobody is eligible.
- Those who are blocked in the same step choose after it, in uniform order.
- Par is the fewest commands that make the catch, and the ball stays up for one more. A catch at par earns a star, with or without hints.
- Captions always call him "the tuba", and the field's edge "the wall".

## Making your own
"Make a puzzle" opens an editor on the field, with a copy of the current puzzle's starting position. Each change to the field can be undone. An edit that would break a rule is refused, changes nothing, and says why.

Pick a tool and then a square, or drag anything to move it. With the Guide tool, pick a musician and then her guide, or drag from one to the other. On a keyboard, a letter picks a tool, the arrows move the cursor, a number takes it to a musician, and Enter uses the tool. Delete removes, and U undoes.

"Follow nearest", or the key A, redraws the guides in one press.

From the tickets:
- A band has two to nine musicians, numbered from 1 without gaps. No. 1 is the leader, and is never the tuba. Neither she nor the tuba can be removed.
- A new musician takes the next number and follows No. 1. When one is removed, her direct followers take her guide, and higher numbers move down by one.
- A guide that's set in the editor needn't be near or in sight.
- Follow nearest has everyone but the leader take the nearest guide in sight, as she would in a game, with ties to the lower number. The tuba chooses, and may be chosen, like anyone else. One who sees nobody keeps her guide.
- It changes only guides, and the caption says how many. It's one change, which one Undo takes back, and if no guide changes there's nothing to undo.
- No two musicians or obstacles share a square. The ring may lie under any musician but the tuba, and never under a fence or a mascot.
- A title has up to 40 characters.
- Par is worked out after each change, up to four commands. Only a puzzle with a par can be played or shared, and it plays as an inning does.
- A search, for par or for a hint, never freezes the page. The page says that it's thinking only while one is under way or waiting its turn. Its result is dropped if the position has changed.
- "My puzzles" keeps them, finished or not. A new puzzle joins it only once its field or title is changed, or it's played or shared.
- Saving one puzzle never loses another, whatever other tabs are saving. A layout whose link opens in two tabs at the same moment may be listed twice.
- A best score belongs to the exact layout, which is everything but the title, and never affects the twelve innings.
- A link holds the whole puzzle. Opening it works out its par afresh, starts it, and adds it to My puzzles unless that layout is there already. One that can't be read, breaks a rule or has no par gets a message and the usual innings, and changes nothing that's saved.
- The editor's address isn't a link. In a browser that doesn't keep its puzzle, it gets the usual innings and a message that points to Share, and saves nothing.

Where the tickets are silent, this page decides:
- In Follow nearest, as in a game, they choose once each, in uniform order, and pass over their own followers, so guides never circle. A follower who chooses later may leave, so a second press can change more guides. Holding the key down is one press.
- An edit that's refused or changes nothing doesn't add a new puzzle to My puzzles, and undoing every change doesn't take one out. It's shared as soon as Share shows its link.
- Every change is saved at once. If the browser won't take it, the page says so, and tries again with the next save. The list is in order of title and then of age, and a blank title shows as "Untitled". A title's characters are Unicode code points, so some emoji count as several.
- The address names the puzzle that's being edited or played, so a reload comes back to it. If it isn't in My puzzles, a reload of the editor goes back to the innings. Undo outlasts a game of that puzzle, but not a reload, another puzzle in the editor, or a change to it in another tab, which the editor takes up.
- If the editor's search can't start, it says so, and tries again when the field changes.
- Par is never saved. My puzzles works it out again after a reload.
- A best score outlasts its puzzle, and comes back with the same layout.
- A link to a layout that's there already plays under the link's title, and renames nothing. Edit opens the one that was there.
- If the player gives a command or leaves the inning while a link is being checked, its puzzle is added but not started.
- Picking a musician, or letting go, also calls off the search for a hint.
- A saved puzzle that can't be read or breaks a rule is listed as damaged, and can only be deleted. Its editor's address says that it can't be read.

## Limits
- Opening another puzzle in the editor ends the last one's Undo.
- A tab that still has a deleted puzzle open can put it back.
- If a link's search can't start, the link has to be opened again.
- How long the slowest search takes depends on the machine. The slowest that's been found has taken five or six seconds, and has also taken ten.
- Two tabs that act within a few milliseconds of each other could lose a score, or bring back a puzzle that was deleted from the old list.

## What's proved
These hold for every band and field. A march is also proved to finish without a crash, given enough stack and memory. The other rules say what's true if the code finishes.

Two gaps are shared. Wherever someone chooses a guide, which squares a mascot hides is only tested. And the proofs are about the game and the puzzle that the page holds: that the controls act on them, and that the page draws and describes them rightly, is only tested.

Always:
- Everyone but the leader has exactly one guide. Following guides ends at the leader, and never circles (chain.stet).
- No two musicians share a square, and nobody stands on a fence or a mascot (band.stet).

In each step of a command:
- Only the commanded musician and her followers move, and by one square. She moves unless she's blocked, and as many of them step as can (band.stet).
- The blocked are just those who tried to step and didn't, and each has something in front of her (band.stet).
- Each of them then takes the nearest eligible guide, with ties to the lower number, or keeps hers if there's none. They choose in uniform order (adoption.stet, march.stet).
- Nobody else's guide changes, and anyone who is neither blocked nor commanded keeps her offset (march.stet).

Over a whole command:
- Every step keeps those rules, for the musician and the direction that were given. The command ends early only if she's blocked, and then at once (march.stet).
- She goes where she's sent, or as far as she can. Anyone else who is never blocked keeps her guide and her offset. Those who weren't following her are never moved or given another guide (promises.stet).
- These rules allow just one outcome, for squares and for guides (one_outcome.stet).
- The tuba is never given a command, no command is taken once the ball is down, and a catch means that the tuba is on the ring (game.stet).

In a made puzzle, whether it's edited, saved or from a link:
- The rules under "Always" hold, and no two obstacles share a square. There are two to nine musicians, the leader isn't the tuba, and the ring is under neither the tuba nor an obstacle (layout.stet).
- Par is the fewest commands that make the catch, and there's no par just when four aren't enough (verdict.stet, solver.stet, par.stet). This counts every possible command. That the page offers all the useful ones is only tested.
- A par that's worked out for one layout is never taken for another's (verdict.stet).
- Only a puzzle with a par can be played or shared, and it's played from its own layout with par plus one commands (challenge.stet).
- The text that stands for it, in a link or in storage, reads back as the same title and layout (packing.stet). That the address and storage keep that text is only tested.

In the editor:
- A new musician takes the next number and follows No. 1. The leader and the tuba are never removed. When anyone else is, her direct followers take her guide, and higher numbers move down by one (change.stet).
- An edit that's refused changes nothing (draft.stet). Which edits are refused is only tested.
- Follow nearest is never refused, and changes only guides. Everyone but the leader chooses once, in uniform order, as if she were blocked (change.stet).
- Follow nearest counts the guides that it changed. If there are any, one Undo gives back the puzzle exactly as it was. If there are none, it adds nothing to undo (draft.stet).

While you play:
- The game is the puzzle's start, changed only by the commands that are counted as used (play.stet). That each inning starts as it's drawn in innings.stet is only tested.
- Marching gives the command that's previewed, and leaves everyone with the square and the guide that the preview has. With no preview, it does nothing (play.stet).
- Picking a musician clears the preview and ends any drag. A command or an Undo ends a drag too (play.stet).
- Undo gives back the game exactly as it was before the latest command, all the way to the start (play.stet).
- Only a catch changes a best score. It keeps the lower of the commands used and the old best, for that inning's title or that made puzzle's layout alone. So a made puzzle never changes an inning's score (scorecard.stet).

In the browser's storage, if the page runs as Stet's experimental model says (app.stet):
- A score is only recorded for a puzzle in which a command has just been given.
- The page writes there only to record a score, to keep or delete a made puzzle, or to switch the sound.
- Deleting a puzzle waits for a yes. That it deletes just that puzzle, and that saving one loses no other, is only tested.

## What's only tested
- What a mascot hides. grid.tests compares every pair of squares with a walk along their line.
- Which commands are offered, and so can be previewed. rulebook.tests compares them, and each step of random commands, with a slow, plain version of the rules, for one to nine musicians anywhere on the field. It compares the steps in each inning too.
- That each inning can be won at par, and by a search that tries every command, not in less. Every catch at par in inning 3 gives the tuba another guide.
- Hints. After every first command in every inning, they lead to a catch unless that search finds none.
- That the mouse, touch and keyboard controls call the proved functions, through session.stet and workshop.stet.
- That the field stays still, and that a drag gives what was traced. stage.tests tries windows of each layout, scrolled by chance. controls.tests checks, in each inning, that no dot or diamond covers a face or a number.
- The editor's other edits, and Undo after any edit but Follow nearest. change.tests compares random changes with a plain model of the rules.
- That a search says that it's thinking, that a late hint is dropped, and that the par on show is looked up for the layout on show.
- My puzzles, in one tab and in two, when a new puzzle joins it, and what opening a link does and doesn't save.
- That tabs which save at the same moment lose nothing, and that puzzles from earlier versions still open. shelf.tests merges the writes of tabs that can't see each other's, and test/links_at_once.mjs races real ones.
- That every catch does get scored, that scores.stet saves and reads back just what scoring gives, the medals, and that no two innings share a title.
- All that the page draws and says, including a preview's chalk marks and its list of who is blocked.
- That thinking always ends when a connection drops or comes back. Page tests have no real workers, so test/dropped_connection.mjs tries the built site.

No test listens to the sound.

## The code
It's all in site/src.

| Part | Files |
|-|-|
| The rules | grid, field, chain, band, adoption, march, game |
| What follows from them, as proofs | promises, one_outcome, par |
| The puzzles | innings, puzzle, sketch, challenge, solver, hint, scorecard |
| Made puzzles | layout, change, tool, design, draft, verdict, packing |
| Working out what to show | forecast, commentary, aiming, pose, point, roster |
| The page's state | play, session, parade, scores, keys, focus, music |
| The state of made puzzles | workshop, editor_keys, umpire, shelf, usher, address |
| The picture | stage, scenery, obstacles, formation, figure, arrow, ball, plan, controls, fanfare, worksite |
| The rest of the page | app, masthead, scoreboard, dugout, caption, lineup, help, lobby, workbench, library, share |

To add an inning, sketch it in innings.stet with its answer. The tests check the answer and the par. A hint searches as many commands ahead as the par, so time it before you add a par above 4.

The page uses Stet's look, icons, dialog, shortcuts, tooltips, tree_view, data_table, toasts for a save that fails and, in the editor, undo. It leaves out undo in a game, since a claim can't read the steps that it keeps; tree_view's movable, since it also reorders siblings and gives no reason for a move that it won't make; tabs, since the tools have no panels; toasts for its other messages, since they belong with the field and have to stay until they're read; and sortable, since a drag here is a move on a grid and not a change of order.

Each made puzzle has its own key in local storage, and the one list that earlier versions kept is still read. `storage.records` was left out, since it loads and saves a moment late, and an address has to find its puzzle as the page opens.
