# The Suspiciously Lucky Family

This is a game about rigging a village raffle. You stop the wheel on the other families' tickets, so that the Luckhursts' gold ones join up and win in one outrageous streak. There are five fairs in a year, and the parish newsletter reports on each with mounting suspicion.

It's a page of HTML and SVG, written in Stet, and has only been tried in Chromium. To start it, run this from the project's top, and open http://127.0.0.1:8080 in a browser.

    stet run --watch

## Play one fair

A new game begins at Easter 1953, with the wheel below. Each letter is a family's ticket, and the two ends meet at the wheel's seam, so the Finches are one run of two.

    F L L P P P L L B B L L L F

Press Space to spin the wheel. Then press it again as each of these families comes under the pointer. The hub names the family that's there, and the wheel carries on by itself after each draw.

| Draw the | They score | And leave |
|-|-|-|
| Finches | 2 × 2 = 4 | `LLPPPLLBBLLL` |
| Pikes | 3 × 3 = 9 | `LLLLBBLLL` |
| Bramleys | 2 × 2 = 4 | `LLLLLLL` |
| Luckhursts | 7 × 7 = 49 | nothing |

That makes 4 + 9 + 4 + 49, which is the par of 66. The newsletter gives you a first prize, and leads on to the May Fair.

You can press the wheel or the big button in place of Space. P pauses, R restarts the fair, Y restarts from any year, and ? opens the help. **Slow** halves the speed and **Tips** stars a best run to draw next, and neither affects your score. **Constable** swaps to a second game, in which the Luckhursts can be caught.

## The rules

### The raffle

- A draw removes exactly the matching run under the pointer, including across the seam, and leaves the other tickets in order. The wheel stops dead while the prizes are counted.
- A run scores its length squared.
- Par is the most that the wheel's actual tickets can score. Rosettes go to 100%, 90% and 65% of par.
- Each fair starts at 9 turns a minute, and each draw adds 2.
- When a gap closes, the pointer is left between two tickets. A press in that very frame draws the one that the hub names.

### The year and the parish

- Everybody begins in 1953 and gets the same wheels in the same year, whether they played up to it or chose it. A year's wheels never change.
- Suspicion adds up the square of the Luckhursts' longest streak at each fair, as a percentage of the most that a year could give, rounded down. The parish's mood hardens at 5%, 15%, 30% and 55%, and at 85% the Bishop is told.
- A streak makes the news if it takes at least two thirds of the Luckhursts' tickets. Colonel Pike remarks on their last draw only if that draw did so. Otherwise Granny says that it was hardly worth bringing the wheelbarrow.
- Going on from the last fair begins the next year, which replaces the old one.

### With the Constable watching

The watched game has the same wheels, and its own year, fairs and save. Nothing that's done in one game changes the other.

- The switch is off at first, and is remembered and shared between tabs. Switching pauses, draws nothing and loses nothing, even during a count.
- His limit is the longest Luckhurst run that wouldn't make the news, which is 4, 5, 7, 9 and 11 tickets at the five fairs. If a longer run is dealt, the longest sets the limit. Other families have none.
- He stops a raffle exactly when a draw leaves a Luckhurst run over the limit, across the seam or not. That draw is made and scored, and is the last. Until then there's always a safe way to finish, and nothing warns you of the others.
- After the count, the still wheel stays for two seconds with that run marked, while he says how long it is in words that cover the big button. Presses do nothing, though a restart works. Then the newsletter comes, and a reload or a switch back goes straight to it.
- A stopped fair has no rosette and counts 0. It adds to suspicion as if the Luckhursts had won with every ticket at once, though the annual report gives the streak that they really won. You can go on from it, or restart it, which takes that suspicion away.
- Par is the most that can be scored without being stopped. Rosettes, "Still possible", costs, Tips and "One way to make par" all go by it. The draw that gets you caught costs all that was still possible.
- This game has its own words, which treat getting past him as a triumph whatever the score, and never say to save the Luckhursts for last. Granny remarks on every Luckhurst draw. The verdict goes by how many fairs he stopped, and says so. The annual report and the copied results mark those fairs, and say that he was watching.

### Restarting from a year

- The year is a button, on the scoreboard and in every newsletter's dateline. Like Y, it pauses the game and asks "Restart from which year?", with this game's year selected in the box.
- A year is four of the digits 0 to 9, from 1953 to 9999, and spaces round it are ignored. For anything else, the dialog keeps what you typed and says "The parish records run from 1953 to 9999." Playing on reaches 10000, which can't be chosen.
- The game that you're playing goes to Easter of that year, even if it's the year that you're in, and is saved. The wheel is full, still and in view, and score and suspicion are 0.
- A year that's refused or cancelled changes nothing. Cancel, Escape or a click outside leaves the game paused.

### The questions

A move that would wipe a rosette asks first, and any other goes ahead at once. A fair has its rosette as soon as its wheel is empty, even during the last count.

| The move | It asks if | The question | No | Yes |
|-|-|-|-|-|
| R, Restart or "Try this wheel again" | This fair has a rosette | "Give back the rosette?" | "Keep it" | "Start again" |
| Restarting from a year | Any fair so far has one | "Give back the rosette?" | "Keep it" | "Start again" |
| "Begin 1954" | Any fair of the year has one | "Leave 1953 behind?" | "Not yet" | "Go on" |

- The last two also say how many rosettes there are.
- The no has the focus, and Escape means the same. A yes is good only for the very game that was asked about.
- A double click or tap on "Begin 1954" doesn't answer "Go on", though a second tap well away from the first may.
- Keys do nothing to the game behind a question, the year's dialog or Help, though a count or the Constable's words run to their end.
- A question or the year's dialog closes if another tab changes the game. Help stays open.

### Saving

- The game is saved in the browser at each move, and every tab shares it.
- If another tab turns out to have changed the game, going on or choosing a year only shows that tab's game. Restarting a fair restarts whichever fair that tab has reached, unless it has a rosette.
- A damaged save is played back through the rules as far as it makes sense, or else begins 1953, without a word. The next draw saves over it.

### Keys, the mouse and fingers

- The mouse and the keyboard act at once.
- A finger or a pen that lands on the turning wheel or the big button stops the wheel dead, and draws that run when it lifts. A tap starts a still wheel.
- If the finger scrolls, moves over 16 pixels, or is joined by another anywhere, nothing is drawn and the wheel is left still. Lifting also does nothing if it landed during the count, or if another press, a pause or a restart came in between.
- A button that you reach with Tab takes Space and Enter. A press that doesn't work a button, such as one that slides off or a right or middle click, leaves the focus where it was, even in a dialog.
- A click on the bare page clears the focus. Enter then does nothing, and Space still works the wheel.
- For the newsletter's first second after a fair ends, a click or tap on any of its buttons does nothing. The keyboard works them at once.
- With Sound on, any press of the wheel resumes audio that the browser has suspended. The notes that were missed aren't played late.

There's one known fault. If you Tab to the × of a message such as "Copied" while the wheel is showing, Space works the wheel and not the ×.

### Screens

These hold on any screen from 320 pixels each way.

- The toolbar and the year's dialog fit, the board's figures and labels stay inside its frame, and the families' names don't overlap.
- However far the page is scrolled, the board and the crowd never overlap the tickets, the big button, or the Constable's sign and words.
- The wheel may scroll out of view with its button. The sign is in view whenever the wheel is, and covers no ticket.

## What's proved

`stet prove` proves the claims, for every wheel and both games. The proofs have these limits:

- They cover what's worked out, and not what's shown or stored.
- They cover the page's restarts and new years, and not every way to lose a game.
- They don't rule out a panic, which is a run-time error.
- Those on pressing and on the questions rest on Stet's model of a page, which is experimental.

**A draw** leaves just the tickets that aren't in the pointer's run, in their order. It takes at least one ticket, and none from another family. It adds the square of their number to the score, records where the pointer stopped, and leaves the earlier fairs alone.

**A press** on a turning wheel makes one draw, of the ticket that the wheel's angle puts under the pointer. The draw doesn't move the wheel, and the page then tries to save. A press on a still wheel only starts it, and one during the count or after the raffle is over draws nothing. Nothing else draws from your wheel, except playing back a save.

**A finger or a pen** never presses at once. Besides the mouse, the only presses are a key, a screen reader's click and the end of a hold. No frame turns a held wheel, and ending the hold is one press at that angle, unless there has been another press or the hold was cancelled. Cancelling it pauses the game.

**A rosette** is wiped by a restart or a new year only after a yes to a question about that very game and move. What's typed is taken as a year exactly when it's four digits from 1953 to 9999, apart from spaces round it. A restart from a year gives Easter of the one that was just accepted, with a full wheel and a score of 0.

**Par** is made by some order of draws that isn't stopped, and beaten by none. "Still possible" is the score plus the best that the remaining tickets allow, or 0 once the raffle is stopped, and the slips' costs add up to its distance from par. A tip's stop loses nothing, and "One way to make par" does make par without being stopped.

**The Constable** is at every fair of a watched year and at none of an ordinary one, and no draw, restart or moving on turns one game into the other. His limit, when he stops a raffle, and a stopped fair's rosette, score and suspicion follow the rules above. Nothing is drawn after he stops it, even from a save. Until then there's always a draw that he wouldn't stop, and a tip is one.

**Each fair** is played on the wheel that's dealt for it, with the same limit and par however its year was reached. You can't go on until it's over, and restarting it puts back just its own tickets.

**Rosettes, suspicion, moods and the news** follow the rules above, right up to their limits. Colonel Pike never remarks on a Luckhurst draw that took under two thirds of their tickets.

**A saved game's** year and stops play back as that very game, within one version of the page.

**The rule for speed** gives more after each draw, and exactly half with Slow.

## What's only tested

`stet test` runs the tests, some of which need Chromium. With `--scripts` it also runs test/devices.py, which needs Python, and tries a middle button, a pen and a refused clipboard. Every rule that isn't proved above is only tested, including these:

- A press draws the ticket that's painted under the pointer, and the wheel really turns at the rule's speed.
- The wheels of the first thousand years are dealt as they always were, and following the star makes par on each of 1953's.
- The page shows the right figures and words, the year's total among them, and Colonel Pike does speak of a long streak.
- Each game goes into its own save and comes back out, through reloads, switches and other tabs, and nothing else wipes it.
- The questions have the right words, focus and keys. A yes does go ahead, a no or a refused year changes nothing, the year comes from the box, and another tab's save is noticed first.
- The page tells a tap from a swipe or a pinch, and a hold ends by lifting, a pause or a restart.
- The rules for the focus, the two waits at a fair's end, the sound and the screens all hold.

It's Stet's page that drops the second half of a double click, if it comes in about the same place within half a second. The sound is tested with a stand-in, and nobody has listened to it. No test has a long press's menu, a phone's number keys, or a real pen or phone.

## The code

The code is in site/src, where a file's tests and styles have the same name as it does.

| Files | What they have |
|-|-|
| wheel, limit, par, raffle, news, spin | The rules of one raffle |
| family, fair, season, year, progress | The year's fairs, the years that can be chosen, and what's saved |
| gossip, report | What the village says and prints |
| sectors, award | The wheel's geometry, and how a draw is counted off |
| game, options | The game on the screen with its two saves, and the toolbar's choices |
| pressing, animation, ending | What a press does, what a frame does, and the waits that end a fair |
| questions, focus | What's asked before a game is wiped, and who gets the focus and Space |
| sound, speaker | The sounds |
| app | The page, and the claims that cover every handler. app.css describes the layouts. |
| controls, stage | The keys, the toolbar and Help, and the mouse and fingers on the wheel |
| The others | The other views |

The tests that cross several files are in switch.tests, new_year.tests and scrolling.tests, and four files hold the tests' helpers.

| Helpers | What they do |
|-|-|
| page_helpers.tests | They open the page on a saved game, read it and play it. |
| season_helpers.tests | They play a season by the rules alone. |
| layout_helpers.tests | They list the screen sizes, and compare boxes. |
| notation.tests | They write a wheel as its families' initials. |

Take care over two kinds of change. A save is only its year and where the pointer stopped, so changing a deal would change people's games. And the limits for rosettes, news and moods are each written here, in the code and in a claim, and the Constable's limit repeats the one for news, so each has to be changed everywhere.

Of Stet's own parts, the page uses the look, icons, dialog, shortcuts, toasts and extra/data_table.
