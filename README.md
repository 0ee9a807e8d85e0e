# The Suspiciously Lucky Family

A game about rigging a village raffle. Stop the wheel on the other families' tickets, so that the Luckhursts' gold ones join up and win in one outrageous streak. There are five fairs in a year, and the parish newsletter reports on each with mounting suspicion.

It's a page of HTML and SVG, written in Stet. Stet's pages are experimental, and this one has only been tried in Chromium.

    stet run --watch    # serves the page
    stet test           # runs the tests, some of which need Chromium
    stet test --scripts # also runs test/devices.py, which needs Python
    stet prove          # proves the claims

## How to play

Press Space, the wheel or the big button to spin, and again to draw. P pauses, R restarts the fair, Y or the year on the scoreboard or the newsletter restarts from any year, and ? opens the help. **Slow** halves the speed, and **Tips** marks a best run to draw next. Neither affects your score. **Constable** swaps to a second game on the same wheels, in which the Luckhursts can be caught.

Your game is saved in the browser. Everybody begins in 1953, and gets the same wheels in the same year, so results can be compared.

## The rules

- A draw removes exactly the matching run under the pointer, including across the wheel's seam, and leaves the other tickets in order. The wheel stops dead, with no coasting.
- The mouse and the keyboard act at once.
- A finger follows the same rules on the wheel and on the big button. One that lands while the wheel is turning stops it dead, and draws that run when it lifts. If it scrolls instead, or a second finger joins it anywhere, nothing is drawn and the game is paused. A tap starts a still wheel, and a swipe or pinch leaves it still. Moving over 16 pixels is a swipe, even with nothing to scroll, and a pen counts as a finger.
- So a touch draws at most once, and only the run that was under the pointer as the finger landed. Lifting does nothing if it landed during the count, or if another press, a pause or a restart came in between.
- A press on a button that doesn't work it, such as one that slides off or a right or middle click, leaves Space and Enter doing what they did before. That goes for a dialog's buttons too. A button that you reach with Tab takes both keys.
- For the first second after a fair's last count ends, a click or tap on the newsletter's buttons, its year included, does nothing. The keyboard works them at once.
- A restart never wipes a rosette unless you've answered "Start again" for that very result. Once a fair's wheel is empty and it has earned one, even during the last count, R, Restart and "Try this wheel again" first ask "Give back the rosette?". "Keep it" has the focus, and Escape keeps it too. Keys do nothing to the game behind the question, and it closes if another tab changes the game. Any other fair restarts at once. Restarting from a year wipes every fair so far, so it asks if any of them has a rosette.
- A run scores its length squared.
- The wheel quickens with each draw, and each fair starts at the same speed. That's 9 turns a minute, and each draw adds 2.
- Par is the most that the wheel's actual tickets can score, so it can be matched but not beaten. Rosettes go to 100%, 90% and 65% of par.
- Suspicion adds up the square of the Luckhursts' longest streak at each fair, as a percentage of the most that there could be in a year, rounded down. The parish's mood hardens at 5%, 15%, 30% and 55%, and at 85% the Bishop is told.
- A streak makes the news if it takes at least two thirds of the Luckhursts' tickets. Colonel Pike remarks on their last draw only if that draw did so. Otherwise Granny says that it was hardly worth bringing the wheelbarrow.
- With Sound on, any key, click or tap that works the wheel resumes audio that the browser has suspended. The notes that were missed aren't played late.
- On any screen from 320 pixels each way, the board's figures and labels stay inside its frame, the toolbar fits, and the families' names don't overlap.
- On those screens, however far the page is scrolled, the board and the crowd never overlap the tickets, the big button, or the Constable's sign and words. The wheel may scroll out of view, with its button and sign.
- A year's wheels never change. A saved game is only its year and where the pointer stopped, so changing a deal would change people's games.
- The limits for rosettes, news and moods are each written here, in the code and in a claim, so one has to be changed in all three. The Constable's limit repeats the one for news.
- A damaged save is played back as far as it makes sense, or else begins 1953, without a word. The next draw saves over it.
- Going on to a new year replaces the old one. So if any of its fairs has a rosette, "Begin 1954" first asks "Leave 1953 behind?", and says how many there are. Only "Go on" leaves it, and a double click or tap on "Begin 1954" never gives that answer. "Not yet" has the focus, and Escape means the same. Keys do nothing to the game behind the question, and it closes if another tab changes the game.
- A year with no rosette goes on at once, and so does each earlier fair. But if another tab turns out to have changed the game, the button only shows that one.
- When a gap closes, the pointer is left on the line between two tickets. A press in that very frame draws whichever of them the hub names.

## Restarting from a year

- The year on the scoreboard is a button, and so is the year in every newsletter's dateline. Each pauses the game and asks "Restart from which year?", and so does Y. The box holds this game's year, selected.
- A year is four of the digits 0 to 9, from 1953 to 9999, and spaces round it are ignored. For anything else the dialog stays open with what you typed, and says "The parish records run from 1953 to 9999." Playing on from 9999 reaches 10000, which can't be chosen.
- The restart puts the game that you're playing, ordinary or watched, at Easter of that year, and saves it. The wheel is full, still and in view, at its starting speed, and score and suspicion are 0. You may choose the year that you're in.
- If any fair of the year that you're leaving has a rosette, "Give back the rosette?" comes next, and says how many there are. Only "Start again" restarts, and "Keep it" cancels.
- A year that you choose has the same wheels, limits and pars as when it's reached by playing, and leads on to the next.
- A year that's refused or cancelled changes no game and no save. Cancel, Escape or a click outside leaves the game where it was, paused.
- Keys do nothing to the game behind the dialog, though a count or the Constable's words run to their end. It closes if another tab changes the game, and fits any screen from 320 pixels each way.

## With the Constable watching

The watched game plays by the rules above, except for these.

- **The switch** is off at first, and is remembered and shared between tabs. Each game has its own year, fairs and save, and nothing that's done in one changes the other. Switching pauses, draws nothing and loses nothing, even during a count.
- **The limit** is the longest Luckhurst run that wouldn't make the news: 4, 5, 7, 9 and 11 tickets at the five fairs. If a wheel is dealt with a longer one, the longest sets its limit. Other families have none. His sign is in view whenever the wheel is, and covers no ticket.
- **He stops a raffle** exactly when a draw leaves a Luckhurst run over the limit, across the seam or not. That draw removes its run and scores as ever, and nothing more is drawn, even by playing back a save. Until then there's always a way to finish without being stopped, and nothing warns you of the other ways.
- After the count, the still wheel stays for two seconds with that run marked, while he says how long it is, in words that cover the big button. Presses do nothing, though a restart works. Then the newsletter comes, with its usual first second. Reloading or switching back goes straight to it.
- **A stopped fair** has no rosette, and counts 0 in the newsletter and the year's total. It adds to suspicion as if the Luckhursts had won with every ticket at once, but its streak in the annual report is what they really won. You can go on from it, or restart it without a question, which takes that suspicion away.
- **Par** is the most that the wheel can score without being stopped. Rosettes, "Still possible", costs, Tips and "One way to make par" all go by it. The draw that gets you caught costs all that was still possible, which falls to 0.
- **The words** are this game's own, and Granny remarks on every Luckhurst draw. They treat getting past him as a triumph, whatever the score, and never say to save the Luckhursts for last. The verdict goes by how many fairs he stopped, and says so. The annual report and the copied results mark those fairs, and say that he was watching.

## What's proved

These hold for every wheel and every game, watched or not. The proofs share some limits:

- **They cover what's worked out, and not what's shown or stored.** That the page shows the right wheel, figures and words, and that the right game goes into each save and comes back out, are only tested.
- **They cover the page's restarts and new years, and not every way to lose a game.** That nothing else wipes your game, or writes over its save, is only tested.
- **They don't rule out a panic,** which is a run-time error.
- **Those on a press, a finger, a restart and a new year are experimental,** since they rest on Stet's model of a page.

**A draw**
- It leaves just the tickets that aren't in the pointer's run, in their order. It takes at least one ticket, and none from another family.
- It adds the square of the number of tickets that it took to the score, records where the pointer stopped, and leaves the earlier fairs alone.

**A press**
- On a turning wheel, it makes one draw, of the ticket that the wheel's angle puts under the pointer. The draw doesn't move the wheel, and the page then tries to save.
- On a still wheel, it only starts the wheel. During the count, or once the wheel is empty or the raffle stopped, it draws nothing.
- Nothing else on the page draws from your wheel, except playing back a saved game.

**A finger on the wheel or the big button**
- A finger or a pen never presses at once, as the mouse does. The only other presses are a key, a screen reader's click and the end of a hold. That a hold ends by lifting, and not sooner, is only tested.
- While it holds the wheel, no frame turns it, and lifting is one press at that angle. Once there has been a press, or the hold has been cancelled, lifting does nothing. Cancelling a hold pauses the game.

What counts as a press, a hold, a swipe or a pinch is only tested, and so is that a pause or a restart ends a hold.

**A restart, and a new year**
- A fair that has a rosette is restarted only after a yes to a question about that very game. The same goes for restarting from a year, and for going on to a new one, if any fair so far has a rosette. The questions' words and buttons are only tested, and so are that a yes does go ahead, and that another tab's save is noticed first.
- What's typed is taken as a year exactly when it's four digits from 1953 to 9999, apart from spaces round it. The year that you restart from is the one that has just been accepted. That the text comes from the box, and that refusing or cancelling changes nothing else, are only tested.
- Restarting from a year gives Easter of that year, with a full wheel and a score of 0. That the wheel is still is only tested.

**Par**
- No order of draws that isn't stopped beats par, and some such order makes it.
- "Still possible" is the score plus the best that the remaining tickets allow, or 0 once the raffle is stopped, and the costs of the slips add up to its distance from par.
- The stop that's chosen for a tip loses nothing, and the game that's worked out for "one way to make par" does make par, without being stopped.

**The Constable**
- His limit is the longest run that's short of two thirds of the Luckhursts' tickets, or the longest of theirs that's dealt if that's longer. He's at every fair of a watched year, and at none of an ordinary one.
- A raffle is stopped exactly when a draw leaves a Luckhurst run over the limit, across the seam or not. No raffle ever has a draw after that one, even from a save.
- Until then there's always a draw that he wouldn't stop, and the stop that's chosen for a tip is one. So the wheel can always be emptied.
- A stopped fair has no rosette and a final score of 0, and adds to suspicion as if the Luckhursts had won with every ticket at once. Adding up the year's total is only tested.
- A draw, a restart or moving on never turns one game into the other. That switching brings up the right game, and changes neither save, is only tested.

**The year**
- Each fair is played on the wheel that's dealt for it in that year, and you can't go on to the next until that wheel is empty or the raffle is stopped. Restarting a fair puts back just its own tickets. What's dealt is only tested.
- In either game, a fair has the same wheel, limit and par whether its year was chosen or reached by playing.
- Rosettes, suspicion, the parish's mood and whether a streak makes the news follow the rules above, right up to their limits.
- Colonel Pike never remarks on a Luckhurst draw that took under two thirds of their tickets. That he does speak of a longer one, in the ordinary game, is only tested.
- Playing back a game's year and stops gives that very game, with the same wheels, draws and scores. That's within one version of the page.

**Speed**
- The rule for speed gives more after each draw, and exactly half with Slow. That the wheel follows that rule is only tested.

## What's only tested

- That a press draws the ticket that's painted under the pointer. Page tests read the drawing, and press just either side of a run's edge, either side of the seam, and in the frame in which a gap closes, on wheels of up to 36 tickets. One checks the drawing against Chromium's own layout.
- The wheel's real speed, after each of the largest wheel's draws, with and without Slow.
- That following the star makes par, on each of 1953's wheels, in both games.
- Dealing. The wheels of the first thousand years are pinned, and so is the meaning of one saved game.
- That the scoreboard, the crowd and the newsletter show the right figures, and the choice of words. Every remark, headline, letter and verdict is read back.
- The switch: during a count, between tabs, and when nothing can be saved.
- The Constable's sign, his words, the marked run and their two seconds.
- That an abandoned press leaves the focus alone, on each button of the fair, the newsletter and the dialogs. The middle button and a pen are tried on Restart, by test/devices.py.
- Each rule for a finger, on both the wheel and the big button. That script also slides and lifts a pen on each, and has a finger join one.
- The newsletter's first second, and the questions' focus, keys and closing.
- That a double click or tap doesn't answer "Go on". It's Stet's page that drops the second press, if it comes in about the same place within half a second.
- The year's buttons, and its dialog's keys, focus, selection and refusal, its closing when another tab changes the game, and that it fits four screens from 320 pixels each way, with and without touch. That a phone offers its number keys is only tested as far as the box asks for them.
- That a press resumes suspended sound, with a stand-in for the browser's audio.
- Saving, reloading, damaged saves, two tabs at once, a tab that has been asleep, held keys, several fingers at once, and where the toolbar leaves the focus.
- That the wheel and its button are in view and stay put, that the board's contents are inside its frame, that the toolbar and the families' names fit, and that the Constable and his words are in view and cover no ticket, on screens from 320 pixels each way.
- That the board and the crowd stay clear of the wheel, its button and the Constable as the page scrolls, on twenty sizes of screen.

The browser's own audio is only checked to play without errors, and nobody has listened to it. No test has a long press's menu, or a real pen or phone.

## What's checked as it runs

A saved game's stops are checked as they're played back, and it's cut short at the first that makes no sense.

## The code

It's all in site/src, where a file's tests and styles have the same name as it does. Those that cross several files are in switch.tests, new_year.tests and scrolling.tests.

| Files | What they have |
|-|-|
| wheel, limit, par, raffle, spin | The rules of one raffle |
| family, fair, season, year, progress | The year's fairs, the years that can be chosen, and what's saved |
| sectors, award | The wheel's geometry, and the animation of a draw |
| focus | When a button may take Space and Enter |
| gossip, report | What the village says and prints |
| game, options, sound, speaker | The state, and the sounds |
| The others, from app | The views |

Of Stet's own parts it uses the look, icons, dialog, shortcuts, toasts and extra/data_table.
