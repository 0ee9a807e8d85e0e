# Reviews

## 2027-01-08, at c7bbc3c

I played the built page in Chromium, with keys, a mouse, and simulated touch and pen. I found one bug, in the layout, and none in draws, scores, par or saves.

### Bug: on a small sideways screen, scrolling hides the big button and the Constable's sign

**Input.** At 480×320 or 568×320, start a new watched game, and swipe up beside the wheel to the foot of the page, to see the crowd.

**Right answer.** README.md says that the Constable's sign "is in view whenever the wheel is", and that his words are in view. A wheel that's in view should also have its button, and show all its tickets.

**What it did.** The wheel stays at the top of the screen, and the crowd's speech bubble lies over its lowest tickets, all of "Limit 4" and nearly all of the big button.
- A tap on the middle of the button does nothing. In the ordinary game at 568×320, with `[[0,2]]` and the wheel turning, a tap on "Stop!" drew nothing, and the wheel turned on.
- Tap the wheel twice to draw the Finches, and "5 in a row? I'll have to stop you there." is behind the bubble too.
- At 360×320, with `[[0,2]]`, the wheel turning and the page scrolled 200 pixels, the wheel and its button lie over the scoreboard. "Stop!" hides the year, and a tap at the year's place drew the Luckhursts. Scrolling on, the wheel covers the board's figures.

Something is covered at 383×375, 568×480, 600×400 and 639×375 too. The sign is clear at 640×360 and 667×375. Scrolling back up uncovers everything.

### For the owner to decide

I saw each of these. They follow the rules as written, but could cost a player something.

- "Begin 1954" wiped five first prizes with one click. Restarting from a year asks before it wipes even one, so should this ask too?
- One bad stop at Easter, in a save of a whole year, gives a new Easter without a word, and the next draw saves over the rest. A save that's cut short goes back to 1953, whatever its year.
- At 390×664, a double tap on the year dialog's "Cancel" or "Restart at Easter" also taps the wheel behind it, which starts turning. Nothing is drawn.
- Without a keyboard, the year's dialog can't be opened at the newsletter. So to replay the year that's just ended, a phone first has to begin the next or retry Christmas.
- In the year 10000, the dialog refuses the year that it offers.

### What else I tried

- About 2,100 random steps and 350 draws on 32 wheels, in both games, with reloads, switches and restarts. Wheels, scores, par, "Still possible" and the speed shown all matched a separate model, and no step changed the other game's save.
- Years at the limits, with other scripts' digits, odd spaces and 5,000 characters. Held keys, Caps Lock, keys behind each dialog, and dialogs opened during the last count.
- Double clicks and taps on the toolbar and the dialogs, and clicks outside the year's. None wiped a rosette.
- A hold, a swipe, a second finger, a pen, and a restart while a finger is down.
- Two tabs, a frozen tab, going Back to the page, ten damaged or edited saves, and storage that's full or blocked, which the page reports.
- 72 sizes of screen, dark mode, and Christmas with Tips on, which loads in under two seconds on a processor slowed four times.

I didn't try another browser or a real phone, or listen to the sound.

## 2027-01-08, a second review, at d3956e5

I played the built page in Chromium, looking where the review above didn't. I found one bug, in the controls, and none in draws, scores or par. The code hasn't changed since that review, so its bug is still open.

### Bug: after a click on Restart is abandoned, Space wipes the fair instead of drawing

**Input.** At 1280×800, load `[[0,2,0,0],[0,3,3,0,0,0],[5,9,8,0,2,0,0],[0,0,5,13,11,8,0,0],[0,0,0,3,8,9,8,12]]`. That's Christmas 1953 after eight draws, with all 18 Luckhursts joined and par still possible. Spin the wheel. Press the mouse on Restart, think better of it, slide off the button and let go. Then press Space, with the Luckhursts under the pointer.

**Right answer.** It draws them, for 324. README.md says that Space spins and draws, and the click on Restart was never made. Nothing shows that Space now means something else: the wheel is turning, the big button says "Stop!", and Restart has no focus ring, as it would after Tab.

**What it did.** It restarted the fair without a question. All 36 tickets came back, the score went from 45 to 0, and the save lost the eight draws, so a reload didn't bring them back.
- With `[[0,2]]`, a middle click or a right click on Restart, and then Space, wiped the fair too.
- After sliding off Slow, Sound or Constable, Space worked that switch and drew nothing.

### For the owner to decide

I saw each of these. The first two are ways to press "Begin 1954" by accident, and so bear on whether it should ask.

- On a phone, at the foot of the last newsletter, the "Copied" message lies over "Begin 1954", and goes by itself after five seconds. A tap meant for its ×, just as it went, wiped five first prizes. That was so at 320×568, 360×640, 390×664, 412×780 and 667×375.
- Sliding the mouse off "Begin 1954", and then pressing Space, which would otherwise scroll the newsletter, also wiped them.
- On a phone held upright, the board is under the big button. A swipe up to see it, if it starts on that button, draws a run from the turning wheel.
- When storage is full, the notice covers the middle of the big button at 320×320 and 667×375, while the wheel turns on. It stays until it's dismissed.
- With the browser's text at 24 pixels, at 390×664, the screen's edge cuts off part of Help and of the Constable's sign. At 20 pixels they fit.

### What else I tried

- Following the tips through 1953 to 2252, in both games, in a scratch test. None of the 3,000 fairs panicked, and every ordinary one gave the Luckhursts a clean sweep.
- Switching between two finished years, and reading each one's newsletter, annual report and real clipboard text. A clipboard that's refused is reported.
- Keys with Ctrl, Alt, Meta and Shift, other keyboard layouts, keys with nothing focused, and keys with no time between them as dialogs open and close. On a Russian layout, R and Y do nothing.
- A double tap on the message's ×, a double click on the help's button above "Try this wheel again", and dragging a selection out of the year's box. None lost anything.
- A long press, a pen that slips off the wheel, turning the phone under a finger, and hiding the tab during the count and the Constable's words.
- 720 sizes of screen, unscrolled, with and without touch, on a full board and a watched year's report. Forced colours. Three minutes of spinning, in which memory stayed level.

I didn't try another browser, a real phone or a screen reader, or listen to the sound.
