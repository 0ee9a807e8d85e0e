# Reviews

## 2027-01-08, at c7bbc3c

I played the built page in Chromium, with keys, a mouse, and simulated touch and pen. I found one bug, in the layout, and none in draws, scores, par or saves.

### Bug: on a small sideways screen, scrolling hides the big button and the Constable's sign

**Input.** At 480×320 or 568×320, start a new watched game, and swipe up beside the wheel to the foot of the page, to see the crowd.

**Right answer.** README.md says that the Constable's sign "is in view whenever the wheel is", and that his words are in view. A wheel that's in view should also have its button, and show all its tickets.

**What it did.** The wheel stays at the top of the screen, and the crowd's speech bubble lies over its lowest tickets, all of "Limit 4" and nearly all of the big button.
- A tap on the middle of the button does nothing. In the ordinary game at 568×320, with `[[0,2]]` and the wheel turning, a tap on "Stop!" drew nothing, and the wheel turned on.
- Tap the wheel twice to draw the Finches, and "5 in a row? I'll have to stop you there." is behind the bubble too.
- At 360×320, with `[[0,2]]`, the wheel turning and the page scrolled 200 pixels, the wheel and its button lie over the scoreboard. "Stop!" hides the year, and a tap at the year's place drew the Luckhursts. Scrolling on, the wheel covers the board's figures.

Something is covered at 383×375, 568×480, 600×400 and 639×375 too. The sign is clear at 640×360 and 667×375. Scrolling back up uncovers everything.

### For the owner to decide

I saw each of these. They follow the rules as written, but could cost a player something.

- "Begin 1954" wiped five first prizes with one click. Restarting from a year asks before it wipes even one, so should this ask too?
- One bad stop at Easter, in a save of a whole year, gives a new Easter without a word, and the next draw saves over the rest. A save that's cut short goes back to 1953, whatever its year.
- At 390×664, a double tap on the year dialog's "Cancel" or "Restart at Easter" also taps the wheel behind it, which starts turning. Nothing is drawn.
- Without a keyboard, the year's dialog can't be opened at the newsletter. So to replay the year that's just ended, a phone first has to begin the next or retry Christmas.
- In the year 10000, the dialog refuses the year that it offers.

### What else I tried

- About 2,100 random steps and 350 draws on 32 wheels, in both games, with reloads, switches and restarts. Wheels, scores, par, "Still possible" and the speed shown all matched a separate model, and no step changed the other game's save.
- Years at the limits, with other scripts' digits, odd spaces and 5,000 characters. Held keys, Caps Lock, keys behind each dialog, and dialogs opened during the last count.
- Double clicks and taps on the toolbar and the dialogs, and clicks outside the year's. None wiped a rosette.
- A hold, a swipe, a second finger, a pen, and a restart while a finger is down.
- Two tabs, a frozen tab, going Back to the page, ten damaged or edited saves, and storage that's full or blocked, which the page reports.
- 72 sizes of screen, dark mode, and Christmas with Tips on, which loads in under two seconds on a processor slowed four times.

I didn't try another browser or a real phone, or listen to the sound.
