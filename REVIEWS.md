# Reviews

## 2027-01-08, at 6afeea0

I found one small bug, and no panic or wrong move.

### What I tried

The built page, in Chromium, with no real phone or screen reader:

- 360 random lifts and undos in six sent parties, beside a model of my own that tried every fit. The letters taken, the credit, the stranded letters and the slips all agreed, and each party was then reloaded and won.
- Some 35 remarks with marks, flags, right-to-left text and characters that don't show, in the form or in the bubble at 320x568, 844x390 and 1280x800.
- Links opened twice, in a second tab, with a query, with a character added, and followed by Back. Double clicks and double taps, and typing after the focus had gone.
- A save that was cut short or out of range, full storage, a first-release link, and a rollback to 8a31ee2 and back.
- Words that fit a sent ribbon in up to 150,000 ways, and a game of 400 moves. The slowest key took 0.15 s.

And in tests that I didn't commit: every emoji outside ASCII on both sides of a word, and the layout of 29,820 random sent parties on the three tightest canvases.

### Bugs

**1. A skin-tone emoji straight after a word gives the word away.** This is rare, and the form does leave the word out of "Will be hidden".

- Input: send `Happy birthday🏽` in The Hall. The last character is U+1F3FD, by itself.
- Right answer: Happy and birthday are hidden, and the emoji is given. README.md and the ticket say that an emoji is a mark, and that the marks at a word's end are ignored.
- What it did: only Happy was hidden. The bubble showed "birthday" from the start, and a screen reader was told "(5 letters) birthday🏽". The five tones, U+1F3FB to U+1F3FF, all do this, and no other emoji that I tried does. A tone that's part of another emoji, as in 👍🏽, is fine.

### For the owner to decide

1. **Should a character that doesn't show give a word away?** Put U+FE0F, which pasted emoji can leave behind, between the y and the cake of `Happy birthday🎂`. It looks just like the ticket's first case, but only Happy is hidden, and the form makes a link without saying why. A test in note.tests asks for this. Other characters that don't show, such as U+200B, are refused with a message.
2. **Should `Love you<3` and `Love you:D` hide "you"?** They show it, since 3 and D aren't marks. `I'm...pregnant!` can't be sent at all. All three follow the ticket's rule.
3. **Should the page say when it can't read a save?** With a save cut short, or one room's stars set to 4, it opened a fresh Hall with no notice. Every room's stars and every sent party were gone. The next move kept the old text under `progress.unread`, which the page doesn't offer back. I saw this only with saves that I'd damaged by hand.
4. **Should a link stay in the address bar until it's been saved?** With storage full, the page says that it couldn't save, but still takes the link out. A reload then shows The Hall, and the link has to be found again.
5. **Is a rollback allowed to misread a game?** In The Kitchen I lifted christmas and cake, put christmas back, and lifted you. The build before the greetings showed cake back on the ribbon, though README.md warns only that christmas is skipped. That build also called a good new link damaged. The link's game was whole when the new build came back.

Two smaller things, which I don't count as bugs. A click outside the form closes it and drops its text. At 320x568, the emoji of `Happy birthday 🎉🎂🎈`, with the space, touch the blanks above them.

## 2027-01-08, at 80211ed

A second look at the same code, where the review above didn't go. I found two bugs, and both are rare. That review's bug and questions are still open.

### What I tried

The released page, in Chromium, with no real phone or screen reader:

- 360 random turns in eight sent parties, two rooms and two after-parties, with letters picked by touch or by the ribbon's keys. They included 152 uses of "Lift these letters", 25 hints and 92 words put back. The letters that were taken and returned were right, reloads changed nothing, and each party was then won with the right slips and stars.
- 28 screen sizes from 320x568 to 1920x1080, on both sides of each change of layout, with and without touch, in play and after a win. All that should be in sight was. Also taps on a scrolled page, forced colors, and windows with almost no width.
- Words from an input method, letters pressed over each dialog, double clicks that close the list of rooms, and "Send one back" during the finale.
- Fifteen odd or forged links, such as an unknown edition, a lone surrogate and 300,000 brackets. None panicked, and no forged one opened.
- Links opened at the same moment, storage that's blocked or is cleared during play, a frozen tab, and a tab that Back brought out of the browser's cache.
- A save with 1,000 sent parties and 1,000 rooms, whose list opened in 0.7 s.
- The sound, by measuring its signal. It thins as words are lifted, doesn't clip, and stops after a win or when it's turned off.

### Bugs

**1. When two links are opened at the same moment, one party can be lost without a word.** It takes tabs that are opened together, as by "Open all", and two clicks by hand are too far apart. No moves were lost, and opening the link again brings the party back.

- Input: make a link from Sam (`Happy birthday`) and one from Alex (`love you`), both on "a secret" in The Hall. In one browser, open each in a new background tab, with no pause between. I did that with two DevTools `Target.createTarget` calls.
- Right answer: both are under "Sent to you". README.md says that each party that you've opened is listed there, and its proved rules say "it's listed from then on".
- What it did: only one was listed or saved. Both tabs showed that one, both had taken their link out of the address bar, and neither gave a notice. So the player isn't told that there was another party. This happened in 16 of 22 tries with no pause, 7 of 10 with 10 ms, 3 of 10 with 25 ms, and none of 56 with 50 ms or more. Three links at once lost at least one in all 12 tries.

**2. If the page ever has almost no width, it shows an error, and the picture never comes back.** Nobody can drag a window that narrow, but a frame or an app's web view may start with no size. I saw it in a frame and in a resized tab, and tried no real app.

- Input: load the page in an iframe, on the same site, that's 0 by 0, and then make that 900x700. Or set a tab's viewport to 10x600 for a moment, and then back to 1280x800.
- Right answer: the room and the ribbon are drawn once there's space for them. README.md says that they're in sight on any screen of at least 320x568.
- What it did: it said "Something went wrong", and the canvas stayed blank, with no guests, bubbles or ribbon, even after a change of room. Typed words were still lifted, and a reload cured it. Widths of 1 to 20 pixels did this, and 35 didn't.

Two smaller things, which I don't count as bugs. A word that's pasted with a no-break space after it is refused, as in "“hat ” isn’t in the word list". And a game slows with each hard word in its history, even one that was put back: in the tests' "sees sees…" party, lifting "hostesses" took 0.1 s at first, 0.6 s after it had been lifted and undone 20 times, and 2 s after 100.
