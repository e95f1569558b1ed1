# Reviews

## 2027-01-08, at 6afeea0

I found one small bug, and no panic or wrong move.

### What I tried

The built page, in Chromium, with no real phone or screen reader:

- 360 random lifts and undos in six sent parties, beside a model of my own that tried every fit. The letters taken, the credit, the stranded letters and the slips all agreed, and each party was then reloaded and won.
- Some 35 remarks with marks, flags, right-to-left text and characters that don't show, in the form or in the bubble at 320x568, 844x390 and 1280x800.
- Links opened twice, in a second tab, with a query, with a character added, and followed by Back. Double clicks and double taps, and typing after the focus had gone.
- A save that was cut short or out of range, full storage, a first-release link, and a rollback to 8a31ee2 and back.
- Words that fit a sent ribbon in up to 150,000 ways, and a game of 400 moves. The slowest key took 0.15 s.

And in tests that I didn't commit: every emoji outside ASCII on both sides of a word, and the layout of 29,820 random sent parties on the three tightest canvases.

### Bugs

**1. A skin-tone emoji straight after a word gives the word away.** This is rare, and the form does leave the word out of "Will be hidden".

- Input: send `Happy birthday🏽` in The Hall. The last character is U+1F3FD, by itself.
- Right answer: Happy and birthday are hidden, and the emoji is given. README.md and the ticket say that an emoji is a mark, and that the marks at a word's end are ignored.
- What it did: only Happy was hidden. The bubble showed "birthday" from the start, and a screen reader was told "(5 letters) birthday🏽". The five tones, U+1F3FB to U+1F3FF, all do this, and no other emoji that I tried does. A tone that's part of another emoji, as in 👍🏽, is fine.

### For the owner to decide

1. **Should a character that doesn't show give a word away?** Put U+FE0F, which pasted emoji can leave behind, between the y and the cake of `Happy birthday🎂`. It looks just like the ticket's first case, but only Happy is hidden, and the form makes a link without saying why. A test in note.tests asks for this. Other characters that don't show, such as U+200B, are refused with a message.
2. **Should `Love you<3` and `Love you:D` hide "you"?** They show it, since 3 and D aren't marks. `I'm...pregnant!` can't be sent at all. All three follow the ticket's rule.
3. **Should the page say when it can't read a save?** With a save cut short, or one room's stars set to 4, it opened a fresh Hall with no notice. Every room's stars and every sent party were gone. The next move kept the old text under `progress.unread`, which the page doesn't offer back. I saw this only with saves that I'd damaged by hand.
4. **Should a link stay in the address bar until it's been saved?** With storage full, the page says that it couldn't save, but still takes the link out. A reload then shows The Hall, and the link has to be found again.
5. **Is a rollback allowed to misread a game?** In The Kitchen I lifted christmas and cake, put christmas back, and lifted you. The build before the greetings showed cake back on the ribbon, though README.md warns only that christmas is skipped. That build also called a good new link damaged. The link's game was whole when the new build came back.

Two smaller things, which I don't count as bugs. A click outside the form closes it and drops its text. At 320x568, the emoji of `Happy birthday 🎉🎂🎈`, with the space, touch the blanks above them.
