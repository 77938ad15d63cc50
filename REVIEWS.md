# Reviews

## 2027-01-09, of commit 543d643

I found one small bug, and no lost data, panic or wrong count. Every example uses the dishwasher and booklet 1, and was seen in the built page in Chromium.

### What I tried

- **542 random evenings** (17,070 turns, with 406 runs of “Keep holding”), played by the page's buttons. After each move I compared the page with a separate model of the order of parts, heavy parts, screws, blame, secrets, warnings and the meters' lines. Each evening's link then gave the same manual and ending. Nothing differed, and I read through the kinds of caption and closing account that came up.
- **Links** that were cut short, empty, 30,000 moves long or oddly encoded, or that had a move after bedtime. All were refused. Evenings of 48 turns opened.
- **Saving:** opening a second tab, Back from a kept manual, and storage that fills up during an evening. The page plays on, and says that it couldn't save.
- **Input:** double clicks in nine window sizes, double taps up to 300 ms apart, a held Enter, Caps Lock, and keys behind each dialog. None made a move that wasn't chosen.
- **Printing** a manual of 20 pictures, which made three sheets with no picture split.

### Bugs

**1. At a snag, a part that's free can't always be taken off.** (Minor.)

- **Input:** Make tea, Fit way A, Point at A, Hold it steady, Fit way B, Hold it steady, Fit way B, Tape something, Tape the shelf, Fit way B, Hold out your mug. The base has snagged, Robin is out, the shelf has secret tape, and nothing holds in either the top or the shelf.
- **Right answer:** you can take off the shelf, which is light, and so be rid of the secret unseen. README.md says “you can always try to take off one that's free”, and the rules allow it: the save `dishwasher-1-glbasaAzEhy` plays that very move.
- **What it did:** the only moves are Wait, Take off the top and Work around it, by button or by key. “Take something off” has gone. Taking off the top gives “You can't lift the top alone”, and wastes the turn.

If one part at a time is what the owner wants at a snag, then it's the rule that should change.

### For the owner to decide

1. **A link with no check can show an evening that wasn't played, with no warning.** README.md names this gap. `?evening=dishwasher-1-gaapawahrai` ended as NÄSTAN before there were checks. It now opens as VED, in which Robin finds the tape. With its check, the same evening is refused. Should a link with no check say that it may have changed?
2. **Robin can take the blame for a part after seeing that it had been taken off.** Play Make tea, Wait, Hold it steady, Fit way A, Hold it steady, Wait, Hold it steady, Fit way B, Take something off, Remove the shelf, Wait. Robin is back, and is about to fit the missing shelf. Now play Hold out your mug, Fit way A, Tape something, Tape the shelf. The page says “Robin would blame Robin”, and showing the tape is “you rubbed it in”. That follows README.md, since Robin never watched the shelf come off. But SPEC.md has blame go by what Robin saw, and Robin saw it gone.
3. **A part counts as “good work” even as Robin finds that it was wrong.** Play the input of bug 1 with Own up in place of its last move, and then Hold it steady twice. As Robin's backward shelf comes off, the lines are “warmth −1: their good work, undone” and then “warmth +2, pride −1: you covered for them, and never said”.
4. **At 320 px wide, the page scrolls sideways.** Resume `dishwasher-1-aaoaxa`: the page is 340 px wide, and the room, Robin's card and the booklet lose their right edge. It fits at 340 px.

## 2027-01-09, a second look, of commit 943ebc2

I looked where the review above didn't. I found one more small bug, in how the manual is laid out, and no lost data, panic or wrong count. Bugs and questions are numbered on from those above. Every example uses the dishwasher and booklet 1, and was seen in the built page in Chromium, where DejaVu Sans was the font.

### What I tried

- **239 random evenings by the keys alone** (6,652 turns), with random booklets and all three arguments, on phones from 360 × 600 to 390 × 664. Every key that I pressed for a move on offer played. The room always left at least 214 px for the controls.
- **The diagrams.** In 2,435 views of a whole page, the drawing and its description for a screen reader agreed. The way that matched them was always the one that the rules took as right.
- **Those evenings' manuals,** opened by their links and laid out for A4. That found bug 2.
- **Storage** that's blocked or cleared during an evening, a save that's cut short or has an unknown ending, and a list of manuals that's cut short. The page played on, and said so when it couldn't save or had refused a save.
- **A dialog left open** while another tab plays on or goes to bed, and one opened just before the finale.
- **Input:** 15 odd booklet numbers, and keys with Ctrl, Alt or ⌘. I double-clicked the buttons that open a part's dialog, close a dialog, open the box or put an evening away, in seven window sizes. No move was made by accident.
- **Dark mode and high contrast.**

### Bugs

**2. A picture with two labels spoils the printed manual, and can spill out of its frame on screen.** (Minor.)

- **Input:** Make tea, Fit way A, Point at A, Hold it steady, Fit way B, Hold it steady, Fit way B, Wait, Fit way B, Hold out your mug, Work around it, Fit way A, and go to bed. Or open `?evening=073db12e-dishwasher-1-glbasaAaEhnFi`. Picture 12 is labeled both “Wrong way” and “Unseen, then found”. Print it on A4.
- **Right answer:** pictures of one size, as other evenings get, each with its labels and time inside its frame. The manual is the game's result, and README.md says that it's “to print”.
- **What it did:** on both sheets, the three columns' pictures are about 23, 43 and 88 mm wide. So pictures 1, 4, 7, 10 and 13 are thumbnails, and most sit in tall, empty frames. On screen at 1280 px, picture 12's time is wholly outside its frame and runs off the window, and the page scrolls sideways. It's outside the frame at 1920 px too.
- **How often:** 2 of the 239 evenings had one column over twice as wide as another. A milder form is common: in 113, one was at least 30% wider. One wrong part that's fitted while Robin is out is enough, as in `?evening=dishwasher-1-aaoaxaaFi`.

### For the owner to decide

5. **When Robin comes back to a snag, the caption says only that Robin isn't there.** Play the first nine moves of bug 2. The caption ends “Robin isn't there to see”, and right under it is “warmth −2: they see it, and blame you”. The manual labels that picture “Unseen”, and draws Robin still on the phone. Coming back to a secret gets “Then Robin comes back, and finds…”. Should a snag get the same?
6. **In a dark high-contrast theme, most bubbles are blank.** With forced colors on, resume `dishwasher-1-aaoaxaaaEaaa`. The signs for holding, waiting, taking off and owning up are white on white, in the room and in the manual. The forecast and the captions still say it in words, so the game can be played.

## 2027-01-09, what became of these

Bugs 1 and 2 are fixed, and so are questions 2, 4 and 5. The owner settled the rest with no change: a link with no check opens as it did, the lines about “good work” stay, and README.md gives the blank bubbles as a known limit.
