# Some Assembly Required

You and Robin aren't speaking, and there's a wardrobe to build before midnight. This is a small game in HTML and SVG, drawn as a flat-pack booklet. It's written in Stet, whose pages are experimental and have been tried mostly in Chromium.

    stet run --watch    # serves it at http://127.0.0.1:8080
    stet test           # some of the page tests need Chromium, and --scripts needs Python
    stet prove

## How to play

Choose what the argument was about, and open the box. Each turn, a bubble shows what Robin is about to do, and you choose one move.

- **Fit a part.** The diagram is printed at an angle, and either A or B matches it. Robin has a reading too, and two pages are torn.
- **Hold it steady, point at the diagram or make tea.** These move Robin's warmth and pride, and the page says how far and why each time. A meter that didn't move is left out, and if neither did it says “no change”. Robin gives way only when warmth is above pride, and won't help below 2 warmth.
- **Wait,** if Robin isn't at work on the wardrobe. You're drawn standing back, under an hourglass, and stay so until your next move.
- **Face a mistake** when a later part won't go on. Somebody can own it, and everything that holds it in comes off. Or somebody can tape it up and pocket two screws, perhaps while the other is out of the room.
- **Take something off,** at a snag or at any other time. The list shows which parts are free, and what holds in the rest. At a snag, the next part that has to come off also has a button and a key of its own.
- **Keep holding,** when Robin is about to take off a part that holds the wrong one in. That plays “Hold it steady” turn after turn, until the wrong part is off, Robin stops taking parts off or the evening ends.
- **Tape something on suspicion,** while Robin is out and no snag is in the way. You choose from the fitted, untaped parts that have two ways round, with no hint of which is wrong, and it takes 5 minutes. A wrong part is taped and won't snag, and a right one is left alone.
- **Keep a secret, or show it.** Any tape that you put on while Robin is out is a secret. The page lists each one, whom Robin would blame for its part, and what would give it away.

The evening ends when the wardrobe is finished, at midnight, or when you go to bed. You get one of nine wardrobes, the true story of each mistake, and a manual with a picture of every turn, to print or to send as a link. The evening and the endings that you've found are kept in the browser, and choosing an ending in the range on the cover opens its latest manual, as a link would. The same booklet number always gives the same booklet, and Help lists the keys.

## The rules that it keeps

- **Pocketed screws go to the dish** when their taped part comes off, wherever their keeper is.
- **A misreading that you talk Robin back into is Robin's,** since it was Robin's own reading.
- **Coming back to find a part missing counts as seeing it come off,** even if Robin leaves again at once. If it then goes on unseen, the booklet is blamed. A part that's off and on again before Robin is back keeps its blame. A gap brings no feeling, and doesn't tell Robin which way the part goes. So it changes an evening's check only when the new blame comes to count, or changes a feeling.
- **When Robin first sees a snag on coming back, that turn says so.** Its caption names the wrong part, and its picture is labeled “Unseen, then found” and has Robin in the doorway, as for a secret that's found on coming back. A snag that Robin had already seen gets none of this.
- **A move that's begun before midnight is completed,** so a wardrobe that's finished at 00:10 counts.
- **A finished evening's manual is kept until a later evening reaches the same ending,** whatever another tab does. It's kept as the evening ends, so “Another evening” asks nothing. An ending that was found before manuals were kept has nothing to open, unless its evening was still on show, to be put away. Opening a link adds nothing to your range.
- **A save, a kept manual or a link shows the evening that was played, or is refused.** It's a list of moves, which is played again by today's rules, and a check of what happened. A refused link or manual says that it was changed or made under other rules, and a refused save says so on the cover. That save stays until you open another box, and the range loses nothing.
- **It's the same evening** if every turn has the same events, meters and blame, and the ending is the same. A turn's events are what each of you did (with the letter of any way round), what came of it, the time, the screws lost or pocketed, which secrets came out, and which feelings Robin had. Blame counts once Robin has seen a snag, and as a secret comes out. Wording and drawing don't count.
- **The check is 32 bits,** so about one changed evening in four billion gets past it. It's no signature: anyone can work one out, or take it off. A save or a link with no check, such as `?evening=dishwasher-1-gi`, opens unchecked by today's rules.

### Keep holding

- **Each of its turns is an ordinary one,** and is saved as “Hold it steady”. So the manual, the ending and the link are the same as if you had pressed that each time.
- **The caption tells the whole run:** the parts in the order that they came off, and then any secrets in the order that Robin found them. The lines of all its turns follow, in order, and add up to just how far each meter moved. They stay until the next move. After a reload, or in another tab, only the last turn's are shown.
- **Its hint warns of every secret that the run would give away,** since the forecast only looks one turn ahead. The run doesn't stop for a secret.
- **On a short phone, the room scrolls with the page** while it shows a run of four lines or more, which could otherwise cover the controls.

### Secrets

Robin finds a secret in three ways, and feels nothing about it until then:

- **On coming back,** if Robin had already seen that part's snag. That can be at the end of the very turn in which you tape it, or as you go to bed.
- **On fitting or taking off a part that goes straight onto the taped one** (see the table of parts). Holding it steady for you doesn't count, nor does a try that fails.
- **On being in the room as the taped part comes off.** If it comes off unseen, the secret is gone.

The forecast warns you whenever Robin means to do such a job, or to take off the taped part itself. It does so even if a hidden mistake will stop that job, so that it gives no hint.

While Robin is in the room, you can show a secret instead. That takes 5 minutes, in which Robin only watches. At a snag it uses up a turn of Robin's patience, as any other move does.

What Robin feels goes by whom Robin blamed for the part as the turn began:

| Blamed | Found | Shown |
|-|-|-|
| you | warmth −3, pride +1 | warmth −1, pride −2 |
| Robin | warmth +2, pride −1 | warmth −1, pride +1 |
| the booklet | warmth −1 | warmth +1 |

These come after the turn's other feelings, in the booklet's order, and Robin walks out over them as over any other hurt. Robin then knows how the part goes. The tape and the pocketed screws stay until it comes off.

A secret changes an evening's check only when it comes out. An evening from before there were secrets, in which Robin would now find one, is refused.

### Proved, for every turn of every evening

The proofs are about the game's rules, and not its screens. What the page draws and says, which buttons it offers and which move each one makes are only tested. A *snag* is a mistake that has come to light, because a later part won't go on.

**The wardrobe**

- **A part comes off only after everything that holds it in,** as the table below says. No part is ever on without those that it holds in.
- **You can always try to take off a part that's free.** That holds at a snag too.
- **Every screw is accounted for.** Those in the wardrobe, in the dish, under the sofa and in the two pockets always add up to the 43 in the box, and no count is negative. The dish and the sofa hold just what the missing parts need. A screw is lost only in a tug of war, or when a part comes off with nobody holding it, and it stays lost until a search, which finds them all.
- **A part goes on the way round that was chosen.** The record of each turn says truly what went on, came off or was taped, which way round and who chose it, and whether Robin was there. No part changes in any other way.
- **A heavy part goes on or comes off only when both choose to help:** one moves it and the other holds it. So it never moves while Robin is out, is refusing or has less than 2 warmth. When both do choose to move a part, it moves, unless a mistake stops it.
- **Anything else takes only one.** A search, taping a mistake or moving a light part gets done unless the other person is at work too, or a mistake stops the part.
- **The wardrobe can't be finished until every mistake is undone or taped.** An untaped mistake stops a part that comes at least three steps later in the booklet, and comes to light just then. A snag is always a real mistake, and stays until it's undone or taped.

**Robin**

- **Robin assigns blame from what Robin saw.** It falls on whoever Robin last saw fit the part, or on you if Robin was following your pointing. If Robin never saw it go on, or has since seen it come off or come back to find it missing, it falls on the booklet. Nothing else that happens while Robin is out of the room can change it.
- **Robin never blames anyone for fitting a part that Robin has since seen missing,** even for the moment between coming back and leaving again.
- **Robin acts on that blame.** Robin glares only when it falls on you, and looks away or owns up only when it falls on Robin. Robin's feelings about a snag never belong to a different blame. While out, Robin feels nothing about your moves, apart from a snag or a secret that's found on coming back.
- **Robin counts as following you just when Robin fits a part your way, against Robin's own reading, and you haven't taken your pointing back.** You take it back by pointing at the other way or trying to fit it so, where Robin can see, even if Robin won't budge. Until Robin learns how the part goes, Robin fits it the way that Robin last gave way to, or else as Robin reads it.
- **Robin learns how a part goes only by seeing its snag, or when its secret comes out.** A snag that's dealt with before Robin is back leaves the part in doubt, and Robin's reading as it was.
- **Robin keeps to the forecast.** If you wait or hold it steady, Robin does just what Robin meant to. If Robin means to hold and you fit a part, Robin holds. If Robin means to refuse, Robin holds nothing. Robin may drop a job but never starts a different one, except that a Robin who's too proud to own up may reach for the tape while you make tea.
- **The changes listed for a turn add up to just how far each meter moved.** How much each feeling counts for is only tested.

**Secrets**

- **You can tape just the snag that's in the way, or a part on suspicion** as “How to play” says. Which parts are on offer doesn't depend on which way round they are. A wrong one is taped, and a right one is left as it was.
- **A secret is made just when you tape a part while Robin is out, and comes out just in the ways that “Secrets” lists above.** Otherwise it's kept for as long as its part is on. No part's secret comes out twice in an evening, and Robin then knows how that part goes.
- **Robin has one feeling for each secret that comes out, and no feeling about a secret otherwise.** These come last in the turn, in the booklet's order, and go by the blame as the turn began. The table of them is only tested: both which feeling goes with which blame, and the amounts.
- **No job of Robin's finds a secret without a warning.** The warning names just the secrets that the job Robin means to do would find.
- **You can show any secret while Robin is in the room.** It takes 5 minutes, in which Robin watches.

**Keep holding**

- **It's allowed just when Robin is about to take off a part that holds the wrong one in.**
- **In each of its turns you hold it steady, and Robin takes off the wrong part or one that holds it in.** The changes listed for those turns add up to just how far each meter moved, and its warning names just the secrets that come out in them.
- **It doesn't stop while Robin still means to take a part off.** That's proved of the loop that plays the turns. That all of those turns reach the page, unchanged, is only tested.

**The end of the evening, and saving**

- **Every evening ends,** within 48 turns, and playing a turn never panics. Until then you can always wait or go to bed.
- **The ending describes the evening.** The wardrobe is unfinished if a part is missing, straight if every part is on as printed, and otherwise crooked. The couple have made up at 8 warmth or more, and are still at war below 4.
- **The closing account lists each time that a part went on the wrong way round,** with who fitted it. Any blame that it reports for a snag is one that Robin held while that part was in the way. If it says that a secret was found or shown in a picture, it was, with that blame. That it leaves no secret out is only tested.
- **A save replaces only the evening that this tab was showing, and loses no ending that you've found.** Keeping a manual replaces only the one for that ending. It's proved that all saving goes through one function, `game.save`, and that its two steps keep these rules. That it gives them the right evening, and keeps no manual when the save is turned down, is only tested.

A part holds in those that it goes onto, and all that they hold in.

| Part | Goes onto | Takes two |
|-|-|-|
| base | nothing | no |
| each side | the base | yes |
| shelf, drawer | both sides | no |
| top | both sides | yes |
| back | the shelf and the top | no |
| rail | the shelf | no |
| each door | the back and the rail | yes |
| knobs | the drawer and both doors | no |

### Only tested

- Which feelings a move brings, that the reasons given for them happened, how far they move the meters, when Robin gives way, when Robin leaves the room and for how long, and when each gesture is on offer.
- How a booklet is printed, torn and misread, how long each move takes, and which part each mistake stops.
- That pocketed screws come back from someone who's out, and that the last move runs past midnight.
- All nine endings can be reached, and the best one after each of the three arguments.
- What the closing account says became of each mistake, whether Robin found out, and who owned it.
- Whole evenings of secrets and of blame, against the slow models in rules/secrets_model.tests and rules/blame_model.tests, which are written from the rules above.
- Saving and sharing an evening. That includes the check, which test/other_rules.py tries in copies of the game that have other rules or wording. If another tab has played on and this one hasn't shown it yet, what you chose is dropped and the tab catches up. So is a yes to “Go to bed?”, if the evening changed while that was open.
- That the page saves a run of “Keep holding” as those same turns, so that the manual, the ending and the link match, and shows the run's caption, lines and warning. Generated evenings compare each run with pressing “Hold it steady” for each part.
- Playing without a mouse. The number of a part's step, from 1 to 7, tapes it on suspicion or shows its secret. Tab shades every part that hovering does, and the control that has the focus is in view.
- The pose, sign, face and place with which each move and each reply is drawn, and that you're drawn waiting just when the caption says so. Three pairs of Robin's replies share a drawing: nodding and giving way, folding arms and walking out, and fitting a part your way or Robin's.
- That secret tape is drawn hollow in a dashed ring, and in a burst as it comes out. Showing, finding and checking a part that was fine each have a drawing, and finding takes the place of whatever else Robin was doing. The manual's wardrobe keeps its size when someone is out.
- That every move that the rules allow can be made on the page. A test presses every button at moments from generated evenings, and compares what's saved with the rules.
- That Robin is said and drawn to come back just when there's a new snag or a secret to find.
- That a manual's pictures are all one width, three to a row in print, with each one's number, labels and time whole and inside its frame. That's measured for every set of labels, in windows from 320 to 1920 px, and at the widths of A4 and A5.
- That every screen and dialog fits the window from 320 px up, with the figures apart. It's measured in Chromium, in whichever of the page's fonts is installed.
- What the page shows: Robin's forecast and bubble, the list of secrets, captions, meters, the count of screws, diagrams, the manual and the keys. Tests read these back. How the drawings look was checked by eye. The print styles are tested, but not how the manual breaks into sheets.

## A known limit

In a dark high-contrast theme, most bubbles are blank, in the room and in the manual. The forecast and the captions still say in words what they would show.

## The code

| In site/src | What it has |
|-|-|
| rules/ | The game, with no vars or views. `Evening.play` in evening.stet plays a turn, secrets.stet says what gives tape away, holding.stet plays a run of “Keep holding”, and played.stet has the check on saves and links |
| drawing/ | The SVG: the wardrobe, the couple, the room and the booklet's diagrams |
| views/ | The screens and their parts |
| game.stet | The saved evening, and the kept manuals |
| words.stet, verdicts.stet, offers.stet, keys.stet | The captions, the closing words, the buttons and the keys |

The page uses Stet's look, icons, dialog and shortcuts. It leaves out toasts and tooltips, since captions and hints stay in sight here, on a touch screen too. It leaves out tabs and extra/data_table, since it has no panels to switch between, and its short lists are pictures and sentences with no columns.
