# Some Assembly Required

You and Robin aren't speaking, and there's a wardrobe to build before midnight. You choose your own moves, while Robin has pride, and a different reading of the instructions. A part that goes on the wrong way round shows up several steps later, and then somebody has to own the mistake or tape it up. At the end you get the wardrobe that you made, and a drawn manual of the evening.

The game is a web page in HTML and SVG. It's written in Stet, whose pages are experimental and have been tried mostly in Chromium.

    stet run --watch    # Serves the game at http://127.0.0.1:8080.
    stet test           # Some tests need Chromium. With --scripts, they need Python too.
    stet prove          # Proves the rules.

## How to play

Choose what the argument was about, and open the box. The same booklet number always gives the same booklet, in which two pages are torn.

Each turn, a bubble and a forecast show what Robin is about to do, and you choose one move. Robin has two meters, warmth and pride, and you'll want warmth to be the higher. Help lists the keys for the turn.

- **Fit a part.** Its diagram is printed at an angle, and either way A or way B matches it.
- **Hold it steady** while Robin works on the wardrobe. At any other time, that button is **Wait**.
- **Point at the diagram** to correct Robin, or at a tear to ask for the rest of the page.
- **Make tea,** or hold out your mug so that Robin goes to make one back.
- **Own up, point at Robin or work around it** when a mistake comes to light. To work around a mistake is to tape it.
- **Take something off,** from a list that shows which parts are free and what holds in the rest.
- **Tape something** that you suspect while Robin is out, and **show** the tape later if you like.
- **Look under the sofa** for lost screws.

### An example

Choose the dishwasher, type 1 as the booklet number, and open the box.

1. Press **Make tea** twice. Robin now has 7 warmth and 5 pride, and so can take a correction.
2. Press **Fit way B** for the base. Robin is about to fit the left side the wrong way, so press **Point at A** and then **Hold it steady**.
3. Press **Fit way B** for the right side. Robin has misread the shelf too, so press **Point at B** and then **Hold it steady**.
4. Press **Fit way B** for the top, and Robin goes to answer the phone. Press **Fit way B** for the back, and **Fit way A** for the drawer.
5. Press **Hold it steady** for the rail, then **Fit the left door**, and then **Hold it steady** for the right door.
6. Press **Hold out your mug**. The caption reads “You hold out your empty mug. Robin takes it, and goes to the kitchen.”
7. Press **Wait** twice, and then **Fit the knobs**.

It's 23:10, and you've built FÖRLÅT, which is Swedish for “forgive me”. It has 11/11 parts, and took 3 teas. Nothing was undone, and Robin's warmth is 8. Its link ends in `?evening=a5c4706e-dishwasher-1-ggkbasbaAEIaQahaaY`.

## The rules

### The wardrobe

A part holds in those that it goes onto, and all that they hold in. It goes on only after those, and comes off only after everything that holds it in. You can always try to take off a part that's free.

| Part | Goes onto | Heavy |
|-|-|-|
| base | nothing | no |
| each side | the base | yes |
| shelf, drawer | both sides | no |
| top | both sides | yes |
| back | the shelf and the top | no |
| rail | the shelf | no |
| each door | the back and the rail | yes |
| knobs | the drawer and both doors | no |

A heavy part moves only when one of you moves it and the other chooses to hold it. A light part, tape or a search takes one person, so long as the other isn't at work too. With the hands that it needs, a job gets done unless a mistake stops it.

The box has 43 screws, and each is in the wardrobe, in the dish, under the sofa or in a pocket. One is lost under the sofa in a tug of war, or when a part comes off with nobody holding it, and a search finds them all. Whoever tapes a part pockets two. Those go to the dish when the part comes off, wherever their keeper is.

A mistake stops a part that comes at least three steps later in the booklet. It comes to light just then, and is called a *snag*. A snag stays until its wrong part comes off or is taped, so the wardrobe can't be finished before that. At a snag, the next part that has to come off has a button and a key of its own.

### Robin

Robin gives way only when warmth is above pride, and won't help below 2 warmth. After each turn, a line for each of Robin's feelings says how far it moved the meters, and why. The line leaves out a meter that didn't move, and says “no change” if neither did.

Robin keeps to the forecast, and does just that if you wait or hold it steady. A Robin who means to hold does so when you fit a part, and one who means to refuse holds nothing. Robin may drop a job but never starts another, except that a Robin who's too proud to own up may reach for the tape while you make tea.

Robin learns how a part goes only by seeing its snag, or when its secret comes out. Until then, Robin fits it the way that Robin last gave way to, or else as Robin reads it. While out of the room, Robin feels nothing about your moves, apart from a snag or a secret that's found on coming back. A snag that's dealt with before then teaches Robin nothing.

### Blame

Robin goes by what Robin saw, which may not be what happened.

- Robin blames whoever Robin last saw fit the part.
- Robin blames you for a part that Robin fitted your way, against Robin's own reading, unless you had taken your pointing back. You take it back by pointing at the other way or trying to fit it so, where Robin can see, even if Robin won't budge. A misreading that you talk Robin back into is Robin's own.
- Robin blames the booklet if Robin never saw the part go on, or has since seen it come off. Coming back to a gap where it was counts as seeing that, even if Robin leaves again at once. A gap brings no feeling, and doesn't tell Robin which way the part goes.
- Nothing else that happens while Robin is out changes the blame, so a part that's off and on again before Robin is back keeps it.

Robin glares only when blaming you, and looks away or owns up only when taking the blame. Robin's feelings about a snag go by that same blame.

### Secrets

Any tape that you put on while Robin is out is a secret. The page lists each one, with whom Robin would blame and what would give it away.

You can tape the snag that's in the way. With no snag and Robin out, you can instead tape any fitted, untaped part that has two ways round, and the list gives no hint of which is wrong. That takes 5 minutes. A wrong part is taped and won't snag, and a right one is left alone. The number of a part's step, from 1 to 7, is the key that tapes it on suspicion or shows its secret.

A secret comes out in four ways, and Robin feels nothing about it until then.

- Robin finds it on coming back, if Robin had already seen that part's snag. That can be at the end of the very turn in which you tape it, or as you go to bed.
- Robin finds it on fitting or taking off a part that goes straight onto the taped one. Holding it steady for you doesn't count, and nor does a try that fails.
- Robin finds it by being in the room as the taped part comes off. If it comes off unseen, the secret is gone.
- You show it while Robin is in the room. That takes 5 minutes, in which Robin only watches. At a snag it uses up a turn of Robin's patience, as any other move does.

The forecast warns you whenever the job that Robin means to do would find a secret. It does so even if a hidden mistake will stop that job, so that it gives no hint.

Robin has one feeling for each secret that comes out. It goes by whom Robin blamed for the part as the turn began.

| Blamed | Found | Shown |
|-|-|-|
| you | warmth −3, pride +1 | warmth −1, pride −2 |
| Robin | warmth +2, pride −1 | warmth −1, pride +1 |
| the booklet | warmth −1 | warmth +1 |

These come after the turn's other feelings, in the booklet's order, and Robin walks out over them as over any other hurt. The tape and the pocketed screws stay until the part comes off.

### Keep holding

This button is offered when Robin is about to take off a part that holds the wrong one in. It plays “Hold it steady” turn after turn, until the wrong part is off, Robin stops taking parts off or the evening ends. Each turn is saved as an ordinary one, so the manual, the ending and the link are the same as if you had pressed that each time. The run doesn't stop for a secret, so its hint warns of every one that it would give away.

The caption then names the parts in the order that they came off, and any secrets in the order that Robin found them. The lines of all its turns follow in order, and stay until the next move. After a reload, or in another tab, only the last turn is told.

### The ending

The evening ends when the wardrobe is finished, when you go to bed, or at midnight. A move that's begun before midnight is completed, so a wardrobe that's finished at 00:10 counts.

There are nine endings. The wardrobe is unfinished if a part is missing, straight if every part is on as printed, and otherwise crooked. The couple have made up at 8 warmth or more, are still at war below 4, and in between are getting there. You also get the true story of each mistake, and a manual with a picture of every turn, to print or to send as a link.

### What the page shows

- When you wait, you're drawn standing back under an hourglass, until your next move.
- Each move and reply has its own drawing, but for three pairs of Robin's: nodding and giving way, folding arms and walking out, and fitting a part your way or Robin's.
- Secret tape is hollow in a dashed ring, and in a burst as it comes out. Showing it, finding it and checking a part that was fine each have a drawing, and finding takes the place of whatever else Robin was doing.
- When Robin comes back to a new snag or finds a secret on the way in, the caption names the part. The picture has Robin in the doorway, and is labeled “Unseen, then found”. A snag that Robin had already seen gets none of this.
- A manual's pictures are all one width, and print three to a row. Each keeps its number, labels and time whole and inside its frame, and the wardrobe keeps its size when someone is out.
- Every screen and dialog fits a window from 320 px wide, with its figures apart. On a phone the room stays in sight above the controls. On a short one it scrolls with the page while it shows a run of four lines or more.
- The game can be played without a mouse. Tab shades every part that hovering does, and the control that has the focus is in view.

There's one known limit. In a dark high-contrast theme, most bubbles are blank, though the forecast and the captions still say what they would show.

### Saves, manuals and links

The browser keeps your evening, and the endings that you've found. If another tab has played on and this one hasn't shown it yet, what you chose is dropped and the tab catches up. So is a yes to “Go to bed?”, if the evening changed while that was open.

A finished evening's manual is kept as it ends, so “Another evening” asks nothing. It stays until a later evening reaches the same ending, whatever another tab does. Choosing an ending in the range on the cover opens its manual, as a link would, and opening a link adds nothing to your range.

A save, a kept manual or a link is a list of moves, which is played again by today's rules, and a check of what happened. It shows the same evening, or else it's refused as changed or made under other rules. A refused save is reported on the cover and stays until you open another box, and the range loses nothing.

It's the same evening if the ending is the same, and every turn has the same events, meters and blame. The events are what each of you did, the letter of any way round, what came of it, the time, the screws lost or pocketed, the secrets that came out and Robin's feelings. Wording and drawing don't count. Blame counts once Robin has seen a snag, and as a secret comes out. So a gap changes a check only when the new blame comes to count or changes a feeling, and a secret changes it only by coming out.

The check is 32 bits, so about one changed evening in four billion gets past it. It's no signature, since anyone can work one out or take it off.

Older saves and links are treated like this:

- One with no check, such as `?evening=dishwasher-1-gi`, opens unchecked by today's rules.
- One from before there were secrets is refused by its check if Robin would now find one.
- An ending that was found before manuals were kept has nothing to open, unless its evening was still on show to be put away.

## What is proved

The proofs cover every turn of every evening. They're about the game's rules, and not its screens.

- **Parts** go on and come off only in the order above, and you can always try a free one. A heavy part moves only when both choose to help, and a job that has its hands gets done unless it snags.
- **Mistakes** stay hidden for at least three steps, and none gets past the part that it stops. A snag is always a real mistake, and stays until it's undone or taped.
- **Screws** always add up to 43, with no count negative, and are lost and found only as above. The dish and the sofa hold just what the missing parts need.
- **The record** of a turn says truly what was done to each part, which way round, by whom and whether Robin was there. The changes that it lists add up to just how far each meter moved.
- **Robin** keeps to the forecast, learns only by seeing, and assigns and acts on blame as “Blame” says. Robin never blames anyone for fitting a part that Robin has since seen missing.
- **Secrets** are made, warned of, found and shown as “Secrets” says. Each comes out once at most, and then brings one feeling, last in the turn. Which feeling that is, and its amounts, are only tested.
- **Keep holding** is allowed, stops and warns as its rules say, and takes off only what has to come off. Its changes add up too.
- **Every evening ends** within 48 turns, with the ending that it calls for, and playing a turn never panics. Until then you can always wait or go to bed.
- **The closing account** lists each time that a part went on the wrong way round, and who fitted it. Any blame that it reports was Robin's, and any secret came out in the picture that it names.
- **Saving** all goes through `game.save`. Its two steps replace only the evening that this tab was showing and the manual for the same ending, and lose no ending.

## What is only tested

- Tests check which feelings come, why, and their amounts. They check Robin's patience, when Robin gives way or leaves the room, and when each gesture is on offer.
- They check how a booklet is printed, torn and misread, how long moves take, which part each mistake stops, that pocketed screws come back from someone who's out, and that the last move runs past midnight.
- Tests reach all nine endings, and the best one after each argument. They check the rest of the closing account, and that it leaves no secret out. They play whole evenings beside slow models of blame and of secrets.
- Tests check that `game.save` gives its steps the right evening, and keeps no manual when a save is turned down. They check links too, and test/other_rules.py tries those in copies of the game that have other rules.
- All that the page says, draws and offers is only tested, including the example above, and that a run of “Keep holding” reaches the page whole. One test presses every button at varied moments, and compares the moves with the rules.
- Layout is measured in Chromium, in the installed font, from 320 to 1920 px and at the widths of A4 and A5. How the drawings look was checked by eye, and how a manual breaks into sheets isn't tested.

## The code

| In site/src | What it has |
|-|-|
| rules/ | The game, with no vars or views. Start at `Evening.play` in evening.stet, which plays a turn. Its claims are spelled out in turn_claims.stet. |
| rules/played.stet | The check on saves and links, which is made from names in the code |
| drawing/, views/ | The SVG, and the screens |
| game.stet | The saved evening, and the kept manuals |
| offers.stet | Each move's button and key |
| words.stet, verdicts.stet | The captions, and the closing words |

A module's tests are beside it, and the page's are in site/src, named for what they check. Their shared helpers are in helpers.tests, rules/samples.tests and rules/generators.tests.

The page uses Stet's look, icons, dialog and shortcuts. It leaves out toasts and tooltips, since captions and hints stay in sight here, on a touch screen too. It leaves out tabs and extra/data_table, since it has no panels to switch between, and its short lists have no columns.
