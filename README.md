# Some Assembly Required

You and Robin aren't speaking, and there's a wardrobe to build before midnight. This is a small game in HTML and SVG, drawn as a flat-pack booklet. It's written in Stet, whose pages are experimental and have been tried mostly in Chromium.

    stet run --watch    # serves it at http://127.0.0.1:8080
    stet test           # some of the page tests need Chromium
    stet prove

## How to play

Choose what the argument was about, and open the box. Each turn, a bubble shows what Robin is about to do, and you choose one move.

- **Fit a part.** The diagram is printed at an angle, and either A or B matches it. Robin has a reading too, and two pages are torn.
- **Hold it steady, point at the diagram or make tea.** These move Robin's warmth and pride, and the page says why each time. Robin gives way only when warmth is above pride, and won't help below 2 warmth.
- **Face a mistake** when a later part won't go on. Somebody can own it, and everything that holds it in comes off. Or somebody can tape it up and pocket two screws, perhaps while the other is out of the room.

The evening ends when the wardrobe is finished, at midnight, or when you go to bed. You get one of nine wardrobes, the true story of each mistake, and a manual with a picture of every turn, to print or to send as a link. The evening and the endings that you've found are kept in the browser. The same booklet number always gives the same booklet, and Help lists the keys.

## The rules that it keeps

These are proved, for every turn of every evening.

- **A part comes off only after everything that holds it in.** No part is ever on without those that it holds in, and taking off a free part always works on the wardrobe. What holds what is proved to be just what the table below says.
- **Every screw is accounted for.** Those in the wardrobe, in the dish, under the sofa and in the two pockets always add up to the 43 in the box.
- **Robin assigns blame from what Robin saw.** It falls on whoever Robin last saw fit the part, or on you if Robin was following your pointing, and otherwise on the booklet. Nothing that happens while Robin is out of the room can change it. The record that it's drawn from says truly which part went on, who fitted it and whether Robin was there. That Robin's moods and words then use this blame is only tested.
- **A heavy part goes on or comes off only when both choose to help:** one moves it and the other holds it. So it never moves while Robin is out. When both do choose to fit a part that can go on, it does. When Robin means to refuse, Robin doesn't hold anything after all.
- **A mistake can't be built past** without being undone or taped, and the part that it stops comes at least three steps later in the booklet. A wardrobe with a reversed part is never called straight.

A part holds in those that it goes onto, and all that they hold in.

| Part | Goes onto | Takes two |
|-|-|-|
| base | nothing | no |
| each side | the base | yes |
| shelf, drawer | both sides | no |
| top | both sides | yes |
| back | the shelf and the top | no |
| rail | the shelf | no |
| each door | the back and the rail | yes |
| knobs | the drawer and both doors | no |

These are only tested.

- How Robin feels about each move, when Robin leaves the room, and which moves are on offer.
- The loose screws are always just those that the missing parts need.
- All nine endings can be reached, and the best one after each of the three arguments.
- The account of each mistake at the end, and saving and sharing an evening. A save or a link is only a list of moves, which is played again by the rules.
- What the page shows: captions, meters, the count of screws, diagrams, the manual and the keys. Page tests read these back. How the drawings look was checked by eye, and printing wasn't tested.

## The code

| In site/src | What it has |
|-|-|
| rules/ | The game, with no vars or views. `Evening.play` in evening.stet plays a turn |
| drawing/ | The SVG: the wardrobe, the couple, the room and the booklet's diagrams |
| views/ | The screens and their parts |
| game.stet | The saved evening |
| words.stet, verdicts.stet, offers.stet, keys.stet | The captions, the closing words, the buttons and the keys |

Changing a rule can make old saves and links unplayable. The page then shows the cover, or says that the link can't be shown.

The page uses Stet's look, icons, dialog and shortcuts. It leaves out toasts and tooltips, since captions and hints stay in sight here, on a touch screen too. It leaves out tabs and extra/data_table, since it has no panels to switch between, and its short lists are pictures and sentences with no columns.
