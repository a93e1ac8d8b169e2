# Written by a Skater

This page shows how a figure skater would write your name. You draw a signature on a rink in one stroke, or type a name, and the page refits the line as circular arcs. A small skater then performs it, leaving a silver tracing and a list of her moves. A stroke together with the ice that it's skated on is called a *figure*.

She has three kinds of move:

- An **edge** is a glide along a curve on one side of one blade. It's named by her foot, the way that she faces and the side of the blade, as in “Left forward outside”.
- A **turn** switches her between forward and backward, on one foot. She makes one at each sharp point of the line.
- A **push** gives her speed, and puts her on her other foot.

## Skate a name

The page is written in Stet, whose pages are experimental, and it has been tried only in Chromium. With `stet` installed, run this in the project's folder:

    stet run --watch

Open http://127.0.0.1:8080, type `Emma` where it says “Or type a name”, and press Enter. She begins to skate, and her 29 moves are listed. “Copy moves” gives the summary and the rows as text, which begins like this:

    76 m · 17 edges · 6 turns · 6 pushes
    1. Push from the right foot, from rest
    2. Left forward outside, 12.0 m, counterclockwise
    3. Left forward inside, 3.0 m, clockwise
    4. Push from the left foot, slowed to 2.2 m/s
    5. Right forward outside, 3.8 m, clockwise
    6. Three turn to backward, on the right foot

To draw a signature instead, hold down the mouse button or a finger on the rink, and let go when you're done.

## What's proved

`stet prove` proves these for any stroke, on all three ices. Her path is worked out in *legs*, which are pieces of arc up to 1.5 m long, and she may push only at the start of one.

- **Her lean.** Her edge bends the way her arc does. She always leans by 2° to 31°, straight at that arc's center, to within a millionth of a radian.
- **Her turns.** She switches between forward and backward once for each sharp point that was found, and at no other time, and stays on the same foot through it. Looking again for a point that a close one crowded out loses and moves no other.
- **The list.** It has every edge, push and turn that she makes, in order, and nothing else, and each has one mark. A turn is named by its bends and its point, and the next row is the edge that she leaves it on.
- **Her pushes.** Wherever she may push, she does so just if the rules for 2 m/s and for her closing coast, under “Pushes and speed”, call for it. After a sharp point she has a chance to push within about 0.6 m and before the next point, and then at every leg.
- **Her speed.** Every bend and turn slows her in full, and every meter as “The ice” says. She ends every leg still moving, and none below 2 m/s outside her closing coast.
- **Her line.** On any two ices she skates the same arcs, facing the same way, and makes the same turns at the same places.

These are proved about a tab's own list of figures, and their texts:

- **Stepping and adding.** Stepping goes to the next figure, and changes none. A new one goes last, and only an eleventh drops one, the oldest. A link finds the newest copy of its figure, if there is one.
- **Forgetting.** “Forget” erases a figure only after a yes, and only the one that the question was for. The list loses no other, and that one's neighbor is shown.
- **Choosing an ice.** The rink has its figure's ice, and a choice changes that ice and nothing else. A choice that couldn't be saved is given up if the figure has since gone from storage, or been saved on another ice.
- **Catching up with storage.** This leaves the rink alone. It drops a figure only for ten newer ones, or if it was saved and is now gone or can't be read.
- **Damage.** A link or a saved text is refused if any one byte of it is changed, or if it's cut short. The second is proved for texts under 64 KB, four times the longest link.

## What's only tested

`stet test --scripts` runs the tests. Whatever isn't listed above is at most tested.

- Finding the sharp points is only tested, with pauses and quick strokes too. So is judging which way a point faces.
- The arcs are found by a search. So how near they stay to the stroke, and that she holds her bend beside a point, are known only for the lines that were tried: scribbles, jerky lines, a pointer that jumps about or shuttles on the spot, and every letter.
- No proof covers finding her arc and its center, her body's following the lean, her speed partway along a leg, or her reaching the end. Nor does one say how long she holds her foot after a turn, or that she may push as soon as that's over.
- All that the page paints and prints is only tested, including each mark's shape and place on each ice. What's painted in a saved picture has only been looked at. The layout is tested at 320 and 390 pixels wide, and on a phone that's on its side.
- The controls are only tested, including that “Forget” asks about the figure that's on the ice.
- Reading and writing storage and links is only tested: that the right figures are saved and no other is cleared, that each comes back exactly, and that a line that couldn't have been drawn is refused.

No proof rules out a panic, which stops what the page was doing with an error. That's only tested, with forged links too. Two things that the proofs rest on are checked on every call, which panics if one is false: that arcs were found for each part of the stroke, and that her blade is between 4 cm and about 200 m from her arc's center.

## Drawing and typing

- A stroke is 1.5 to 400 meters long, and one that would be longer is ended there. Escape gives up a stroke.
- A typed name has up to ten letters, from A to Z, and may have spaces too. Capitals make no difference.
- The empty rink reads “Draw your signature here”, except while a stroke is being drawn.
- A stroke is flattened 0.9 m inside the boards, which can put turns in a smooth loop.
- A palm that lands before the finger or pen stops the drawing until it's lifted.
- The same points give the same figure, however quickly they reach the browser. But a device may report a quick stroke in too few points. So may a browser that holds back those between its frames, as browsers are meant to for a page on plain HTTP. Drawing still works, but the points are joined by straight lines, which can put turns in a tight loop or cut off a sharp point.

### Pausing while you draw

- A pause within one pixel of a spot makes no turn, however long it lasts, and takes none from a real point. It uses none of the stroke's length either.
- Pauses are taken out as a stroke is finished, so a figure that was kept or sent with one stays as it is.
- A shake of more than one pixel from a spot may count as turns.
- On a phone a pixel is 8 to 11 cm of ice, and a pause can leave the line a pixel out. That can tip a place that was nearly a turn, or only just one: a bend with a radius of a meter or less, a kink of 30° or more, or a corner under about 125°. So can a pause of under ten moves that ends off its spot, even on a straight line, which a few in 10,000 did.

## How she skates the line

### Arcs

- The tracing is never more than 0.3 m from the stroke. It passes within 0.3 m of all of the stroke, except that it may cut off a spur within 0.6 m of a turn or an end.
- She turns within 0.3 m of each sharp point that was found.
- An arc's radius is from 5 cm to 200 m.
- If the arcs that are found stray about 0.3 m from the line, as they can where it shuttles on the spot, that stretch is fitted again without the places where it lingers.

### Which corners become turns

- A point is sharp if the line swings by about 65° or more over the 0.4 m on each side of it, mostly at its tip, or makes a hairpin.
- If both sides curve against the point for 1.3 m, as two humps do, that's allowed for. So between arcs that long, with a radius of a meter or more, a right angle is a turn and 40° isn't, and an angle between those may be.
- A corner under about 80° may be missed. So are a few right angles in a hundred, if the pointer cuts across their tips or reports only whole pixels. On a phone that can happen, ever more rarely, up to about 125°.
- A line that doubles back for 0.6 m or more gets both turns, or for 0.7 m on a phone. A sharp point that's nearer than that to another, or within 0.7 m of an end, may be smoothed over. She may then face the wrong way from there on, and the tracing cuts across the spur.
- A round bend with a radius under about 0.2 m counts as a hairpin, so the humps of very small letters get turns. Ten m's have 38 turns, where the letters have 20 points.

### The names of turns

A turn is named by whether its point faces into the curve that she arrives on, and by whether she leaves it on the same bend.

| | The point faces in | The point faces out |
|-|-|-|
| She keeps her bend | Three turn | Bracket |
| She changes her bend | Rocker | Counter |

- Which way a point faces is judged by the half meter of drawn line on each side of it. If those two sides lie within 20° of each other, the point is taken to face in.
- Her arcs don't change their bend within about half a meter of a sharp point, or 0.35 m where they cut across a curl, so a wiggle at its tip doesn't rename the turn.

### Pushes and speed

- Outside her closing coast, she pushes just where gliding on to her next chance to push, or to the end, would leave her below 2 m/s. So she makes no push that could wait, and if she hasn't the speed to get through a turn and out of it, she pushes before it.
- After a turn she stays on her foot for at least half a meter, or at least halfway to the next sharp point or the end, if that's less than a meter on. She may push again within a few centimeters of there, and then at least every 1.5 m until the next turn.
- She coasts to her stop. She makes no push in the last 2.5 m if no turn is left and she'd still be moving at the end without it. Once she has pushed off, she drops below 2 m/s only in that closing coast, and then she stays on the same foot.

## Watching her

- The button under the rink pauses her, sends her on, or starts her again. While she's paused, the whole of the move that she's in is lit.
- Point at a move or tab to it to light its mark, or click it to take her there.
- The list scrolls to each move as she begins it, unless the pointer or the focus is on a row. Once the mouse has left the list, though, it may scroll away from a row that has the focus.
- If the device asks for less motion when a figure is made, the figure *appears finished*. It has the whole tracing, her closing pose, and the list at its first row with no row dimmed. Nothing moves until she's asked to skate, and then she performs as usual.
- The performance lingers over turns, and she's drawn larger than life.
- The page always shows the whole rink, with no zoom. The near boards are painted outside the ice, so they hide none of it. On a phone the list's panel has one height, so that the rink doesn't jump when the figure changes.
- “Copy link”, “Save picture”, “Copy moves” and “Forget” act on the figure that's on the ice, and are disabled on an empty rink. They, “Earlier” and “Later” can have the focus even when they're disabled, so that a keyboard user keeps their place.

## The ice

“Ice” chooses one of three. Rougher ice slows her more, which changes her pushes and her feet.

| Ice | What a meter takes from the square of her speed | How it looks |
|-|-|-|
| Fresh | 0.4 m²/s² | Bright blue and unmarked |
| Worn | 0.9 m²/s² | Dark blue and faintly scuffed |
| Pond | 1.8 m²/s² | Gray-green, rough and heavily scuffed |

- “Ice” always shows the ice that the rink has, and a new stroke or name is skated on that. A page that opens empty has worn ice.
- Choosing another ice puts the figure that's there on it, in the same place in the list, and shows it as a new one is shown. On an empty rink it changes only the ice. Choosing the same ice does nothing.
- Each figure has its own ice, which is kept with it and sent in its link. “Earlier”, “Later”, “Forget”, a reload and a link all give the rink the ice of the figure that they show.

## Keeping figures

- The last ten figures outlast a reload and a closed browser, and come back just as they were. The page opens on the newest, and “Earlier” and “Later” step through them. A figure that's brought back appears finished, on any device.
- A new figure goes after the newest, whichever is on the ice, and only an eleventh drops one, the oldest. A tap, a refused name or a stroke that's given up adds none. A name that's typed twice is two figures.
- Figures are kept in one browser, for as long as it keeps the site's data. A browser that's killed may lose its last minute of saves.
- Each figure is saved apart. If one can't be read, the page says so and opens on the others, or empty if there are none. What can't be read is cleared away when a figure is next saved or forgotten.

### Forgetting a figure

- “Forget” asks first. If another figure comes onto the ice meanwhile, the question is withdrawn and nothing is erased.
- A yes removes just the figure that's on the ice. The one before it appears finished, or else the one after it, or else the empty rink, whose ice stays as it is.

### Several tabs

- All of a browser's tabs share one list, in the order that the figures were made, even if the clock is set back.
- No tab changes what's on another's ice. If another tab forgets a figure, drops it or changes its ice, it stays as it is until it's left, and “Earlier” and “Later” go on from where it was.
- The last choice of ice in any tab is the one that's kept, and no choice brings back a figure that was forgotten or dropped.

### When the storage is full

- If the browser won't save a figure or a choice of ice, the page says that figures won't be kept. The notice isn't repeated while saving goes on failing.
- A figure that's waiting to be saved is in that tab alone. One whose new ice is waiting has that ice in that tab, and is still kept on its old one. No older figure is dropped from the browser until saving works.
- The page tries again whenever a figure is made, forgotten or put on another ice, in any tab, and when the tab is shown. So what's waiting is saved once a forgetting makes room for it.

## Sharing a figure

- “Copy link” copies an address that holds the stroke itself and its ice, after the `#`, in fewer than 16,000 letters, digits, `-` and `_`.
- “Copy moves” copies the summary, and then a line for each row. If the browser refuses either copy, the text is shown in a dialog.
- “Save picture” gives signature.png, 2,400 pixels wide. It has the rink's ice, the whole finished tracing, her closing pose and her reflection, with a small margin and no mark lit. It takes in at least 8 m across, is never taller than it's wide, and is the same wherever she is and on any screen.
- Copying and saving a picture don't interrupt her.

### Opening a link

- Opening a link, or pasting it into an open page, makes a new figure. With ten figures kept, that drops the oldest, without a notice. The link is then taken out of the address, so a reload doesn't open it again.
- If the same stroke is already kept on the same ice, its newest copy is performed instead, and keeps its place. On another ice it's another figure.
- A `#` with nothing after it does nothing. Anything else that isn't a link gets “This link is damaged.”, and changes nothing. So does a line that couldn't have been drawn: one that's too short, too long, nearer to the boards than she may skate, or in steps under 8 cm.
- Anyone can make a link, since its checksum only guards against accidents.

### Old links and old tabs

- A link holds the stroke and not the arcs, so a later change to the fit would change the figures in links that have been sent. A figure that was kept or sent without the turn at a point close to a hairpin now has that turn.
- Figures and links from before there was a choice of ice are on worn ice. A tab that has been open since then can't read a figure on fresh ice or the pond, and clears it away when it next saves.

## Stet's parts

The page uses the look, toasts and dialogs.

- It leaves extra/data_table, since the moves are a plain list in a fixed order, and extra/zoomable, since a drag on the rink draws.
- “Ice” is a row of radio buttons, and not widgets/menus' select or widgets/tabs, since all three choices stay in sight, one tap away, and switch no panel.
- It leaves extra/undo, since a figure that's made after going back has to keep the later ones, in order.
- It calls `Storage` itself, with a key for each figure. With `storage.slot`, two tabs that save at once can lose a figure, and `storage.records` isn't ready when the page opens.
