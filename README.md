# Written by a Skater

Draw a signature on the rink in one stroke, or type a name. The page refits it as circular arcs and turns, and a skater performs it, leaving a silver tracing and a list of her moves. Point at a move or tab to it to light its mark, or click it to take her there. The button under the rink pauses her, sends her on, or starts her again. “Earlier” and “Later”, beside it, step through the last ten figures. Escape gives up a stroke. “Ice” chooses fresh ice, worn ice or a pond.

The figures are kept in the browser. “Copy link”, “Save picture”, “Copy moves” and “Forget” act on the one that's on the ice.

It's written in Stet, whose pages are experimental. It has been tried only in Chromium.

    stet run --watch      # serves the page
    stet test --scripts   # runs the tests
    stet prove            # proves the claims

## The rules

What's proved about her skating holds for any stroke, on all three ices. Her path is worked out in *legs*, which are pieces of arc up to 1.5 m long, and she may push only at the start of one.

The proofs are about what the page works out. What it then paints and prints, what its controls do, and its reading and writing of the browser's storage are only tested. What's known not to work is under “Limits”, and [REVIEWS.md](REVIEWS.md) has past reviews.

| Rule | Proved | Only tested |
|-|-|-|
| She leans toward the center of her arc. | Her edge bends the way her arc does. She always leans by 2° to 31°, straight at that arc's center, to within a millionth of a radian. | Finding which arc she's on and where its center is, and that her body follows the lean. |
| Each sharp turn switches between forward and backward once. | She switches once for each sharp point that was found, and at no other time. The list has one turn for each. Looking again for a point that a close one crowded out loses and moves no other. | Finding the sharp points, that a pause adds and loses none, that a quick stroke loses none of its points, and that she turns within 0.3 m of each one that was found. |
| The tracing follows the stroke. | | It's never more than 0.3 m from the stroke. It passes within 0.3 m of all of the stroke, except that it may cut off a spur within 0.6 m of a turn or an end. |
| She leaves each turn on the foot that she entered it on. | She's on the same foot on both sides of the point. The row after a turn is the edge that she leaves it on, so the list never ends with a turn. | How far past the point she stays on that foot. |
| The list matches the tracing in number and order. | The list has every edge, push and turn that she makes, in order, and nothing else. Each has one mark, in the same order. A turn is named by its bends and the way that its point faces. | What each mark draws and where it lies, and judging which way a point faces. |
| She pushes only where speed requires it. | Outside her closing coast, she pushes just where gliding on to her next chance to push, or to the end, would leave her below 2 m/s, and she ends no leg slower than that. Every meter, bend and turn slows her in full. After a sharp point she has a chance to push within about 0.6 m and before the next point, and then at least every 1.5 m. | That her first chance comes as soon as she's out of a turn, and her speed partway along a leg. |
| She coasts to her stop, and never stops short. | She makes no push in the last 2.5 m if no turn is left and she'd still be moving at the end without it. Only in that closing coast does she drop below 2 m/s, and then she stays on the same foot. She's still moving at the end of every leg. | That the performance reaches the end. |
| The ice never changes her line. | On any two ices she skates the same arcs, facing the same way, and makes the same turns, at the same places and with the same names. A meter slows her as “The ice” says below. | That her edges and turns leave the same marks. |
| Choosing an ice changes just that figure's ice. | The rink has the ice of the figure that's on it. A choice adds, loses and moves no figure in the tab's list, and changes no stroke and no other figure's ice. Choosing the same ice changes nothing. A choice that couldn't be saved is given up if the figure has since gone from storage, or been saved on another ice. | That she starts again. |
| Only “Forget” or ten newer figures lose a figure. | This much, about a tab's own list: a new figure goes after the newest, and only an eleventh drops one, the oldest. Stepping goes to the next figure that way, and changes none. Forgetting removes just the one on the ice, and shows the one before, or else the one after, or else none. Catching up with storage leaves the rink alone, and drops a figure only for ten newer ones, or if it was saved and is now gone or can't be read. “Forget” erases a figure only after a yes, and only the one that the question was for. | That the question is for the figure that's on the ice as it opens, and is withdrawn when another comes. That the right figures are saved, and that no other is cleared from storage. |
| A figure comes back just as it was. | Only that a link finds the newest figure in the list with its stroke and its ice, if there is one. | That a stroke and its ice are read back exactly and give the same figure, and that its link is under 16,000 characters. |
| No link, and nothing that was saved, shows a figure that breaks her rules. | A figure's text is refused if any one byte of it is changed, or if it's cut short. The second is proved for texts under 64 KB, which is four times the longest link. | Refusing a line that's too short, too long, outside the boards, or in steps that are too small. |
| The picture has the whole figure. | | Its frame, its size, and that it's the same wherever she is and on any screen, and differs on each ice. What's painted in it has only been looked at. |

No proof rules out a panic, which stops what the page was doing with an error. That's only tested, with forged links too. Two things that the proofs rest on are checked on every call, which panics if one is false: that arcs were found for each part of the stroke, and that her blade is between 4 cm and about 200 m from her arc's center.

The arcs are found by a search. So how near they stay to the stroke, and that she holds her bend beside a point, are known only for the lines that were tried: scribbles, jerky lines, a pointer that jumps about or shuttles on the spot, and every letter. The layout is tested at 320 and 390 pixels wide, and on a phone that's on its side.

## Choices

- The same points give the same figure, however quickly they reach the browser.
- A pause within one pixel of a spot makes no turn, however long it lasts, and takes none from a real point. It uses none of the stroke's length either. Pauses are taken out as a stroke is finished, so a figure that was kept or sent with one stays as it is.
- A point is sharp if the line swings by about 65° or more over the 0.4 m on each side of it, mostly at its tip, or makes a hairpin. If both sides curve against the point for 1.3 m, as two humps do, that's allowed for. So between arcs that long, with a radius of a meter or more, a right angle is a turn and 40° isn't, and an angle between those may be. A tip that the pointer cuts across counts for a little less, so a few such right angles in a hundred are missed.
- A line that doubles back for 0.6 m or more gets both turns, or for 0.7 m on a phone. A sharp point that's nearer than that to another, or within 0.7 m of an end, may be smoothed over. She may then face the wrong way from there on, and the tracing cuts across the spur.
- If the arcs that are found stray about 0.3 m from the line, as they can where it shuttles on the spot, that stretch is fitted again without the places where it lingers.
- An arc's radius is from 5 cm to 200 meters.
- A turn that keeps its bend is a three turn if its point faces into the curve that she arrives on, and a bracket if it faces out. One that changes its bend is a rocker if it faces in, and a counter if it faces out.
- Which way a point faces is judged by the half meter of drawn line on each side of it. Where those two sides lie within 20° of each other, the line can't settle it, and the point is taken to face in. So there a turn that keeps its bend is a three turn, and one that changes its bend is a rocker.
- Her arcs don't change their bend within about half a meter of a sharp point, or 0.35 m where they cut across a curl, so a wiggle at its tip doesn't rename the turn.
- She changes feet at each push, and makes every turn on one foot. She stays on that foot for at least half a meter past the point, or at least halfway to the next sharp point or the end, if that's less than a meter on.
- She may push again within a few centimeters of there, and then at least every 1.5 meters until the next turn. Once she has pushed off, she never drops below 2 m/s, except in her closing coast. So if she hasn't the speed to get through a turn and out of it, she pushes before it. She makes no push that could wait for the next place where she may push.
- If the device asks for less motion when a figure is made, it appears finished: the whole tracing, her closing pose, and the list at its first row with no row dimmed. Nothing moves until she's asked to skate, and then she performs as usual. A figure that's brought back appears in the same way, on any device.
- A new figure goes after the newest, whichever is on the ice, and only an eleventh drops one, the oldest. A tap, a refused name or a stroke that's given up adds none. A name that's typed twice is two figures.
- “Earlier” and “Later” can have the focus even when they're disabled, so that a keyboard user keeps their place. On a phone the list's panel has one height, so that the rink doesn't jump when the figure changes.
- The list scrolls to each move as she begins it, unless the pointer or the focus is on a row, as far as “Limits” allows.
- The performance lingers over turns, and she's drawn larger than life.
- A stroke is 1.5 to 400 meters long, and one that would be longer is ended there. A typed name has up to ten letters, from A to Z, and may have spaces too.

## The ice

- Each meter takes 0.4 m²/s² from the square of her speed on fresh ice, 0.9 on worn ice and 1.8 on the pond. That changes her pushes and her feet, and never her line.
- “Ice” always shows the ice that the rink has, and a new stroke or name is skated on that. A page that opens empty has worn ice. Forgetting the last figure leaves the ice as it is.
- Choosing another ice puts the figure that's there on it, in the same place in the list, and shows it as a new one is shown. On an empty rink it changes only the ice. Choosing the same ice does nothing.
- Each figure has its own ice, which is kept with it and sent in its link. “Earlier”, “Later”, “Forget”, a reload and a link all give the rink the ice of the figure that they show. Figures and links from before there was a choice are on worn ice.
- A tab that's showing the same figure keeps the ice that it had until the figure is left. The last choice in any tab is the one that's kept, and none brings back a figure that was forgotten or dropped.
- If the browser won't save a choice, the page says that figures won't be kept. The figure has its new ice in that tab, and is still kept on its old one.
- Fresh ice is bright blue and unmarked, worn ice is dark blue and faintly scuffed, and the pond is gray-green, rough and heavily scuffed. A saved picture has the rink's ice.

## Keeping and sending

- The last ten figures outlast a reload and a closed browser, and the page opens on the newest, finished. All of a browser's tabs share one list, in the order that the figures were made, even if the clock is set back.
- No tab changes what's on another's ice. A figure that's forgotten or dropped in another tab stays on the ice until it's left, and “Earlier” and “Later” go on from where it was.
- If the browser won't save, the page says so in one notice, and keeps the figure in that tab alone. It tries again whenever a figure is made, forgotten or put on another ice, in any tab, and when the tab is shown. So a figure or a choice of ice that's waiting is saved once a forgetting makes room for it. No older figure is dropped from the browser until that works.
- Each figure is saved apart. If one can't be read, the page says so and opens on the others, or empty if there are none. What can't be read is cleared away when a figure is next saved or forgotten.
- A link holds the stroke itself and its ice, after the `#`, in fewer than 16,000 letters, digits, `-` and `_`. Opening it, or pasting it into an open page, makes a new figure. If the same stroke is already kept on the same ice, its newest copy is performed and keeps its place. On another ice it's another figure. The link is then taken out of the address, so a reload doesn't open it again.
- Anything else after the `#` gets “This link is damaged.”, and changes nothing. So does a line that couldn't have been drawn: one that's too short, too long, nearer to the boards than she may skate, or in steps under 8 cm.
- The picture is signature.png, 2,400 pixels wide. It has the finished tracing, her closing pose and her reflection, with a small margin and no mark lit. It takes in at least 8 m across, and is never taller than it's wide.
- “Copy moves” copies the summary, and then a line for each row. If the browser refuses either copy, the text is shown in a dialog. Copying and saving a picture don't interrupt her.
- “Forget” asks first. If another figure comes onto the ice meanwhile, the question is withdrawn and nothing is erased. After a yes, the figure before appears finished, or else the one after, or else the empty rink.
- The four buttons are disabled on an empty rink, and can still have the focus, as “Earlier” and “Later” can.
- The empty rink reads “Draw your signature here”, except while a stroke is being drawn. The near boards are painted outside the ice, so they hide none of it.

## Limits

- Figures are kept in one browser, for as long as it keeps the site's data. One that's killed may lose its last minute of saves.
- Opening a link with ten figures kept drops the oldest, without a notice.
- The notice that figures won't be kept isn't repeated while saving goes on failing.
- A link holds the stroke and not the arcs, so a later change to the fit would change the figures in links that have been sent. A figure that was kept or sent without the turn at a point close to a hairpin now has that turn. Anyone can make a link, since its checksum only guards against accidents.
- A tab that has been open since before there was a choice of ice can't read a figure on fresh ice or the pond, and clears it away when it next saves.
- A device may report a quick stroke in too few points. So may a browser that holds back those between its frames, as browsers are meant to for a page on plain HTTP. Drawing still works, but the points are joined by straight lines, which can put turns in a tight loop or cut off a sharp point.
- A palm that lands before the finger or pen stops the drawing until it's lifted.
- A stroke is flattened 0.9 m inside the boards, which can put turns in a smooth loop.
- A corner under about 80° may be missed. So are a few right angles in a hundred, if the pointer cuts across their tips or reports only whole pixels. On a phone that can happen, ever more rarely, up to about 125°.
- A shake of more than one pixel from a spot may count as turns.
- On a phone a pixel is 8 to 11 cm of ice, and a pause can leave the line a pixel out. That can tip a place that was nearly a turn, or only just one: a bend with a radius of a meter or less, a kink of 30° or more, or a corner under about 125°. So can a pause of under ten moves that ends off its spot, even on a straight line, which a few in 10,000 did.
- A round bend with a radius under about 0.2 m counts as a hairpin, so the humps of very small letters get turns. Ten m's have 38 turns, where the letters have 20 points.
- Once the mouse has left the list, it may scroll away from a row that has the focus.
- The page offers only the whole rink, though the camera can zoom.

## Stet's parts

The page uses the look, toasts and dialogs. It leaves extra/data_table, since the moves are a plain list in a fixed order, and extra/zoomable, since a drag on the rink draws. “Ice” is a row of radio buttons, and not widgets/menus' select or widgets/tabs, since all three choices stay in sight, one tap away, and switch no panel. It leaves extra/undo, since a figure that's made after going back has to keep the later ones, in order. It calls `Storage` itself, with a key for each figure. With `storage.slot`, two tabs that save at once can lose a figure, and `storage.records` isn't ready when the page opens.
