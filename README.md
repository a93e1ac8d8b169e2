# Written by a Skater

Draw a signature on the rink in one stroke, or type a name. The page refits it as circular arcs and turns, and a skater performs it, leaving a silver tracing and a list of her moves. Point at a move or tab to it to light its mark, or click it to take her there. The button under the rink pauses her, sends her on, or starts her again. “Earlier” and “Later”, beside it, step through the last ten figures. Escape gives up a stroke. “Ice” chooses fresh ice, worn ice or a pond.

The figures are kept in the browser. “Copy link”, “Save picture”, “Copy moves” and “Forget” act on the one that's on the ice.

It's written in Stet, whose pages are experimental. It has been tried only in Chromium.

    stet run --watch    # serves the page
    stet test           # runs the tests
    stet prove          # proves the claims

## The rules

| Rule | Proved | Only tested |
|-|-|-|
| She leans toward the center of her arc. | Her edge bends the way her arc does. She always leans by 2° to 31°, and straight at that arc's center, to within a millionth of a radian. | Finding which arc she's on and where its center is, and that her body and its picture follow the lean. |
| Each sharp turn switches between forward and backward once. | The stroke is cut into runs at each sharp point that was found, and nowhere else. She skates that stroke's own legs, one run after another, and switches just where a run meets the next. The list has one turn for each such point. | Finding the sharp points. That each leg lies along its run, so that she turns within 0.3 m of the point that was found. |
| The tracing follows the stroke. | | It's never more than 0.3 m from the stroke. It passes within 0.3 m of all of the stroke, except that it may cut off a spur within 0.6 m of a turn or an end. |
| She leaves each turn on the foot that she entered it on. | She's on the same foot on both sides of the point. The row after a turn is the edge that she leaves it on, so the list never ends with a turn. | How far past the point she stays on that foot. |
| The list matches the tracing in number and order. | Each move has one mark, in the same order. Each listed move happens, in that order, and no edge, push or turn is left out. A turn has the name that its bends and the way it faces call for. | Where the marks lie, judging which way a point faces, and what the page shows. |
| She pushes only where speed requires it. | She pushes just where gliding on to the next place where she may push, or to the end, would leave her below 2 m/s, unless she can coast to the end, as the next rule says. She pays in full for every meter, bend and turn, and outside that coast she ends no leg slower than 2 m/s. After a sharp point there's a place to push within about 0.6 m and before the next point, and from there one every 1.5 m or less. | That the first such place comes as soon as a turn's exit is over, and the speed that she's shown at along a leg. |
| She coasts to her stop, and never stops short. | She makes no push 2.5 m or less from the end if no turn comes after it, and she'd still be moving at the end without it. Only then does she drop below 2 m/s, and from there she stays on the same foot. She's still moving at the end of every leg. | That the performance reaches the end. |
| The ice never changes her line. | On any two ices a stroke gives the same arcs, which she skates facing the same way, and the same turns, at the same places and with the same names. A meter costs what “The ice” says below. The rules above are proved for all three ices. | That the marks of her edges and turns are the same, and how each ice looks. |
| Choosing an ice changes just that figure's ice. | The rink has the ice of the figure that's on it. In a tab's list, a choice adds, loses and moves no figure, and changes no stroke and no other figure's ice. Choosing the same ice changes nothing there. A choice that's waiting to be saved is dropped if its figure is no longer saved, or has been saved on another ice. | What the control shows, that she starts again, and saving the choice. |
| Only “Forget” or ten newer figures lose a figure. | In a tab's list, a new stroke goes after the newest, and only an eleventh drops one, the oldest. Taking in what's saved leaves a figure out only for ten newer ones, and doesn't change the rink's figure or its ice. A step goes to the next stroke back or on, wherever there is one, and changes none of them. Forgetting removes just the one on the ice, and shows the one before, or else the one after, or else none. The call that erases it is made only after a yes. | Reading and writing the browser's storage, and clearing old figures out of it. That the page keeps each figure's stroke and ice and no other, and what the buttons do. |
| A figure comes back just as it was. | A link is matched with the newest figure in the list that has its stroke and its ice, if there is one. | That a stroke and its ice are read back exactly and give the same figure, and that its link is under 16,000 characters. |
| No link, and nothing that was saved, shows a figure that breaks her rules. | A figure's text is refused if any one of its bytes is changed, or if it's cut short from less than 64 KB. A stroke that's read has a recorded length of 1.5 to 400 m. The claims above hold for any stroke. | Measuring that length, and refusing a line that's outside the boards or whose steps are too small. That a forged line doesn't panic, and what the page says. |
| The picture has the whole figure. | | Its frame, its size, and that it's the same wherever she is and on any screen, and differs on each ice. What's painted in it has only been looked at. |

The proofs are about calls that return. That none panics is only tested. Two things that they rest on are checked on every call, which panics if one is false: that the fit found arcs for each run, and that her blade is between 4 cm and about 200 m from her arc's center.

The fit is a search, so its limits, and that she holds her bend beside a point, are known only for the lines that were tried: scribbles, jerky lines, a pointer that jumps about or shuttles on the spot, and every letter. The layout is tested at 320 and 390 pixels wide, and on a phone that's on its side.

## Choices

- A point is sharp if the line swings by about 65° or more over the 0.4 m on each side of it, mostly at its tip, or makes a hairpin. If both sides curve against the point for 1.3 m, as two humps do, that's allowed for. So between arcs that long, with a radius of a meter or more, a right angle is a turn and 40° isn't, and an angle between those may be. A tip that the pointer cuts across counts for a little less, so a few such right angles in a hundred are missed. A point that's less than half a meter from an end, or from the last sharp point, may be smoothed over. If the line doubles back there, the tracing cuts across the spur.
- If the arcs that are found stray about 0.3 m from the line, as they can where it shuttles on the spot, that stretch is fitted again without the places where it lingers.
- An arc's radius is from 5 cm to 200 meters.
- A turn that keeps its bend is a three turn if its point faces into the curve that she arrives on, and a bracket if it faces out. One that changes its bend is a rocker if it faces in, and a counter if it faces out.
- Which way a point faces is judged by the half meter of drawn line on each side of it. Where those two sides lie within 20° of each other, the line can't settle it, and the point is taken to face in. So there a turn that keeps its bend is a three turn, and one that changes its bend is a rocker.
- Her arcs don't change their bend within about half a meter of a sharp point, or 0.35 m where they cut across a curl, so a wiggle at its tip doesn't rename the turn.
- She changes feet at each push, and makes every turn on one foot. She stays on that foot for at least half a meter past the point, or at least halfway to the next sharp point or the end, if that's less than a meter on.
- She may push again within a few centimeters of there, and then at least every 1.5 meters until the next turn. Once she has pushed off, she never drops below 2 m/s, except in her closing coast. So if she hasn't the speed to get through a turn and out of it, she pushes before it. She makes no push that could wait for the next place where she may push.
- If the device asks for less motion when a figure is made, it appears finished: the whole tracing, her closing pose, and the list at its first row with no row dimmed. Nothing moves until she's asked to skate, and then she performs as usual. A figure that's brought back appears in the same way, on any device.
- A new figure goes after the newest, whichever is on the ice, and only an eleventh drops one, the oldest. A tap, a refused name or a stroke that's given up adds none. A name that's typed twice is two figures.
- “Earlier” and “Later” can have the focus even when they're disabled, so that a keyboard user keeps their place. On a phone the list's panel has one height, so that the rink doesn't jump when the figure changes.
- The list scrolls to each move as she begins it, unless the pointer or the focus is on a row.
- The performance lingers over turns, and she's drawn larger than life.
- A stroke is 1.5 to 400 meters long, and one that would be longer is ended there. A typed name has up to ten letters, from A to Z, and may have spaces too.

## The ice

- Each meter takes 0.4 m²/s² from the square of her speed on fresh ice, 0.9 on worn ice and 1.8 on the pond. That changes her pushes and her feet, and never her line.
- “Ice” always shows the ice that the rink has, and a new stroke or name is skated on that. A page that opens empty has worn ice. Forgetting the last figure leaves the ice as it is.
- Choosing another ice puts the figure that's there on it, in the same place in the list, and shows it as a new one is shown. On an empty rink it changes only the ice. Choosing the same ice does nothing.
- Each figure has its own ice, which is kept with it and sent in its link. “Earlier”, “Later”, “Forget”, a reload and a link all give the rink the ice of the figure that they show. Figures and links from before there was a choice are on worn ice.
- A tab that's showing the same figure keeps the ice that it had until the figure is left. The last choice in any tab is the one that's kept, and none brings back a figure that was forgotten or dropped.
- If the browser won't save a choice, the page says that figures won't be kept. The figure has its new ice in that tab, and is still kept on its old one.
- Fresh ice is bright blue and unmarked, worn ice is dark blue and faintly scuffed, and the pond is gray-green, rough and heavily scuffed. A saved picture has the rink's ice.

## Keeping and sending

- The last ten figures outlast a reload and a closed browser, and the page opens on the newest, finished. All of a browser's tabs share one list, in the order that the figures were made, even if the clock is set back.
- No tab changes what's on another's ice. A figure that's forgotten or dropped in another tab stays on the ice until it's left, and “Earlier” and “Later” go on from where it was.
- If the browser won't save, the page says so in one notice, and keeps the figure in that tab alone. It tries again whenever a figure is made, forgotten or put on another ice, and drops no older one from the browser until that works.
- Each figure is saved apart. If one can't be read, the page says so and opens on the others, or empty if there are none. What can't be read is cleared away when a figure is next saved or forgotten.
- A link holds the stroke itself and its ice, after the `#`, in fewer than 16,000 letters, digits, `-` and `_`. Opening it, or pasting it into an open page, makes a new figure. If the same stroke is already kept on the same ice, its newest copy is performed and keeps its place. On another ice it's another figure. The link is then taken out of the address, so a reload doesn't open it again.
- Anything else after the `#` gets “This link is damaged.”, and changes nothing. So does a line that couldn't have been drawn: one that's too short, too long, nearer to the boards than she may skate, or in steps under 8 cm.
- The picture is signature.png, 2,400 pixels wide. It has the finished tracing, her closing pose and her reflection, with a small margin and no mark lit. It takes in at least 8 m across, and is never taller than it's wide.
- “Copy moves” copies the summary, and then a line for each row. If the browser refuses either copy, the text is shown in a dialog. Copying and saving a picture don't interrupt her.
- “Forget” asks first. Then the figure before appears finished, or else the one after, or else the empty rink.
- The four buttons are disabled on an empty rink, and can still have the focus, as “Earlier” and “Later” can.
- The empty rink reads “Draw your signature here”, except while a stroke is being drawn. The near boards are painted outside the ice, so they hide none of it.

## Limits

- Figures are kept in one browser, for as long as it keeps the site's data. One that's killed may lose its last minute of saves.
- A link holds the stroke and not the arcs, so a later change to the fit would change the figures in links that have been sent. Anyone can make a link, since its checksum only guards against accidents.
- A tab that has been open since before there was a choice of ice can't read a figure on fresh ice or the pond, and clears it away when it next saves.
- A round bend with a radius under about 0.2 m counts as a hairpin, so the humps of very small letters get turns. Ten m's have 38 turns, where the letters have 20 points.
- The page offers only the whole rink, though the camera can zoom.

## Stet's parts

The page uses the look, toasts and dialogs. It leaves extra/data_table, since the moves are a plain list in a fixed order, and extra/zoomable, since a drag on the rink draws. “Ice” is a row of radio buttons, and not widgets/menus' select or widgets/tabs, since all three choices stay in sight, one tap away, and switch no panel. It leaves extra/undo, since a figure that's made after going back has to keep the later ones, in order. It calls `Storage` itself, with a key for each figure. With `storage.slot`, two tabs that save at once can lose a figure, and `storage.records` isn't ready when the page opens.
