# Written by a Skater

Draw a signature on the rink in one stroke, or type a name. The page refits it as circular arcs and turns, and a skater performs it, leaving a silver tracing and a list of her moves. Point at a move to light its mark, or click it to take her there. Escape gives up a stroke.

It's written in Stet, whose pages are experimental. It has been tried only in Chromium.

    stet run --watch    # serves the page
    stet test           # runs the tests
    stet prove          # proves the claims

## The rules

| Rule | Proved | Only tested |
|-|-|-|
| She leans toward the center of her arc. | Her edge bends the way her arc does. Along neither axis of the rink does her lean point away from the center. | That the lean is never zero and aims straight at the center, and that her body follows it. |
| Each sharp turn switches between forward and backward once. | She switches at each sharp point that was found, and nowhere else. | Finding the sharp points, and fitting the arcs. |
| She leaves each turn on the foot that she entered it on. | She's on the same foot on both sides of the point, and the row after a turn is the edge that she leaves it on. | How far past the point she stays on that foot, and that the list never ends with a turn. |
| The list matches the tracing in number and order. | Each move has one mark, in the same order. Each listed move happens, in that order, and no push or turn is left out. | That no edge is left out, where the marks lie, the turns' names, and what the page shows. |
| She pushes only where speed requires it. | She pushes just where gliding on to the next place where she may push, or to the end, would leave her below 2 m/s, and she ends no stretch slower than that. | Where those places are, and how much speed a stretch takes. From one to the next, she's never charged more than a push gives her. |

The proofs are about calls that return. That none panics is only tested.

## Choices

- A point is sharp if the line swings by about 65° or more at its tip, or makes a hairpin. One within half a meter of an end, or of the last sharp point, is smoothed over.
- A turn that keeps its bend is a three turn if its point faces into the curve that she arrives on, and a bracket if it faces out. One that changes its bend is a rocker if it faces in, and a counter if it faces out.
- Which way a point faces is judged by the half meter of drawn line on each side of it. Where those two sides lie within 20° of each other, the line can't settle it, and the point is taken to face in. So there a turn that keeps its bend is a three turn, and one that changes its bend is a rocker.
- Her arcs don't change their bend within about half a meter of a sharp point, so a wiggle at its tip doesn't rename the turn.
- She changes feet at each push, and makes every turn on one foot. She stays on that foot for at least half a meter past the point, or at least halfway to the next sharp point or the end, if that's less than a meter on.
- She may push again within a few centimeters of there, and then at least every 1.5 meters until the next turn. Once she has pushed off, she never drops below 2 m/s. So if she hasn't the speed to get through a turn and out of it, she pushes before it. She makes no push that could wait for the next place where she may push.
- The performance lingers over turns, and she's drawn larger than life.
- A stroke is 1.5 to 400 meters long. A typed name has up to ten letters, from A to Z.

Of Stet's parts, the page uses the look and toasts. It leaves extra/data_table, since the moves are a plain list in a fixed order, and extra/zoomable, since a drag on the rink draws.
