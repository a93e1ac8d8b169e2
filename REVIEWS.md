# Reviews

## 2027-01-09, at e3b2e68

### What I tried

- **The built page, in Chromium,** by mouse, touch and keyboard, from 320 to 1,920 pixels wide. I tried reloads, Back with and without the page cache, storage that's really full or blocked, damaged and forged links, odd names, and Escape. I looked at a saved picture of each ice. I didn't try two tabs, or another browser.
- **The proved rules, read back from the page's list,** for 300 random links on all three ices. Feet, directions, edges, counts and the turns' names all held.
- **The fit, in tests that I didn't commit:** 2,500 random names, 12,000 shrunk to whole pixels, 20,000 curls and 20,000 shuttles. Each kept to README.md's 0.3 m, had its moves in order, and was read back exactly from its text.
- **The largest figures.** Three of 360 to 400 m each opened in under 0.6 s. One with 516 turns fell to 19 frames a second near its end.

### Bugs, worst first

All three are small, or take unusual conditions.

1. **Forgetting a figure to make room doesn't save the one that's waiting, and a reload loses both.**
   - Input: type "Emma". Fill the rest of the site's localStorage under other keys. Type "Tom", which gets the warning that figures won't be kept. Press "Earlier", forget Emma, and reload.
   - Right: the page opens on Tom. README.md says that saving is tried again whenever a figure is forgotten, and Tom needs less room than Emma freed. Typing "Tom" again after the reload does save him.
   - Seen: nothing is stored after the Forget, and the page opens on an empty rink.
2. **A sharp point 0.6 m after another can get no turn, so she skates the rest facing the wrong way.**
   - Input: draw slowly, with a pointer event every 2 cm, along a line that rises to the right at 30° through the rink's center. Go from 2 m before the center to the center, straight back for 0.6 m, and then on to 1.5 m past the center.
   - Right: two turns, ending forward. Each sharp point switches her once, and README.md excuses only one that's less than half a meter from the last.
   - Seen: one turn, and the last row is "Left backward inside, 1.5 m, counterclockwise". Of twelve starts from 2 to 2.22 m before the center, six lost the turn. A level line, and mouse strokes on whole pixels, kept both. In tests at random angles, one in five lost it at 0.6 m, one in twenty at 0.7 m, and none at 0.9 m.
3. **"Forget it" can erase another figure than the one that it asked about.**
   - Input: type "Emma". Draw a stroke, and keep the mouse button down. Tab to "Forget", and press Enter. Let go of the button, and click "Forget it".
   - Right: the new stroke isn't erased, since the question was asked about Emma. A link that's pasted in at that moment withdraws the question.
   - Seen: the stroke becomes a figure behind the dialog, and is erased for good. Emma stays. A second finger on a touch screen couldn't bring this about.

### For the owner to decide

- **A link can cost a signature.** With ten figures kept, opening a link drops the oldest without a word, and forgetting the link's figure doesn't bring it back. That follows the rule, but here it's someone else's figure that pushes it out.
- **Full storage is reported only once.** With ten figures kept and no room, I typed "Tom", dismissed the warning, and typed "Ben". Ben wasn't saved, and nothing said so. Dropping the oldest would have made room.
- **A figure that can't be read is deleted at the next save.** I stored one with an ice that the page doesn't know, and typing a name erased it. README.md gives this for tabs from before the choice of ice, and it would happen again with any new ice.
- **A trembling finger makes turns.** On a phone 390 pixels wide, one pixel is just over the 8 cm that's ignored. A straight line that paused for ten one-pixel trembles got 2 turns, and 4 for twenty. These were simulated touches, and a real phone may filter them.
- **Some plain corners get no turn,** as README.md allows. In tests of slow drawing, 9 in 100 right angles were missed at the tip of an arch whose sides have a radius of 1 m. So were 79 in 100 corners of 70° between straight sides.

## 2027-01-09, at cd704e7

This one looks where the review above didn't. The code is the same, so that one's findings stand.

### What I tried

- **Two real tabs, in Chromium.** I made figures in turn and in the same millisecond, chose different ices for one figure, forgot a figure that the other tab was showing, and froze a tab. I also closed the browser and restored its session. No figure was lost, and none changed its ice unasked.
- **The lean, read back from what's painted,** in 6,973 frames of three names, one on each ice. Her skating leg always leaned straight at the center of the groove under it, by 2.3° to 31°.
- **Drawing at a hand's real speed,** by mouse and by touch. I also tried a pen, a resting palm, a second mouse button, and letting go outside the rink.
- **12,000 other lines, in tests that I didn't commit:** filled dots, coils, spirals, hatching, quick handwriting and loops over the boards. Each kept to README.md's 0.3 m, was read back exactly, and had every row lead to its own move.
- **Copying and links:** a page on plain HTTP, a clipboard that refuses, and links with odd paths and queries. Holding Enter down makes one figure, and forgets none.
- I didn't try a real phone, or another browser. Every touch was simulated.

### Bugs, worst first

1. **Smooth loops get turns when they're drawn quickly.**
   - Input: on a phone 390 pixels wide, draw six loops like a joined-up "llllll" in 1.2 s, with 120 or 240 touch points a second. In meters from the rink's center, x = −9 + 3s + 1.5 sin 2πs and y = −3 cos 2πs, for s from 0 to 6. Send the points on time, without waiting for the page to take each one.
   - Right: 87 m · 6 edges · 0 turns · 6 pushes, which the very same points give when they're sent over 7.2 s. The line has no sharp point. Its tightest radius is 0.35 m, and README.md counts a round bend as a turn only under about 0.2 m. The browser received every point, and the page itself says "Loops become edges".
   - Seen: 10 of 13 tries had from 1 to 6 turns. In one, with 86 m · 10 edges · 4 turns · 6 pushes, four loops had pointed tops and a bracket each, and she skated long stretches backward. The figure is saved that way. There were no turns at 1.5 s, with rounder loops (2 in place of 1.5), or by mouse on a wide screen.
2. **The list scrolls away from the row that has the focus, once the mouse has crossed it.** This one is small.
   - Input: at 1,280 by 800, type "Dorothy", and tab to row 2 while she skates. Move the mouse onto the list and off it again, without a click, and wait 16 s.
   - Right: the list stays still, as it does if the mouse is left alone. README.md says that it scrolls "unless the pointer or the focus is on a row".
   - Seen: it followed her for 590 pixels. Row 2 still had the focus, and was out of sight.

### For the owner to decide

- **A palm that lands first stops all drawing.** With one touch resting on the rink, a 24 m stroke by a finger or a pen drew nothing. When the palm was lifted, the page said "Hold down and draw a longer line for her to skate." A palm that lands second does no harm. A real tablet may filter palms out.
- **A smooth loop that runs over the boards can get turns.** A circle with a radius of 2 m got one turn when it went 0.5 m over the far boards, and two when it went 1 m over. README.md doesn't say that a stroke is flattened 0.9 m inside the boards, or that this can make sharp points.
