# Cams for a Kiss

Carve the cams of a wooden toy, so that two long-nosed sweethearts lean, tilt and kiss without knocking each other's hats off. There are five scenes, with three hearts to win in each: for a kiss, for a long one, and for a turn with no bump or bounce.

- **Carve.** Choose one of the six cams, and drag where its edge should be. Shape cuts gentle ramps, Pencil draws exactly, and Sand smooths. The toy follows your tool, and a rise that's too steep is marked in red.
- **Turn the crank,** with the button or by winding its handle.
- **Replay.** Click a bump, jam, bounce or skipped notch to stop on its frame. A thread runs from a bump to the degree of the cam that caused it, and you can step from there.
- **Share.** Your cams are kept in the browser, and a link carries them to a friend. If you're stuck, each scene's hint can show the toy maker's cams. Help lists the keys.

It's written in Stet, whose pages are experimental. It has been tried only in Chromium.

    stet run --watch    # serves the page, and needs Node 22.15 or later
    stet test
    stet prove

## The rules that it keeps

| Rule | Proved | Only tested |
|-|-|-|
| Every movement comes from a roller on the drawn outline, so a narrow notch is skipped. | A roller rests on whichever nearby wood holds it highest, and never sinks into the wood under its rod. In every frame, each rod is at or above that height, and exactly at it while it's rolling. | How high a piece of wood holds a roller, which is compared with the drawn polygon. That notches are skipped, and that each rod bends its own joint. |
| All cams turn exactly once in a performance. | Every cam is at the same angle in each frame. The frames run from 0° to 360°, unless a rod jams, which stops all six. | That the motor and the handle stop there too. |
| Rods jam on steep rises, and bounce off sudden drops. | In a single step, a rod jams exactly when it meets a rise that's over the limit. Otherwise it goes where the wood or its own fall puts it, whichever is higher. | Joining those steps into a turn, that the limit is 35°, and when and how high a rod bounces. |
| A kiss counts only if the lips meet before any other parts collide. | Of the touches that were found: the first heart is earned exactly when the turn is finished and lips touch lips with no other touch in that frame or before it. No heart is earned without that one, and a turn with any collision isn't flawless. | Finding the touches, and how long a kiss lasts. |
| The replay connects each bump to the wood that's responsible. | Nothing. | All of it, including that planing the blamed wood away removes a bump. |
| A cam that's carved from a blank with Shape alone never jams. | If an edge nowhere climbs or drops by more than 0.45 mm in a degree, that's still so after any stroke of Shape. | That the edges it leaves are gentle enough for a roller, and where a stroke puts the edge. |
| The sweethearts begin apart. | Nothing can change the wood under a cam's brass plate. | That this keeps the rods at rest at 0°. |

That every scene can be won is only tested, and so are Pencil, Sand, saving, links and all that the page draws. Nobody has listened to the sounds, and no test checks them.

## Where the brief is silent

- A jam stops the crank. That's an unfinished turn, and wins nothing, even after a kiss.
- The waists are sprung. Figures that the cams press together are both held back to where they touch, so a waist can lean less than its rod asks. A hat that's touched falls off, and that counts as a collision.
- Touches are looked for once in each degree, and only between the two figures. Lips that meet in the same frame as a collision are too late.
- A bump or a kiss is traced to the rod whose move in that frame closed the gap most, at the wood that its roller touches. If the rod is in the air, it's the edge that it flew off. What the sprung waists do in answer counts, so a rod that draws one part back, and lets the springs push two others together, is responsible. If rods closed the gap only by moving together, it's the one that would be missed most.
- The springs move by at most 3° in a frame, so they can still be catching up with an earlier move. Only where no rod's move in a frame closed the gap, even through the springs, does the replay look back to the latest frame in which one did. The wood that it names is then where that roller was, and its rod may have stopped since.
- Shape's ramps end at the brass plate, and a press of Shape over the plate carves nothing. Where a gentle ramp from the plate can't reach the pointer, Shape brings the edge as near to it as such a ramp can, cutting through any cliff on the way. The keys carve by the same rule. Pencil can draw a cliff anywhere but on the plate.
- Rods fall by degrees of the crank and not by seconds, so a performance is the same at any speed.

## The code

site/src/rules has the mechanism, with no vars or views. Read it in this order: cam, roller, rod, figure, contact, performance, verdict, blame. The page's state is in site/src, and its drawings are in site/src/views.

It uses Stet's look, icons, tabs, dialog, toasts, tooltips, shortcuts and extra/undo. It leaves out extra/gestures, which pans and zooms where this page needs the pointer's place on a cam, and extra/panes, since the stage and the cam have fixed proportions.
