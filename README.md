# Cams for a Kiss

Carve the cams of a wooden toy, so that two long-nosed sweethearts lean, tilt and kiss without knocking each other's hats off. There are five scenes, with three hearts to win in each: for a kiss, for a long one, and for a turn with no bump or bounce.

- **Carve.** Choose one of the six cams, and drag where its edge should be. Shape cuts gentle ramps, Pencil draws exactly, and Sand smooths. The toy follows your tool, and a rise that's too steep is marked in red. A sudden drop can bounce a rod, and so can a sharp crest, even one that Shape left. Give a drop a ramp with Shape, or round a crest with Sand.
- **Move.** The fourth tool slides a lobe earlier or later, or just one side of it, and lets you type its height. See "Moving a lobe", below.
- **Turn the crank,** with the button or by winding its handle.
- **Replay.** Click a bump, jam, bounce or skipped notch to stop on its frame. A thread runs from a bump to the degree of the cam that caused it, and you can step from there.
- **Undo.** Each scene keeps its own Undo and Redo, of 200 steps, while the page is open. A loan, a link or a change of scene leaves them as they were.
- **Share.** Your cams are kept in the browser, and a link carries them to a friend. If you're stuck, each scene's hint can show the toy maker's cams. Help lists the keys.
- **Borrow.** A friend's cams and the toy maker's are on loan. Undo and Redo then reach only what you've carved on them, and "Replace mine with these" is one more step in the scene's own history, unless they're the same as yours. If they differ from how they were lent, the page asks before anything on it, or a link opened in it, drops them.

It's written in Stet, whose pages are experimental. It has been tried only in Chromium.

    stet run --watch    # serves the page, and needs Node 22.15 or later
    stet test
    stet prove

## Moving a lobe

A lobe is an unbroken run of degrees whose wood is all over 40 mm, or all under it, however it was carved. Its Start and End are its first and last degrees, and its crest is the first that's furthest from 40 mm.

- **Choose one** with Move (key 4) by pressing it, on the cam or in any lane, or with ← and → on the cam. A replay row chooses the lobe nearest the blamed wood. Picking the tool or a cam, removing a lobe, or changing the cam without Move, as by Undo, chooses the one nearest the crank's angle. Nearest is never measured across the plate, and ties go to the earlier.
- **Slide it** by dragging, or by 1° with "Earlier" and "Later", or ↓ and ↑. It keeps its outline, and leaves 40 mm behind. Lobes that touch slide together.
- **Slide one side,** from Start to the crest or from the crest to End, by dragging a handle or entering a whole number. A gap between the sides is filled level with the crest, and where they overlap, the wood nearer 40 mm is kept.
- **Enter a Height,** which is the crest's distance from the shaft, in millimeters, to one decimal place at most. The crest goes there, at the same degree, and the rest of the lobe goes up or down by the same amount. A lobe over 40 mm can be from 40.1 to 70 mm, and one under it from 30 to 39.9 mm. An entry that equals the Height that's shown changes nothing, even if the crest is between two tenths.
  - **Toward 40 mm,** wood that would pass 40 mm stops there, so the ends draw in. A lobe with two humps may part, and the part with the crest stays chosen.
  - **Away from 40 mm,** each end runs on to 40 mm by 0.45 mm a degree, even where it was a cliff, so the ends spread out.
- **The keys for Undo and Redo** work in Start, End and Height just as the buttons do. If an entry is half typed, either key only drops it.
- **"Remove lobe"** makes just that lobe 40 mm.
- **A move goes as far as it can,** and the bench says what stopped it. Lobes stay within 11°–349°, and never jump the plate. One degree of 40 mm wood stays before the next lobe, and an end that already touches one can only draw away. Start never passes End.
- **The crank pauses** where it is, unless a jam now stops it sooner, and the toy, goals and replay follow the drag. A drag saves and wins nothing until you let go, and dragging back or Escape restores the cam. Each drag, entry or press that changes the cam is one Undo step, and counts as carving on borrowed cams.

## Limits

- The roller follows the outline. A notch is "too narrow for it" when the roller rides across. One that it drops into may bounce or jam the rod, as on a real cam. So a notch that's narrower than the roller can still jam it.
- A second drop during a bounce isn't listed in the replay, since a bounce lasts until the rod is rolling again.
- A lobe that touches another can be lowered, and then can't be raised again, except by Undo.
- A performance is its frames, one to a degree. A graze that no frame shows isn't a collision.
- Hooked parts may slip through each other. That counts as a bump, and the crank goes on.
- A reload clears every scene's Undo and Redo, and ends a loan. It drops any carving on borrowed cams, without asking.
- Another tab's change to a scene's cams clears that scene's Undo and Redo, whichever scene is open here, and even during a loan.

## The rules that it keeps

The proofs hold whatever is carved. How the page draws and words their results is only tested, and so is how a pointer, a key or an entry becomes degrees or millimeters. A frame is one degree of the turn, and nothing is proved about the time between frames.

### The performance

- **A roller follows the drawn outline, so a narrow notch is skipped.**
  - Proved: A roller rests on whichever nearby wood holds it highest, and never sinks into the wood under its rod. A rod is never lower than that, and is exactly there while it's rolling. The replay lists a skipped notch once each time that a roller steps over wood that's 2 mm or more below both sides, unless a jam stops the crank short of the far side. It names that wood, and makes none up.
  - Only tested: How high a piece of wood holds a roller. That the narrowest notches are skipped, and that a roller doesn't step over the same one twice.
- **Every movement comes from a roller.**
  - Proved: Each waist, neck and arm is at the angle that its own rod gives it, except that the waists' springs can hold them back. The springs give only while the couple are pressed together, recover only where there's room, and move by at most 3° in a frame. A hat falls just when it's touched, and stays off.
  - Only tested: How hard a touch has to be to count as pressing.
- **All cams turn exactly once in a performance.**
  - Proved: Every cam is at the same angle in each frame. The frames run from 0° to 360°, unless a rod jams, which stops all six.
  - Only tested: That the motor and the handle stop there too.
- **Rods jam on steep rises, and bounce off sudden drops.**
  - Proved: A rod jams at the first steep rise that it meets, and nowhere else. It passes one only by flying over it. A rod goes where the wood or its own fall puts it, whichever is higher, and if it lands hard, it comes back with half the impact. The wood that's found for the red marks is just the wood at the steep rises.
  - Only tested: That steep means over 35°, how fast a rod falls, and how far it has to fall to land hard.
- **A kiss counts only if the lips meet before any other parts collide.**
  - Proved: Two parts touch in a frame just when there's no gap between them. The parts are lips, noses, faces, hats, chests, arms, the bouquet and the parasol. The first heart is earned exactly when the turn is finished, and lips touch lips with no other touch in that frame or before it.
  - Only tested: Each part's shape, where a pose puts it, and how wide a gap is. That no part strays far off the stage (10,000 units from its middle), which the proof takes for granted.
- **The other hearts are for a long kiss, and for no bump or bounce.**
  - Proved: Neither is earned without the first. The second is then earned exactly when a kiss that counts goes on unbroken for as many frames as asked. The third is earned exactly when nothing collides, no rod lands hard, and none is still falling fast at 360°.
  - Only tested: That the page asks for the scene's own length, and keeps the hearts.
- **The replay lists what happened.**
  - Proved: It lists every touch in the frame where it begins, the jam that stops the crank, and every bounce that the crank reaches before 360°. They're in order, and none is made up. A bounce lasts until the rod is rolling again, so a second drop in that time isn't listed.
  - Only tested: That a bounce at 360° itself is listed.
- **The replay connects each bump to the wood that's responsible.**
  - Proved: A bump or a kiss is blamed on a rod that moved, at the wood that its roller was on or had last rolled on. If rods ever closed the gap between the two parts, the blamed move is in the latest frame in which they did, up to the touch. No other rod's move in that frame closed it more.
  - Only tested: How much a move closes a gap, and which rod is blamed where none closes it alone. That planing the blamed wood away removes a bump.
- **The sweethearts begin apart.**
  - Proved: Nothing can change the wood under a cam's brass plate, and every rod is at rest at 0°. Until a rod moves, nobody moves and nothing touches.
  - Checked as the page is built: That each scene's two figures stand apart at rest.

It's also proved that working out a performance and listing its incidents never panic.

### The tools

- **A stroke or a drag works on the wood that you point at, however the page is scrolled.**
  - Only tested: That the cam or the lane stays put from press to release, with each tool, in windows of random sizes and scrolls.
- **A cam that's made from a blank with Shape, Sand and Move alone never jams.**
  - Proved: Such a cam's edge nowhere climbs or drops by more than 0.45 mm in a degree, even after a Height or a removal, and no such edge jams a rod.
  - Only tested: Where a stroke puts the edge.
- **Sand never roughens a cam.**
  - Proved: It changes only wood that's under 24° from where it's used. It leaves no step there, from one degree to the next, that's steeper than the steepest that was there, counting the steps onto the plate.
  - Only tested: That it does smooth cliffs and crests, and how quickly.
- **A slide never changes a lobe's shape.**
  - Proved: The lobe keeps its outline, and so do any that touch it. Sliding back gives exactly the cam that you had.
  - Only tested: That a drag is worked out from the cam as it began.
- **Move never merges lobes, or changes any but those that it moves or removes.**
  - Proved: After a slide, a handle's move, a Height or a removal, every other lobe is still a lobe of its own, with its outline. It's also where it was, unless it touches a lobe that was slid, and so went along. A slide leaves 40 mm behind, and changes no other wood. A handle slides just its own side, as "Moving a lobe" describes. A removal makes just that lobe 40 mm.
  - Only tested: That the page moves the lobe that it marks. That it's a real lobe of that cam is checked on every move.
- **A Height moves all of a lobe by the same amount.**
  - Proved: All of the lobe's wood goes as far as the crest, except that wood that would pass 40 mm stops there. Away from 40 mm, each end runs on by 0.45 mm a degree. No other wood changes. The crest stays at its degree, and on its side of 40 mm.
  - Only tested: That the part with the crest stays chosen on the page, when a lobe parts. That entering the Height that's shown changes nothing.
- **A move goes as far as it can.**
  - Proved: A slide or a handle goes the whole way, unless the lobe is right up against the plate or the next lobe, or Start has met End. A Height does too, unless the crest is at the end of its range, or a ramp has no more room before the plate or the next lobe. A move that stops names which of these it was. None goes too far or the opposite way, and an end that goes outward still has a degree of 40 mm wood in front of it.
  - Only tested: That the plate and the next lobe never stop a handle that's going inward.
- **The nearest lobe is chosen.**
  - Proved: A cam's lobes are all found, in order, and none is made up. The one that's picked for an angle is the nearest, or the earlier of two that are as near.
  - Only tested: That nearness isn't measured across the plate, when the page chooses again, and from which angle.
- **The keys for Undo and Redo never lead to a new change to a cam.**
  - Only tested: That they agree with a plain model in all three fields, with entries made and half typed, and that leaving a field afterward changes nothing.
- **Nothing on the page drops carving on borrowed cams without asking.** A reload does drop it, and doesn't ask.
  - Proved: Opening a scene, borrowing cams and giving them back all go through the same piece of code.
  - Only tested: That it asks just when the borrowed cams have changed, and does as it's told.

### The rest

That every scene can be won is only tested, and so are Pencil, the advice for a jam or a bounce, what a move does to the crank and the hearts, saving and links. Undo and Redo are compared with a plain model, through loans, links, changes of scene and a second tab. Nobody has listened to the sounds, and no test checks them.

## Where the brief is silent

- A jam stops the crank. That's an unfinished turn, and wins nothing, even after a kiss.
- Hearts are kept whenever your own cams earn them with the crank at 360°, however it got there.
- The waists are sprung. Figures that the cams press together are both held back to where they touch, so a waist can lean less than its rod asks. A hat that's touched falls off, and that counts as a collision.
- Touches are looked for once in each degree, and only between the two figures. Lips that meet in the same frame as a collision are too late.
- A bump or a kiss is traced to the rod whose move in that frame closed the gap most, at the wood that its roller touches. If the rod is in the air, it's the edge that it flew off. What the sprung waists do in answer counts, so a rod that draws one part back, and lets the springs push two others together, is responsible. If rods closed the gap only by moving together, it's the one that would be missed most.
- The springs move by at most 3° in a frame, so they can still be catching up with an earlier move. Only where no rod's move in a frame closed the gap, even through the springs, does the replay look back to the latest frame in which one did. The wood that it names is then where that roller was, and its rod may have stopped since. If no move ever closed that gap, it's the last rod to move, or of several, the one that moved furthest. No toy is known to need that.
- Shape's ramps end at the brass plate, and a press of Shape over the plate carves nothing. Where a gentle ramp from the plate can't reach the pointer, Shape brings the edge as near to it as such a ramp can, cutting through any cliff on the way. The keys carve by the same rule. Pencil can draw a cliff anywhere but on the plate.
- With Move, a press takes a lobe anywhere in its degrees, or just beside them, and pauses the crank without turning it. A click on a lane's bare wood turns the crank there, as with any tool. ← and → stop at the first and last lobes.
- A crank that a jam pushes back during a drag comes forward again if you drag back or press Escape. Once you let go, it stays.
- An entry is digits, with or without a sign. A Height may have a point too, with one digit after it at most, so "62." is read and "62.50" isn't. A comma will do for the point, since some phones' keypads have only that. An entry that's out of range goes as far as it can.
- A Height stops where either end's ramp would run out of room, at the plate or a degree short of the next lobe. That may be between two tenths, and the field shows the nearer. So a lobe can't go away from 40 mm at all if it touches another, or has a cliff with no room for its ramp. An entry that leaves the crest where it is cuts no ramps.
- Entering the Height that's shown doesn't pause the crank. If it's spelled another way, it takes away an earlier notice.
- A lobe that was carved within 0.1 mm of 40 mm may show a Height of 40.0. An entry toward 40 mm leaves it as it is, since no move goes the opposite way.
- A half-typed entry takes effect when you leave its field, and is dropped if a finger chooses another lobe first. Text that's exactly the lobe's own value isn't half typed. The browser's own undo and redo do nothing in those fields.
- From a press on the cam or in a lane to its release, every panel keeps its height, so the wood stays under the pointer. What outgrows its panel meanwhile, such as a longer replay, is cut short until then. The wheel and the keys don't scroll the page in the middle of a stroke or a drag.
- In a narrow window, picking Move puts the lanes above the replay.
- The keys carve at the roller. Where a jam holds it back, a chisel shows their place, and the arrows can take that on to the red edge.
- Each incident's number is on the cam that caused it, with a line to its wood. Up to twelve on a cam are clear of each other and of the red edge, though in a tight crowd one's line can run under another. Any more may overlap. The one on show is larger, darker and on top, so it's always clear.
- Rods fall by degrees of the crank and not by seconds, so a performance is the same at any speed.

## The code

site/src/rules has the mechanism, with no vars or views. Read it in this order: cam, roller, rod, figure, contact, performance, verdict, blame, incidents. The tools are in carving, lobes, moving and height. Its folder lemmas has the two long proofs about a roller's geometry, which aren't built into the page. The page's state is in site/src, and its drawings are in site/src/views.

It uses Stet's look, icons, tabs, dialog, toasts, tooltips, shortcuts and extra/undo. It leaves out extra/gestures, which pans and zooms where this page needs the pointer's place on a cam, and extra/panes, since the stage and the cam have fixed proportions. A lobe's handles aren't widgets/range_slider, which is straight, and has no body to drag between its thumbs.
