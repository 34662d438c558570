# Cams for a Kiss

This web page is a puzzle about a wooden toy. You carve the toy's cams so that two long-nosed sweethearts, Otto and Pia, lean, tilt and kiss without knocking each other's hats off. There are five scenes, with three hearts to win in each.

A **cam** is a shaped wheel that lifts a rod as it turns, by a **roller** that runs on its edge. The toy has six cams on one shaft, for each figure's waist, neck and arm. One turn of the crank, from 0° to 360°, is a **performance**, and each degree of it is a **frame**. The **replay** lists what happens in it.

You carve one cam at a time, on the **bench**. An uncarved cam is a **blank**, whose edge is 40 mm from the shaft all the way round. A brass **plate** covers the 10° on each side of 0°, and can't be carved. A **lobe** is an unbroken run of degrees whose wood is all over 40 mm, or all under it, and its **crest** is the first of those degrees that's furthest from 40 mm.

There are four tools. **Shape** cuts gentle ramps, **Pencil** draws exactly, **Sand** smooths, and **Move** changes when a lobe comes and how high it is. Below the toy, each cam is also drawn unrolled, in a **lane**.

## Start it, and win the first scene

The page is written in Stet, whose pages are experimental, and it has been tried only in Chromium. Run this command, which needs Node 22.15 or later, and open the address that it prints.

    stet run --watch

With nothing saved, the page opens in The Garden Gate. Otto leans in on cue, but his neck cam is a blank, so his head doesn't tilt.

1. The replay has one row, "Otto’s nose bumps Pia’s face", at 129°. Click it, and the toy stops at the bump.
2. On the bench, click the tab "Otto’s neck". Then click once below the cam, anywhere between 150° and 210°, about halfway from its edge to the outer ring. Shape raises a lobe there.
3. Click "Move". Enter a Height of 66, then a Start of 73, and then an End of 287, and press Enter after each. Otto's head now stays back for as long as he leans.
4. The replay's only row is now "A kiss!", at 144°, and the second goal says "So far it lasts for 73°."
5. Click "Turn the crank". At 360°, the caption says "The end · 3 of 3 hearts", and "A long, true kiss, and not a hat out of place."

Typing the numbers makes the result exact, but it's quicker to draw. One drag with Shape, from 135° to 225° at 66 mm from the shaft, carves the same cam. Each scene has a hint, which can show you the toy maker's cams, and Help lists the keys.

## What is proved, and what is only tested

A proof holds whatever is carved, and a test tries only some cases. `stet prove` checks the proofs, and `stet test` runs the tests, which include the example above. This is the outline. In "The rules", below, each proved rule is marked and given in full.

These things are proved:

- The rollers follow the cams, all six cams turn together, and nothing but the rods and the waists' springs moves the figures.
- A rod jams only at a steep rise, and bounces when it lands hard.
- A kiss counts only if the lips meet before any other parts collide, and a performance earns just the hearts that the rules give it.
- The replay makes nothing up, and it blames each bump on wood that moved a rod.
- A cam that's made from a blank with Shape, Sand and Move alone never jams, and Sand never roughens a cam.
- Move goes as far as it can, and never merges lobes or changes the outline of any but the one that it works on.
- Working out a performance and listing its incidents never panic.

These things are only tested:

- The measurements that the proofs build on are tested, such as how high wood holds a roller, what counts as steep, and the shapes of the figures' parts.
- So is all that lies between you and the proved rules: how a pointer, a key or an entry becomes degrees or millimeters, and how the page draws and words the results.
- So are where a stroke puts the edge, the advice for a jam or a bounce, and that every scene can be won.
- So are saving, links, borrowed cams, Undo and Redo. Undo and Redo are compared with a plain model, through loans, links, changes of scene and a second tab, and so are their keys in the three fields.

Nothing is proved about the time between frames. Nobody has listened to the sounds, and no test checks them.

## The rules

SPEC.md is the owner's brief, and these rules also settle what it leaves open. A point is proved only if it begins with **Proved**.

### The crank

- You can turn the crank with its button, or by winding its handle. Either way, it stops at the end of the turn, or at a jam.
- **Proved:** Every cam is at the same angle in each frame. The frames run from 0° to 360°, unless a rod jams, which stops all six.

### Rollers and notches

- **Proved:** A roller rests on whichever nearby wood holds it highest, and never sinks into the wood under its rod. A rod is never lower than that, and is exactly there while it's rolling.
- A notch is "too narrow for it" when the roller rides across, as it does over the narrowest. One that it drops into may bounce or jam the rod, as on a real cam. So a notch that's narrower than the roller can still jam it.
- **Proved:** The replay lists a skipped notch once each time that a roller steps over wood that's 2 mm or more below both sides, unless a jam stops the crank short of the far side. It names that wood, and makes none up.
- A roller doesn't step over the same notch twice.

### Jams and bounces

- A rise is steep if it's over 35°, and it's marked in red.
- **Proved:** A rod jams at the first steep rise that it meets, and nowhere else. It passes one only by flying over it. The wood that's found for the red marks is just the wood at the steep rises.
- **Proved:** A rod goes where the wood or its own fall puts it, whichever is higher. If it lands hard, it comes back with half the impact.
- A hard landing takes a fall of about 2 mm. Rods fall by degrees of the crank and not by seconds, so a performance is the same at any speed.
- A sudden drop can bounce a rod, and so can a sharp crest, even one that Shape left. Give a drop a ramp with Shape, or round a crest with Sand.

### The figures

- **Proved:** Nothing can change the wood under the plate, and every rod is at rest at 0°. Until a rod moves, nobody moves and nothing touches.
- Each scene's figures stand apart at rest, which is checked as the page is built.
- **Proved:** Each waist, neck and arm is at the angle that its own rod gives it, except that the waists' springs can hold them back. The springs give only while the couple are pressed together, recover only where there's room, and move by at most 3° in a frame.
- Figures that are pressed together are both held back to where they touch. How hard a touch has to be to count as pressing is only tested.
- **Proved:** Two parts touch in a frame just when there's no gap between them. The parts are lips, noses, faces, hats, chests, arms, the bouquet and the parasol. A hat falls just when it's touched, and stays off.
- Each part's shape, where a pose puts it, and how wide a gap is are only tested. The proof takes for granted that no part strays 10,000 units from the middle of the stage, which is tested too.
- Touches are looked for once in each frame, and only between the two figures. So a graze that no frame shows isn't a collision.
- A touch on a hat counts as a collision. Hooked parts may slip through each other, which counts as a bump, and the crank goes on.

### Hearts

- **Proved:** The first heart is earned exactly when the turn is finished, and lips touch lips with no other touch in that frame or before it. Neither of the others is earned without it. So a jam wins nothing, even after a kiss, and lips that meet in the same frame as a collision are too late.
- **Proved:** The second is then earned exactly when a kiss that counts goes on unbroken for as many frames as are asked. The third is earned exactly when nothing collides, no rod lands hard, and none is still falling fast at 360°.
- Each scene asks for its own length of kiss.
- Hearts are kept whenever your own cams earn them with the crank at 360°, however it got there.

### The replay

- Click a bump, a jam, a bounce or a skipped notch to stop on its frame. A thread runs from a bump to the degree of the cam that caused it, and you can step from there.
- **Proved:** The replay lists every touch in the frame where it begins, the jam that stops the crank, and every bounce that the crank reaches before 360°. They're in order, and none is made up. A bounce lasts until the rod is rolling again, so a second drop in that time isn't listed.
- A bounce at 360° itself is listed too.
- Each incident's number is on the cam that caused it, with a line to its wood. Up to twelve on a cam are clear of each other and of the red edge, though in a tight crowd one's line can run under another. Any more may overlap. The one on show is larger, darker and on top, so it's always clear.

### Which wood is blamed

- **Proved:** A bump or a kiss is blamed on a rod that moved, at the wood that its roller was on. If the rod was in the air, it's the edge that it flew off.
- **Proved:** If rods ever closed the gap between the two parts, the blamed move is in the latest frame in which they did, up to the touch. No other rod's move in that frame closed it more.
- That's an earlier frame than the touch's only where the springs are still catching up. The wood that's named is then where that roller was, and its rod may have stopped since.
- How much a move closes a gap includes what the springs do in answer. So a rod that draws one part back, and lets the springs push two others together, is responsible.
- If rods closed the gap only by moving together, the one that would be missed most is blamed. If no move ever closed it, it's the last rod to move, or of several, the one that moved furthest. No toy is known to need that.
- Tests check that planing the blamed wood away removes a bump.

### Shape, Pencil and Sand

- Choose a cam, and drag where its edge should be. That's a stroke, and the toy follows it.
- Shape cuts gentle ramps. They end at the plate, and a press over the plate carves nothing. Where a gentle ramp from the plate can't reach the pointer, Shape brings the edge as near to it as such a ramp can, cutting through any cliff on the way.
- Pencil draws exactly, and can draw a cliff anywhere but on the plate.
- Sand smooths cliffs and crests. That it does, and how quickly, is only tested.
- **Proved:** Sand changes only wood that's under 24° from where it's used. It leaves no step there, from one degree to the next, that's steeper than the steepest that was there, counting the steps onto the plate.
- **Proved:** A cam that's made from a blank with Shape, Sand and Move alone never jams. Its edge nowhere climbs or drops by more than 0.45 mm in a degree, whatever Move has done to it, and no such edge jams a rod.
- The arrow keys carve by the same rules, at the roller. Where a jam holds that back, a chisel shows their place, and the arrows can take it on to the red edge.

### Choosing a lobe

Move (key 4) works on one lobe, however that was carved. The lobe's Start and End are its first and last degrees.

- Press a lobe to choose it, on the cam or in any lane. A press takes it anywhere in its degrees, or just beside them, and pauses the crank without turning it. A click on a lane's bare wood turns the crank there, as with any tool.
- On the cam, ← and → choose a lobe, and stop at the first and the last.
- A replay row chooses the lobe that's nearest the blamed wood. Picking the tool or a cam, removing a lobe, or changing the cam without Move, as by Undo, chooses the one that's nearest the crank's angle. Nearness is never measured across the plate.
- **Proved:** A cam's lobes are all found, in order, and none is made up. The one that's picked for an angle is the nearest, or the earlier of two that are as near.
- The page moves the lobe that it marks. That it's a real lobe of that cam is checked on every move.

### Sliding and removing a lobe

- Slide a lobe by dragging it, or by 1° with "Earlier" and "Later", or with ↓ and ↑.
- **Proved:** A lobe that slides keeps its outline, and any that touch it go along and keep theirs. It leaves 40 mm behind, and changes no other wood. Sliding back gives exactly the cam that you had.
- Slide one side, from Start to the crest or from the crest to End, by dragging a handle or by entering a whole number.
- **Proved:** Just that side slides. A gap between the sides is filled level with the crest, and where they overlap, the wood that's nearer 40 mm is kept.
- **Proved:** A lobe or a side goes the whole way, unless it's right up against the plate or the next lobe, or Start has met End. So lobes stay within 11°–349°.
- No drag jumps the plate. An end that already touches another lobe can only draw away, and the plate and the next lobe never stop a handle that's going inward.
- **Proved:** "Remove lobe" makes just that lobe 40 mm.

### A lobe's Height

A lobe's Height is its crest's distance from the shaft, in millimeters.

- A lobe over 40 mm can be given a Height from 40.1 to 70, and one under it from 30 to 39.9.
- Its entry may have a point, with one digit after it at most, so "62." is read and "62.50" isn't. A comma will do for the point, since some phones' keypads have only that.
- **Proved:** The crest stays at its degree, and on its side of 40 mm. All of the lobe's wood goes as far as the crest does, except that wood that would pass 40 mm stops there. So toward 40 mm, the ends draw in.
- **Proved:** Away from 40 mm, each end runs on to 40 mm by 0.45 mm a degree, even where it was a cliff, so the ends spread out. No other wood changes, and an entry that leaves the crest where it is cuts no ramps.
- A lobe with two humps may part, and the part with the crest stays chosen.
- **Proved:** The crest goes the whole way, unless it's at the end of its range, or either end's ramp has no more room before the plate or the next lobe.
- It may stop between two tenths, and the field then shows the nearer.
- A lobe can't go away from 40 mm at all if it touches another, or has a cliff with no room for its ramp. So one that touches another can be lowered, and then can't be raised again, except by Undo.
- Entering the Height that's shown changes nothing, even if the crest is between two tenths, and it doesn't pause the crank. If it's spelled another way, it takes away an earlier notice.
- A lobe that was carved within 0.1 mm of 40 mm may show a Height of 40.0. An entry toward 40 mm leaves it as it is.

### Whatever Move does

- **Proved:** Every other lobe is still a lobe of its own, with its outline. It's also where it was, unless it went along with a slide.
- **Proved:** No move goes too far or the opposite way, and one that stops short names what stopped it. An end that goes outward still has a degree of 40 mm wood in front of it.
- The bench says what stopped a move.
- The crank pauses where it is, unless a jam now stops it sooner.
- The toy, the goals and the replay follow a drag, which is worked out from the cam as it began. It saves and wins nothing until you let go, and dragging back or pressing Escape restores the cam.
- A crank that a jam pushes back during a drag comes forward again if you drag back or press Escape. Once you let go, it stays.

### Typing in the fields

- An entry is digits, with or without a sign. One that's out of range goes as far as it can.
- A half-typed entry takes effect when you leave its field, and is dropped if a finger chooses another lobe first. Text that's exactly the lobe's own value isn't half typed.
- The keys for Undo and Redo work in the three fields just as the buttons do, but if an entry is half typed, either key only drops it. They never lead to a new change to a cam, even when you then leave the field. The browser's own undo and redo do nothing there.

### Undo and Redo

- Each stroke, drag, entry or press that changes a cam is one step.
- Each scene keeps its own Undo and Redo, of 200 steps. Borrowing cams, opening a link or changing the scene leaves them as they were, and a reload clears them all.
- Another tab's change to a scene's cams clears that scene's Undo and Redo, whichever scene is open here, and even while you're borrowing.

### Saving, sharing and borrowing

- Your cams are kept in the browser, and a link carries them to a friend.
- A friend's cams and the toy maker's are on loan. Undo and Redo then reach only what you've carved on them, and a change by Move counts as carving.
- "Replace mine with these" is one more step in the scene's own history, unless they're the same as yours.
- If borrowed cams differ from how they were lent, the page asks before anything on it, or a link that's opened in it, drops them. That it asks just then, and does as it's told, is only tested.
- **Proved:** Opening a scene, borrowing cams and giving them back all go through the one piece of code that asks.
- A reload ends a loan, and drops any carving on the borrowed cams without asking.

### Keeping the page still

- From a press on the cam or in a lane to its release, every panel keeps its height, so the wood stays under the pointer however the page is scrolled. That's tested with each tool, in windows of random sizes and scrolls.
- What outgrows its panel meanwhile, such as a longer replay, is cut short until the release.
- The wheel and the keys don't scroll the page in the middle of a stroke or a drag.
- In a narrow window, picking Move puts the lanes above the replay.

## The code

site/src/rules has the mechanism, with no vars or views. Read it in this order: cam, roller, rod, figure, contact, performance, verdict, blame, incidents. The tools are in carving, lobes, moving and height. Its folder lemmas has the two long proofs about a roller's geometry, which aren't built into the page.

The page's drawings are in site/src/views, and its state is in site/src. Only a var's own file can change it, and these are the files that a change to a cam goes through.

| File | What it has |
|-|-|
| workshop | The scene, the six cams on the shaft, and any loan |
| selection | The cam on the bench, the tool, and the chosen lobe |
| pointer | The stroke or the drag that's going on |
| edits | The changes that a key, a button or an entry makes all at once |
| entries | What's half typed in a field |
| history | Undo and Redo |
| shelf | What's saved, and the news from other tabs |

Each file of tests has one subject. The steps that the page's tests share are in gestures.tests, and the sample cams are in rules/samples.tests.

The page uses Stet's look, icons, tabs, dialog, toasts, tooltips, shortcuts and extra/undo. It leaves out extra/gestures, which pans and zooms where this page needs the pointer's place on a cam, and extra/panes, since the stage and the cam have fixed proportions. A lobe's handles aren't widgets/range_slider, which is straight, and has no body to drag between its thumbs.
