# Reviews

## 2027-01-08, at 5cfbcc2

"120–200 at 60" is one clockwise Shape sweep from 120° to 200°, 60 mm from the shaft. Each case begins with nothing saved, in Sunday Best, on Otto's neck, and was seen in the built page in Chromium.

### Bug

**Ctrl+Z straight after an entry seems to undo it, and carves the cam again instead.**

- **Input.** Carve 100–110 at 50, then 150–160 at 54, and pick Move. The lobe is 74–195, of Height 54.0. Enter a Height of 46.5, press Ctrl+Z with the focus still in the field, and then click outside the field.
- **Right answer.** The lobe is 74–195 at 54.0 again. Help lists Ctrl+Z as Undo, with no exception, and the ticket makes an entry one Undo step. At the least, that key shouldn't make a new change.
- **What it did.** On Ctrl+Z the field showed 54.0, while the cam stayed at 132–178 and 46.5. The click then changed the cam to 122–188 at 51.0, still in two parts, with "Stopped by the next lobe."
- **End does it too, with no notice.** Carve 120–200 at 60, enter an End of 140, press Ctrl+Z and click outside. Start and End are 72 and 248 again, as if it were undone, but the lobe is 55.7 mm high and not 60.

The Undo button can still bring the cam back. If the page rewrote the entry, as it does "60" to "60.0", Ctrl+Z in the field does nothing at all.

### For the owner to decide

README.md allows each of these, but they could hurt a user.

1. **A lobe that touches another can be lowered, but not raised again.** Carve 100–120 at 55, then 160–180 at 32. Give the first lobe a Height of 54.9, and then 55: it stays at 54.9, "Stopped by the next lobe." Shape leaves lobes touching whenever a hollow is cut into a lobe's ramp.
2. **Entering the Height that's shown can change the outline a lot.** Pencil 100°–140° at 59.97 mm shows 60.0. Enter 60, and both cliffs become ramps, so the lobe is 56–184.
3. **A reload drops carving on borrowed cams without asking.** Watch the toy maker's cams, enter a Height and reload.
4. **The replay leaves out a drop that a rod goes over while it's still bouncing.** Carve 150–180 at 70, then Pencil 181°–200° at 60 and 201°–290° at 40. Only the 10 mm drop at 180° is listed. The 20 mm drop at 200°, and the harder landing at 219°, have no row or number.
5. **A notch can be narrower than the roller, and still jam it.** The roller is 16 mm wide. A Pencil notch down to 30 mm is skipped at 180°–193°, and jams at 180°–195°, where it's about 12 mm wide.

### What else was tried, and held

- 858 Height entries on 212 random cams, with slides and Start and End entries among them. Outlines, fields, stops, jams and bounces all agreed with a model written for this review.
- Odd entries, and half-typed ones followed by a drag, another lobe, cam, tool or scene, Undo or "Back to mine", by mouse and by finger. Drags that end outside the picture.
- Two tabs, a link opened again during a loan, Back and Forward, keys while a dialog is open, and replacing saved cams and getting them back. Full storage gives a warning.
- Collisions between frames, in 4,000 variations on the toy maker's cams, of which 2,688 won a heart. Halfway between frames, just one of those had a graze that the page missed, under 1 unit deep on a stage of 690.
- A toy with 1,017 incidents opens in about 1 s, and takes an entry in about 0.1 s, at 360 px wide.

Other browsers, a real phone and the sounds weren't tried.

## 2027-01-08, a second look, at b7a7584

The code is the same as in the review above, so its bug is still open. This one looked elsewhere: at Shape, Pencil and Sand, the roller, the layout, links, storage and sound. Each case was seen in the built page in Chromium, and begins with nothing saved.

### Bugs

**1. In a tall, narrow window that's scrolled, the cam jumps in the middle of a stroke, and other wood is carved.**

- **Input.** Use a touch screen of 1024 × 1292 px, like a large tablet held upright. In Sunday Best, on Otto's neck, Pencil ten notches down to 32 mm, at 60°–63°, 84°–87° and so on, every 24°. The replay has ten rows. Scroll down by 176 px, which leaves the whole cam in sight, and Pencil from 30° to 50° at 55 mm.
- **Right answer.** The edge is at 55 mm from 30° to 50°, as it is after the same stroke with the page unscrolled. README.md says that Pencil draws exactly.
- **What it did.** As the stroke's jam cut the replay to one row, the cam jumped 52 px down under the finger. The page carved and saved a spike at 24°–35°, 70 mm high. With a mouse it jumped 105 px, and the spike was at 16°–30°.

Seven notches are enough. Undo brings the cam back.

**2. Sand cuts a step beside the brass plate, which can jam a cam that ran smoothly.**

- **Input.** In The Garden Gate, Shape 135–225 at 66 on Otto's neck, and 200–340 at 30 on Otto's arm. All three goals are met. On the arm, rub Sand once from 325° to 335°, a degree at a time.
- **Right answer.** The ramp is no rougher, and the crank still goes round. README.md says "Sand smooths", and the tool's hint is "Rub over a rough patch to smooth it."
- **What it did.** "A rod jams" at 342°, and no goal is met. The rise from 349° to 350°, which is 15° from the stroke, went from 0.45 mm to 1.03 mm.

It depends on the stroke: of six that were tried on that hollow, three jammed it, and another rub over the red edge freed it. The plate's other side gets a step too. On the toy maker's cam for Otto's neck in The Golden Wedding, one rub from 12° to 30° leaves a step of 1.08 mm at 11°, though that doesn't jam.

### For the owner to decide

**Shape alone can make a rod bounce, and the advice then doesn't fit.** In Sunday Best, on Otto's neck, Shape 210–250 at 60, 160–220 at 65, and 140–210 at 55. That leaves a pointed crest 2 mm above the wood after it, and a bounce at 238°, which would cost the third heart. The caption says "The rod flew off a sudden drop there. Give it a ramp to roll down", but the drop is already one of Shape's own ramps. Sand cures it. README.md promises only that Shape never jams. It happened in 3 of 1,000 random cams of three strokes.

### What else was tried, and held

- The roller's drawn track on 100 random cams with cliffs and notches, against a model written for this review. In 32,151 frames it never sank into the wood by more than the drawing's rounding, and every jam was at a steep rise. Each toy came by a link, and copying it gave the same link back.
- 600 random Shape toys, in all five scenes, run through the rules without the page. The springs always recovered by 360°, and the blamed wood was always within 16° of the roller.
- A rod that runs up a steep ramp onto a level top doesn't bounce.
- A tab that was frozen, or came back from the browser's Back cache, doesn't overwrite what another saved meanwhile. Blocked storage gives a warning, and the cams outlast a change of scene.
- Winding the crank past 360° and back, and letting go far from it. The keys after a button is disabled, on the slider and with Caps Lock, and Ctrl+Z on a Russian layout.
- The first scene's hint wins three hearts. The cam stays put during such a stroke at eight window sizes from 768 to 1920 px wide, scrolled to the bottom.
- One turn asks the browser for the tune's 24 notes and the bump's noise, in order, and for none when muted. Nobody listened.

Other browsers and a real tablet weren't tried.
