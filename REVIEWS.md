# Reviews

## 2027-01-08, at 5cfbcc2

"120–200 at 60" is one clockwise Shape sweep from 120° to 200°, 60 mm from the shaft. Each case begins with nothing saved, in Sunday Best, on Otto's neck, and was seen in the built page in Chromium.

### Bug

**Ctrl+Z straight after an entry seems to undo it, and carves the cam again instead.**

- **Input.** Carve 100–110 at 50, then 150–160 at 54, and pick Move. The lobe is 74–195, of Height 54.0. Enter a Height of 46.5, press Ctrl+Z with the focus still in the field, and then click outside the field.
- **Right answer.** The lobe is 74–195 at 54.0 again. Help lists Ctrl+Z as Undo, with no exception, and the ticket makes an entry one Undo step. At the least, that key shouldn't make a new change.
- **What it did.** On Ctrl+Z the field showed 54.0, while the cam stayed at 132–178 and 46.5. The click then changed the cam to 122–188 at 51.0, still in two parts, with "Stopped by the next lobe."
- **End does it too, with no notice.** Carve 120–200 at 60, enter an End of 140, press Ctrl+Z and click outside. Start and End are 72 and 248 again, as if it were undone, but the lobe is 55.7 mm high and not 60.

The Undo button can still bring the cam back. If the page rewrote the entry, as it does "60" to "60.0", Ctrl+Z in the field does nothing at all.

### For the owner to decide

README.md allows each of these, but they could hurt a user.

1. **A lobe that touches another can be lowered, but not raised again.** Carve 100–120 at 55, then 160–180 at 32. Give the first lobe a Height of 54.9, and then 55: it stays at 54.9, "Stopped by the next lobe." Shape leaves lobes touching whenever a hollow is cut into a lobe's ramp.
2. **Entering the Height that's shown can change the outline a lot.** Pencil 100°–140° at 59.97 mm shows 60.0. Enter 60, and both cliffs become ramps, so the lobe is 56–184.
3. **A reload drops carving on borrowed cams without asking.** Watch the toy maker's cams, enter a Height and reload.
4. **The replay leaves out a drop that a rod goes over while it's still bouncing.** Carve 150–180 at 70, then Pencil 181°–200° at 60 and 201°–290° at 40. Only the 10 mm drop at 180° is listed. The 20 mm drop at 200°, and the harder landing at 219°, have no row or number.
5. **A notch can be narrower than the roller, and still jam it.** The roller is 16 mm wide. A Pencil notch down to 30 mm is skipped at 180°–193°, and jams at 180°–195°, where it's about 12 mm wide.

### What else was tried, and held

- 858 Height entries on 212 random cams, with slides and Start and End entries among them. Outlines, fields, stops, jams and bounces all agreed with a model written for this review.
- Odd entries, and half-typed ones followed by a drag, another lobe, cam, tool or scene, Undo or "Back to mine", by mouse and by finger. Drags that end outside the picture.
- Two tabs, a link opened again during a loan, Back and Forward, keys while a dialog is open, and replacing saved cams and getting them back. Full storage gives a warning.
- Collisions between frames, in 4,000 variations on the toy maker's cams, of which 2,688 won a heart. Halfway between frames, just one of those had a graze that the page missed, under 1 unit deep on a stage of 690.
- A toy with 1,017 incidents opens in about 1 s, and takes an entry in about 0.1 s, at 360 px wide.

Other browsers, a real phone and the sounds weren't tried.
