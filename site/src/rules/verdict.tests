import ./cam { Cam, mm }
import ./carving { swept }
import ./contact { Embrace, Touch }
import ./figure { Part }
import ./geometry { Gap, Point }
import ./performance { perform }
import ./samples { mirrored, shaped_once, twins }

// Each word is a frame. In it, k is lips on lips, n is nose on nose, and c is lips on a cheek.
fn frames_of(script: Str) -> List<Frame> {
  script.words().list().map(word => Frame {
    embrace: Embrace {},
    touches: word.bytes.filter_map(letter => match letter {
      'k' => some(touching(:lips, :lips))
      'n' => some(touching(:nose, :nose))
      'c' => some(touching(:lips, :face))
      else => none
    }),
  })
}

fn touching(left: Part, right: Part) -> Touch {
  Touch { left, right, gap: Gap { width: 0.0, at: Point {} } }
}

expect longest_kiss(frames_of("")) == 0
expect longest_kiss(frames_of("- k - k k k - k k")) == 3
expect longest_kiss(frames_of("- n - k k")) == 0
expect longest_kiss(frames_of("- kn k k")) == 0
expect longest_kiss(frames_of("- c k k")) == 0
expect longest_kiss(frames_of("k k kn k k k")) == 2

test "each heart is earned by its own rule" {
  var carved = mirrored(shaped_once(160, 200, 64), shaped_once(120, 240, 65))
  show = perform(twins(), carved)
  held = judge(show, 1).held
  expect judge(show, held).hearts == [:kiss, :linger, :flawless]
  expect judge(show, held + 1).hearts == [:kiss, :flawless]

  for spoke in 280..=300 { carved.cams[2].cut(spoke, 30 * mm) }
  for spoke in 300..=340 { carved.cams[2].cut(spoke, 30 * mm + (spoke - 300) * 250) }
  expect judge(perform(twins(), carved), held).hearts == [:kiss, :linger]
}

test "a jam after the kiss earns nothing, since the turn isn't finished" {
  var carved = mirrored(shaped_once(160, 200, 64), shaped_once(120, 240, 65))
  carved.cams[2] = swept(:pencil, 330, 340, 60 * mm)
  outcome = judge(perform(twins(), carved), 1)
  expect outcome.held > 40 and outcome.hearts.is_empty()
}

test "lips that meet after the noses have bumped earn nothing" {
  show = perform(twins(), mirrored(shaped_once(100, 260, 64), shaped_once(200, 240, 65)))
  expect lips_meet(show.frames[220]) and not has_collision(show.frames[220])
  expect judge(show, 1) == Verdict { held: 0, hearts: [] }
}
