// Whether a kiss counts, and which hearts a performance earns.
import ./performance { Frame, Performance }
import ./rod { is_smooth }

pub type Heart = kiss | linger | flawless

// `held` is the length, in frames, of the longest kiss that counts. It's 0 if none does.
pub data Verdict { held: Int, hearts: List<Heart> }

pub fn lips_meet(frame: Frame) -> Bool { frame.touches.any(touch => touch.is_kiss()) }
pub fn has_collision(frame: Frame) -> Bool { frame.touches.any(touch => not touch.is_kiss()) }

// The rule itself: something touches in this frame, and so far nothing has but lips on lips.
pub spec fn is_fair_kiss(frames: [Frame], at: Int) -> Bool {
  0 <= at < frames.size and frames[at].touches.size > 0 and every earlier in 0..=at {
    every touch in frames[earlier].touches { touch.left == :lips and touch.right == :lips }
  }
}

// A kiss that counts goes on without a break, in all the frames from one up to another.
spec fn is_held(frames: [Frame], from: Int, to: Int) -> Bool {
  every at in from..to { is_fair_kiss(frames, at) }
}

// No kiss that counts is longer than `length`, and one is just that long.
spec fn is_longest_kiss(frames: [Frame], length: Int) -> Bool {
  length >= 0
    and (any to in 0..=frames.size { is_held(frames, to - length, to) })
    and every to in 0..=frames.size { not is_held(frames, to - length - 1, to) }
}

// Whether the couple are in a kiss that counts. A collision in the very same frame spoils it.
pub fn is_kissing(frames: [Frame], at: Int) -> Bool {
  require 0 <= at < frames.size
  claim result == is_fair_kiss(frames, at)

  lips_meet(frames[at]) and not frames[..at + 1].any(frame => has_collision(frame))
}

fn longest_kiss(frames: [Frame]) -> Int {
  claim (result > 0) == any at in 0..frames.size { is_fair_kiss(frames, at) }
  claim is_longest_kiss(frames, result)

  var longest = 0, current = 0
  for at in 0..frames.size {
    invariant 0 <= current <= longest
    invariant is_held(frames, at - current, at) and not is_fair_kiss(frames, at - current - 1)

    // In the frames so far, some kiss is as long as `longest`.
    invariant any to in 0..=at { is_held(frames, to - longest, to) }

    // None is longer.
    invariant every to in 0..=at { not is_held(frames, to - longest - 1, to) }

    current = if is_kissing(frames, at) { current + 1 } else { 0 }
    longest = max(longest, current)
  }

  longest
}

// `linger` is how long a kiss has to last for the second heart.
pub fn judge(show: Performance, linger: Int) -> Verdict {
  spec is_earned = show.frames.size == 361 and any at in 0..361 { is_fair_kiss(show.frames, at) }
  claim result.hearts.has(:kiss) == is_earned
  claim is_earned or result.hearts.is_empty()

  claim is_longest_kiss(show.frames, result.held)
  claim result.hearts.has(:linger) == (is_earned and result.held >= linger)

  spec has_no_bump = every frame in show.frames {
    every touch in frame.touches { touch.left == :lips and touch.right == :lips }
  }

  spec has_no_bounce = every travel in show.travels { is_smooth(travel.rods) }
  claim result.hearts.has(:flawless) == (is_earned and has_no_bump and has_no_bounce)

  // The page counts the hearts and matches on their order.
  claim every i in 1..result.hearts.size { Int(result.hearts[i - 1]) < Int(result.hearts[i]) }

  held = longest_kiss(show.frames)
  var hearts = List<Heart>()
  if held > 0 and show.is_complete() {
    hearts.push(:kiss)
    if held >= linger { hearts.push(:linger) }
    if is_flawless(show) { hearts.push(:flawless) }
  }

  Verdict { held, hearts }
}

fn is_flawless(show: Performance) -> Bool {
  not show.frames.any(frame => has_collision(frame))
    and show.travels.all(travel => travel.bounces().is_empty())
}
