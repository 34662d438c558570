// Everything in a performance that's worth replaying, each with the wood that's responsible.
import ./blame { Cause, cause_of, is_to_blame }
import ./contact { Touch }
import ./performance { Performance }
import ./rod { is_wood_behind, keeps_its_wood }
import ./roller { is_ridden_over, skipped_notches }
import ./shaft { Drive }
import ./verdict { is_fair_kiss, is_kissing }

pub type Happening = kiss(Touch) | late_kiss(Touch) | bump(Touch) | jam | bounce | skipped_notch

pub data Incident { frame: Int, what: Happening, cause: Cause }

pub fn Incident.touch(self) -> Touch? {
  match @what {
    :kiss(touch) | :late_kiss(touch) | :bump(touch) => touch
    :jam | :bounce | :skipped_notch => none
  }
}

// It really happened, in that frame, and that's the wood that did it.
spec fn is_true(incident: Incident, show: Performance) -> Bool {
  opaque

  (frame, cause) = (incident.frame, incident.cause)
  travel = show.travels[Int(cause.drive)]
  match incident.what {
    :kiss(touch) => is_traced(touch, incident, show) and is_fair_kiss(show.frames, frame)
    :late_kiss(touch) =>
      is_traced(touch, incident, show) and touch.is_kiss() and not is_fair_kiss(show.frames, frame)
    :bump(touch) => is_traced(touch, incident, show) and not touch.is_kiss()
    :jam => travel.jam == cause.spoke and frame == travel.rods.size - 1
    :bounce => travel.bounces().has(frame)
      and is_wood_behind(cause.spoke, travel.rods, frame, show.carved.cams[Int(cause.drive)])
    :skipped_notch => frame == cause.spoke
      and is_ridden_over(cause.spoke, show.carved.cams[Int(cause.drive)], show.last_frame())
  }
}

spec fn is_traced(touch: Touch, incident: Incident, show: Performance) -> Bool {
  0 <= incident.frame < show.frames.size
    and (any found in show.frames[incident.frame].touches { identical(found, touch) })
    and is_to_blame(incident.cause, touch, show, incident.frame)
}

spec fn are_same_parts(a: Touch, b: Touch) -> Bool { a.left == b.left and a.right == b.right }

// A touch is listed in its own frame, unless those parts were touching already.
spec fn is_covered(touch: Touch, frame: Int, incidents: [Incident], show: Performance) -> Bool {
  (any incident in incidents { is_about(incident, touch, frame) })
    or (frame > 0 and any other in show.frames[frame - 1].touches { are_same_parts(other, touch) })
}

spec fn is_about(incident: Incident, touch: Touch, frame: Int) -> Bool {
  incident.frame == frame and incident.touch() is some(listed) and are_same_parts(listed, touch)
}

spec fn covers(incidents: [Incident], show: Performance, frames: Int) -> Bool {
  every frame in 0..min(frames, show.frames.size) {
    every touch in show.frames[frame].touches { is_covered(touch, frame, incidents, show) }
  }
}

// Each bounce that the crank reaches is listed, and so is a jam that stops it.
spec fn has_faults_of(drive: Drive, incidents: [Incident], show: Performance) -> Bool {
  travel = show.travels[Int(drive)]
  stops_crank = travel.jam is not none and travel.rods.size == show.frames.size
  (not stops_crank or has_fault(incidents, :jam, drive, show.last_frame()))
    and every frame in travel.bounces() {
      frame >= show.frames.size or has_fault(incidents, :bounce, drive, frame)
    }
}

spec fn has_fault(incidents: [Incident], what: Happening, drive: Drive, frame: Int) -> Bool {
  any it in incidents {
    identical(it.what, what) and it.cause.drive == drive and it.frame == frame
  }
}

// The notches that are listed for a cam are those that its roller skips, each as often as it does.
spec fn has_notches_of(drive: Drive, incidents: [Incident], show: Performance) -> Bool {
  opaque

  skipped = skipped_notches(show.carved.cams[Int(drive)], show.last_frame())
  every spoke: Int {
    incidents.count(it => is_notch_at(drive, spoke, it)) == skipped.count(it => it == spoke)
  }
}

spec fn is_notch_at(drive: Drive, spoke: Int, incident: Incident) -> Bool {
  incident.what is :skipped_notch
    and incident.cause.drive == drive
    and incident.cause.spoke == spoke
}

// They're in the order that they happen.
pub fn incidents_in(show: Performance) -> List<Incident> {
  claim never panics
  claim terminates
  claim every incident in result {
    0 <= incident.frame < show.frames.size and is_true(incident, show)
  }

  claim covers(result, show, show.frames.size)
  claim every drive: Drive { has_faults_of(drive, result, show) }
  claim every drive: Drive { has_notches_of(drive, result, show) }
  claim every i in 1..result.size { result[i - 1].frame <= result[i].frame }

  var found = meetings(show)
  for index, drive in Drive.all {
    invariant every it in found {
      if it.what is :skipped_notch { Int(it.cause.drive) < index }
    }

    invariant every done: Drive {
      if Int(done) < index { has_faults_of(done, found, show) }
    }

    invariant every done: Drive {
      if Int(done) < index { has_notches_of(done, found, show) }
    }

    more = faults(show, drive)
    prove every it: Drive {
      if Int(it) <= index { has_notches_of(it, found + more, show) }
    } by {
      notches_join(it, found, more, show)
    }

    found.append(more)
  }

  // The crank never reaches what lies beyond a jam.
  spec all = found
  found.retain(incident => incident.frame <= show.last_frame())
  prove every drive: Drive { has_faults_of(drive, found, show) }
  ordered = found.sorted_by(incident => incident.frame)
  prove every drive: Drive { has_notches_of(drive, ordered, show) } by {
    notches_stay(drive, all, ordered, show)
  }

  ordered
}

fn meetings(show: Performance) -> List<Incident> {
  claim every incident in result { incident.frame >= 0 and is_true(incident, show) }
  claim covers(result, show, show.frames.size)
  claim every incident in result { incident.what is not :skipped_notch }

  var found = List<Incident>()
  for frame in 0..show.frames.size {
    var seen = if frame == 0 { [] } else { copy show.frames[frame - 1].touches }
    for index, touch in show.frames[frame].touches {
      invariant every it in seen { is_covered(it, frame, found, show) }
      invariant every it in show.frames[frame].touches[..index] {
        is_covered(it, frame, found, show)
      }

      if seen.any(it => it.left == touch.left and it.right == touch.right) { continue }
      seen.push(touch)
      cause = cause_of(touch, show, frame)
      found.push(Incident { frame, what: meaning_of(touch, show, frame), cause })
    }
  }

  found
}

fn meaning_of(touch: Touch, show: Performance, frame: Int) -> Happening {
  if not touch.is_kiss() { return :bump(touch) }
  if is_kissing(show.frames, frame) { :kiss(touch) } else { :late_kiss(touch) }
}

fn faults(show: Performance, drive: Drive) -> List<Incident> {
  claim every incident in result { incident.frame >= 0 and is_true(incident, show) }
  claim has_faults_of(drive, result, show) and has_notches_of(drive, result, show)
  claim every incident in result { incident.cause.drive == drive }

  travel = show.travels[Int(drive)]
  var found = List<Incident>()
  skipped = skipped_notches(show.carved.cams[Int(drive)], show.last_frame())
  for index, spoke in skipped {
    invariant every place: Int {
      found.count(it => is_notch_at(drive, place, it)) == skipped[..index].count(it => it == place)
    }

    found.push(Incident { frame: spoke, what: :skipped_notch, cause: Cause { drive, spoke } })
  }

  for frame in travel.bounces() {
    invariant has_notches_of(drive, found, show)

    proof keeps_its_wood(show.carved.cams[Int(drive)], frame)
    spoke = travel.rods[frame].spoke
    found.push(Incident { frame, what: :bounce, cause: Cause { drive, spoke } })
  }

  if travel.jam is some(spoke) {
    found.push(Incident { frame: travel.rods.size - 1, what: :jam, cause: Cause { drive, spoke } })
  }

  found
}

// A cam's notches are still all listed once when a list that has none of them is joined on.
proof fn notches_join(drive: Drive, a: [Incident], b: [Incident], show: Performance) {
  claim if has_notches_of(drive, a, show)
      and (every it in b { not is_notch_at(drive, it.cause.spoke, it) }) {
    has_notches_of(drive, a + b, show)
  }
}

// No skipped notch lies beyond a jam, so none is lost with what does.
proof fn notches_stay(drive: Drive, found: [Incident], kept: [Incident], show: Performance) {
  spec reached = found.filter(it => it.frame <= show.last_frame())

  require has_notches_of(drive, found, show), every it in found { is_true(it, show) }
  require is_permutation(kept, reached)

  claim has_notches_of(drive, kept, show)

  prove every it in found {
    if it.what is :skipped_notch { it.frame <= show.last_frame() }
  }
}
