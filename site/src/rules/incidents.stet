// Everything in a performance that's worth replaying, each with the wood that's responsible.
import ./blame { Cause, cause_of }
import ./contact { Touch }
import ./performance { Performance }
import ./roller { skipped_notches }
import ./shaft { Drive }
import ./verdict { is_kissing }

// Two parts that touch again within this many frames are still in the same scrape.
const scrape_frames = 12

pub type Happening = kiss(Touch) | late_kiss(Touch) | bump(Touch) | jam | bounce | skipped_notch

pub data Incident { frame: Int, what: Happening, cause: Cause }

pub fn Incident.touch(self) -> Touch? {
  match @what {
    :kiss(touch) | :late_kiss(touch) | :bump(touch) => touch
    :jam | :bounce | :skipped_notch => none
  }
}

// They're in the order that they happen.
pub fn incidents_in(show: Performance) -> List<Incident> {
  claim never panics
  claim terminates

  var found = meetings(show)
  for drive in Drive.all { found.append(faults(show, drive)) }

  // The crank never reaches what lies beyond a jam.
  found.retain(incident => incident.frame <= show.last_frame())
  found.sorted_by(incident => incident.frame)
}

fn meetings(show: Performance) -> List<Incident> {
  var found = List<Incident>()
  for frame in 0..show.frames.size {
    var seen = show.frames[max(0, frame - scrape_frames)..frame].flat_map(it => it.touches)
    for touch in show.frames[frame].touches {
      if seen.any(it => it.left == touch.left and it.right == touch.right) { continue }
      seen.push(touch)
      cause = cause_of(touch, show, frame)
      found.push(Incident { frame, what: meaning_of(touch, show, frame), cause })
    }
  }

  found
}

fn meaning_of(touch: Touch, show: Performance, frame: Int) -> Happening {
  if not touch.is_kiss() { return :bump(touch) }
  if is_kissing(show.frames, frame) { :kiss(touch) } else { :late_kiss(touch) }
}

fn faults(show: Performance, drive: Drive) -> List<Incident> {
  travel = show.travels[Int(drive)]
  var found = List<Incident>()
  for notch in skipped_notches(show.carved.cams[Int(drive)]) {
    spoke = notch.middle()
    found.push(Incident { frame: spoke, what: :skipped_notch, cause: Cause { drive, spoke } })
  }

  for frame in travel.bounces() {
    spoke = travel.rods[frame].spoke
    found.push(Incident { frame, what: :bounce, cause: Cause { drive, spoke } })
  }

  if travel.jam is some(spoke) {
    found.push(Incident { frame: travel.rods.size - 1, what: :jam, cause: Cause { drive, spoke } })
  }

  found
}
