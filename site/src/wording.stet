// The words for what happens in a performance.
import ./rules/blame { Cause }
import ./rules/contact { Touch }
import ./rules/incidents { Happening }
import ./rules/performance { Performance }
import ./rules/verdict { Verdict, has_collision }

pub fn headline(what: Happening) -> Text {
  match what {
    :kiss(_) => "A kiss!"
    :late_kiss(_) => "Lips meet, too late"
    :bump(touch) => bump_headline(touch)
    :jam => "A rod jams"
    :bounce => "A rod bounces"
    :skipped_notch => "A notch is skipped"
  }
}

fn bump_headline(touch: Touch) -> Text {
  match (touch.left, touch.right) {
    (:hat, :hat) => "Both hats are knocked off"
    (:hat, :lips) | (:lips, :hat) => "A hat is kissed, and falls off"
    (:hat, part) => "Pia’s {part.name} knocks Otto’s hat off"
    (part, :hat) => "Otto’s {part.name} knocks Pia’s hat off"
    (:nose, :nose) => "Noses bump"
    (:lips, part) => "Pia’s {part.name} bumps Otto’s lips"
    (his, hers) => "Otto’s {his.name} bumps Pia’s {hers.name}"
  }
}

pub fn whereabouts(cause: Cause) -> Text { "{cause.drive.label()} cam, at {cause.spoke}°" }

pub fn explanation(what: Happening) -> Str {
  match what {
    :kiss(_) => "That wood brought their lips together before anything else touched."
    :late_kiss(_) => "It doesn’t count, since something else has already collided."
    :bump(_) => "That wood closed the gap. Change it, or move something out of the way sooner."
    :jam => "The rise is too steep for the crank to go on. Go over the red edge with Shape."
    :bounce => "The rod flew off there. Give a drop a ramp with Shape, or round a crest with Sand."
    :skipped_notch => "It’s too narrow for the roller, which rides over the top."
  }
}

pub fn review(outcome: Verdict, show: Performance) -> Str {
  match outcome.hearts {
    [] if show.frames.any(frame => has_collision(frame)) =>
      "Something collided first. The replay shows which wood did it."
    [] => "They never touched. Lean them further in."
    [:kiss] => "A true kiss, though a short and clumsy one."
    [:kiss, :linger] => "A fine long kiss. The replay shows what’s left to tidy."
    [:kiss, :flawless] => "Neatly done, but only a peck. Keep them together for longer."
    else => "A long, true kiss, and not a hat out of place."
  }
}

// What a comic strip would print.
pub fn noise(what: Happening) -> Str {
  match what {
    :kiss(_) => "Mwah!"
    :late_kiss(_) => "Too late!"
    :bump(touch) => if touch.left == :hat or touch.right == :hat { "Whoops!" } else { "Bonk!" }
    :jam => "Crunch!"
    :bounce => "Boing!"
    :skipped_notch => "Tick"
  }
}

// The class that gives an incident its color.
pub fn tone(what: Happening) -> Literal {
  match what {
    :kiss(_) => "tone-love"
    :bump(_) | :jam | :bounce => "tone-trouble"
    :late_kiss(_) | :skipped_notch => "tone-aside"
  }
}
