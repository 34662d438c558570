// The goals, the endings, and the hearts that are kept.
import test_tabs { BrowserTab, css, open_tab, wait }
import ./gestures {
  caption, ending, hearts_kept, kiss_length, replay_rows, sunday_best, sweep, sweep_cam,
}

with test_tabs

test "the goals show what the cams would earn" {
  tab = open_tab("/")
  expect tab.count(css(".goals li")) == 3 and tab.count(css(".goals .met")) == 0
  tab.click("Trace Pia’s neck")
  expect tab.count(css(".goals .met")) == 3
}

test "the kiss is as long as the goal says" {
  tab = open_tab("/")
  tab.click("Trace Pia’s neck")
  var frames = 0
  for angle in 130..230 {
    tab.type("Crank angle", "{angle}")
    frames += tab.count(css(".on-left.is-smitten"))
  }

  expect 45 < frames < 100 and tab.has_text(css(".goals"), "So far it lasts for {frames}°.")
}

test "uncarved, The Garden Gate ends with a collision and no hearts" {
  expect ending(open_tab("/"))
    == ["The end · 0 of 3 hearts", "Something collided first. The replay shows which wood did it."]
}

test "a kiss that's short and ends in a bump wins one heart" {
  tab = open_tab("/")
  sweep(tab, 130, 160, 66)
  expect kiss_length(tab) == 35
  expect ending(tab) == ["The end · 1 of 3 hearts", "A true kiss, though a short and clumsy one."]
}

test "a kiss that's exactly as long as is asked wins the second heart, even with a bump after it" {
  tab = open_tab("/")
  sweep(tab, 135, 170, 66)
  expect kiss_length(tab) == 45
    and tab.has_text(css(".goals"), "The kiss lasts for 45° of the turn.")
  expect replay_rows(tab).has("Noses bump 189°")
  expect ending(tab)
    == ["The end · 2 of 3 hearts", "A fine long kiss. The replay shows what’s left to tidy."]
}

test "a long kiss with no bump wins all three" {
  tab = open_tab("/")
  sweep(tab, 135, 225, 66)
  expect replay_rows(tab) == ["A kiss! 144°"] and kiss_length(tab) == 73
  expect ending(tab)
    == ["The end · 3 of 3 hearts", "A long, true kiss, and not a hat out of place."]
}

test "six blanks never touch, and a peck with no bump wins two hearts" {
  set_time_limit(120s)
  tab = sunday_best()
  expect ending(tab) == ["The end · 0 of 3 hearts", "They never touched. Lean them further in."]
  expect tab.texts(css(".replay p"))
    == ["Nothing touches yet. Build up the waist cams to lean them together."]
  for name in ["Otto’s neck", "Pia’s neck"] { sweep_cam(tab, name, 115, 245, 66) }
  for name in ["Otto’s waist", "Pia’s waist"] { sweep_cam(tab, name, 175, 185, 62) }
  expect replay_rows(tab) == ["A kiss! 163°"] and kiss_length(tab) == 35
  expect ending(tab)
    == ["The end · 2 of 3 hearts", "Neatly done, but only a peck. Keep them together for longer."]
}

test "hearts are won at the end of the turn, and the best are kept" {
  set_time_limit(120s)
  tab = open_tab("/")
  tab.set_frame_rate(10)
  won = css("nav button:first-child .won")
  tab.click("Trace Pia’s neck")
  expect tab.attribute(won, "aria-label") == "0 of 3 hearts"
  tab.click("Turn the crank")
  wait(9s)
  expect tab.is_visible("The end · 3 of 3 hearts") and tab.is_visible("Next scene")
  tab.click("Fresh blank")
  tab.click("Turn the crank")
  wait(9s)
  expect tab.is_visible("The end · 0 of 3 hearts") and not tab.is_visible("Next scene")
  tab.reload()
  expect tab.attribute(won, "aria-label") == "3 of 3 hearts"
}

test "hearts that are earned while the crank stands at the end are kept" {
  tab = open_tab("/")
  tab.type("Crank angle", "360")
  tab.click("Trace Pia’s neck")
  expect tab.is_visible("The end · 3 of 3 hearts")
  tab.click("Next scene")
  expect tab.attribute(css("nav button:first-child .won"), "aria-label") == "3 of 3 hearts"
}

// The search below tries them in this order, which happens to keep its routes short.
table Control | label: Str {
  redo        | "Redo"
  wind        | "Crank angle"
  trace       | "Trace Pia’s neck"
  borrow      | "Watch the toy maker’s cams"
  undo        | "Undo"
  give_back   | "Back to mine"
  blank       | "Fresh blank"
  keep        | "Replace mine with these"
}

fn usable_controls(tab: BrowserTab) -> List<Control> {
  screen = tab.screen()
  Control.all.filter(it => it == :wind or screen.contains("[{it.label}]"))
}

// What decides the hearts that are won next. `own_goals` is how many goals one's own cams meet,
// even while they're put aside.
data Situation { kept: Int, goals: Int, own_goals: Int, is_on_loan: Bool, is_at_end: Bool }

fn situation_in(tab: BrowserTab, earlier_own_goals: Int) -> Situation {
  (goals, is_on_loan) = (tab.count(css(".goals .met")), tab.count(css(".loan")) > 0)
  Situation {
    kept: hearts_kept(tab),
    goals,
    own_goals: if is_on_loan { earlier_own_goals } else { goals },
    is_on_loan,
    is_at_end: tab.texts(css(".angle")) == ["360°"],
  }
}

// Uses a control, and checks the hearts that are then kept.
fn use_control(tab: BrowserTab, control: Control, before: Situation) -> Situation {
  if control == :wind { tab.type(control.label, "360") } else { tab.click(control.label) }
  if tab.is_visible("Drop it") { tab.click("Drop it") }
  after = situation_in(tab, before.own_goals)
  headline = caption(tab)[0]
  announced = [1, 2, 3].first_where(it => headline == "The end · {it} of 3 hearts") else 0
  best = if after.is_on_loan { before.kept } else { max(before.kept, announced) }
  expect (before, control, after.kept) == (before, control, best)
  after
}

// This tries each control that it finds usable, in every situation that they lead to. A fresh start
// is slow, so it stays in one tab for as long as there's something new to try.
test "the hearts that are kept are the most that an ending has announced for one's own cams" {
  set_time_limit(1200s)
  var tried = Set<(Situation, Control)>(), plan = List<Control>()

  // Each trial that's still to be made has the shortest route to it that's known.
  var routes = Map<(Situation, Control), List<Control>>()
  loop {
    tab = open_tab("/", browser: "player {tried.size}")
    tab.click("A hint")
    var now = situation_in(tab, 0), route = List<Control>()
    expect now.kept == 0
    loop {
      untried = usable_controls(tab).filter(it => not tried.has((now, it)))
      for control in untried {
        edit known = routes.get_or_insert((now, control), route + [control])
        if known.size > route.size + 1 { known = route + [control] }
      }

      next = plan.get(route.size) else untried.first() else break
      _ = tried.add((now, next))
      _ = routes.swap_remove((now, next))
      route.push(next)
      now = use_control(tab, next, now)
    }

    tab.close()
    plan = routes.values().min_by(it => it.size) else break
  }

  // The search wasn't cut short. These cams meet all three goals or none, which makes 16 situations
  // on a loan and 8 off one, less the one in which hearts are announced and not kept.
  var situations = Set<Situation>(), controls = Set<Control>()
  for (situation, control) in tried {
    _ = situations.add(situation)
    _ = controls.add(control)
  }

  expect situations.size == 23 and controls.size == Control.all.size
}
