// Compares the search with a slow model on random maps. The model tries every sequence, merges
// nothing, and keeps a log of when things happened where the real phone keeps marks.
import random
import ./checking { checked, searched }
import ./faults { Fault }
import ./flow { Arrow, Flow, Id, Launch, Move, Notification, Opening, Screen, SessionChange }
import ./report { Gap }
import ./routes { routes_to_faults }

const depth = 6

data Event { screen: Id, time: Int }

data Run {
  time: Int = 0,
  is_signed_in: Bool,
  opened: List<Event> = [],
  completions: List<Event> = [],
  renewals: List<Event> = [],
}

fn Run.new(flow: Flow) -> Run { Run { is_signed_in: flow.launch.is_signed_in } }

// Whether it was completed at some tap before `until`, and not renewed after that by `since`.
fn Run.was_done(self, screen: Id, since: Int, until: Int) -> Bool {
  @completions.any(done => {
    is_renewed = @renewals.any(fresh => fresh.screen == screen and done.time < fresh.time <= since)
    done.screen == screen and done.time < until and not is_renewed
  })
}

fn Run.faults(self, flow: Flow) -> List<Fault> {
  top = @opened.last() else return []
  until = if top.time == @time { @time } else { @time + 1 }
  var faults = List<Fault>()
  if flow.is_private(top.screen) and not @is_signed_in { faults.push(:exposed(top.screen)) }
  if flow.is_one_time(top.screen) and @was_done(top.screen, top.time, until) {
    faults.push(:reused(top.screen))
  }

  for done in @completions {
    if done.time == @time and @was_done(done.screen, @time, @time) {
      faults.push(:reused(done.screen))
    }
  }

  faults
}

fn opening(take run: Run, screen: Id, move: Move) -> Run {
  run.time += 1
  if move == :replace { _ = run.opened.pop() }
  if move == :clear { run.opened.clear() }
  run.opened.push(Event { screen, time: run.time })
  run
}

fn Run.holds(self, screen: Id) -> Bool { @opened.any(entry => entry.screen == screen) }

fn popped_to(take run: Run, screen: Id) -> Run {
  while run.opened.last()?.screen != screen { _ = run.opened.pop() }
  run
}

fn following(run: Run, arrow: Arrow) -> Run {
  var next = match arrow.move {
    :return_to if run.holds(arrow.to) => Run { ..popped_to(run, arrow.to), time: run.time + 1 }
    :return_to => opening(run, arrow.to, :replace)
    :unwind if arrow.unwinds_to is some(screen) and run.holds(screen) =>
      opening(popped_to(run, screen), arrow.to, :stack)
    :unwind => opening(run, arrow.to, :stack)
    else => opening(run, arrow.to, arrow.move)
  }

  if arrow.session != :keep { next.is_signed_in = arrow.session == :sign_in }
  for screen in arrow.completes { next.completions.push(Event { screen, time: next.time }) }
  for screen in arrow.renews { next.renewals.push(Event { screen, time: next.time }) }
  next
}

fn Run.can_tap(self, arrow: Arrow) -> Bool {
  match arrow.from_any_screen {
    some(:while_signed_in) => @opened.size > 0 and @is_signed_in
    none => @opened.last()?.screen == arrow.from
  }
}

fn Run.futures(self, flow: Flow) -> List<Run> {
  var futures = List<Run>(), first = flow.launch.screen
  if @is_signed_in and flow.launch.signed_in_screen is some(other) { first = other }
  if not @opened.is_empty() {
    futures.push(Run { ..copy self, time: @time + 1, opened: @opened[..@opened.size - 1] })
    for _, arrow in flow.arrows {
      if @can_tap(arrow) { futures.push(following(self, arrow)) }
    }
  } else if first is some(screen) {
    futures.push(opening(self, screen, :clear))
  }

  for id, screen in flow.screens {
    push = screen.notification else continue
    if push.is_withdrawn_when_done and @was_done(id, @time, @time + 1) { continue }
    if @is_signed_in or not push.needs_sign_in {
      futures.push(opening(self, id, push.move.as_move))
    } else if first is some(start) {
      futures.push(opening(self, start, :clear))
    }
  }

  futures
}

fn try_everything(flow: Flow, run: Run, edit fewest: Map<Fault, Int>) {
  for fault in run.faults(flow) { fewest[fault] = min(fewest.get(fault) else depth, run.time) }
  if run.time == depth { return }
  for next in run.futures(flow) { try_everything(flow, next, edit fewest) }
}

fn fewest_taps_to_each_fault(flow: Flow) -> Map<Fault, Int> {
  var fewest = Map<Fault, Int>()
  try_everything(flow, Run(flow), edit fewest)
  fewest
}

pub fn random_flow(seed: u32) -> Flow {
  var dice = random.new(seed), flow = Flow("Random")
  for _ in 0..4 {
    push = Notification {
      text: "",
      move: Opening.all[dice.below(4)],
      needs_sign_in: dice.below(2) == 0,
      is_withdrawn_when_done: dice.below(2) == 0,
    }

    flow.add_screen(Screen {
      name: "",
      is_private: dice.below(2) == 0,
      is_one_time: dice.below(2) == 0,
      notification: if dice.below(5) == 0 { push } else { none },
    })
  }

  screens = flow.screens.keys()
  confirmations = screens.filter(id => flow.is_one_time(id))

  // A third of the maps have only the four kinds that never reach down the stack.
  moves = if dice.below(3) == 0 { Move.all[..4] } else { Move.all[..] }
  for _ in 0..7 {
    completes = confirmations.filter(_ => dice.below(4) == 0)
    move = moves[dice.below(moves.size)]
    added = flow.add_arrow(Arrow {
      from: screens[dice.below(screens.size)],
      to: screens[dice.below(screens.size)],
      label: "",
      move,
      unwinds_to: if move == :unwind { screens[dice.below(screens.size)] } else { none },
      session: SessionChange.all[dice.below(3)],
      completes,
      renews: confirmations.filter(id => not completes.has(id) and dice.below(3) == 0),
    })

    expect added is not none
  }

  signed_in_screen: Id? = if dice.below(2) == 0 { screens[1] } else { none }
  flow.set_launch(Launch { screen: screens[0], signed_in_screen, is_signed_in: dice.below(2) == 0 })

  // Each map is tried as it is, and with one or two of its arrows from any screen.
  arrows = flow.arrows.keys()
  for _ in 0..each(0, 2) {
    flow.change_arrow(arrows[dice.below(arrows.size)], it => it.from_any_screen = :while_signed_in)
  }

  flow
}

test "the search finds the model's faults, in as few taps" (seed: u32) {
  flow = random_flow(seed)
  expected = fewest_taps_to_each_fault(flow)
  found = routes_to_faults(searched(flow, depth))
  expect found.size == expected.size
  for fault, taps in found { expect expected.get(fault) == taps.size }
}

test "every knock-on is listed under a problem that follows no other" (seed: u32) {
  listed = checked(random_flow(seed), depth).findings
  for finding in listed {
    root = finding.follows else continue
    expect listed.any(other => other.fault() == root and other.follows is none)
  }
}

// Notes each screen that shows, and each arrow that's followed by Back, within `limit` taps.
fn note_tries(flow: Flow, run: Run, limit: Int, edit shown: Set<Id>, edit tried: Set<Id>) {
  if run.opened.last() is some(top) {
    shown.add(top.screen)
    for id, arrow in flow.arrows {
      if run.can_tap(arrow) and following(run, arrow).time < limit { tried.add(id) }
    }
  }

  if run.time == limit { return }
  for next in run.futures(flow) { note_tries(flow, next, limit, edit shown, edit tried) }
}

// Whether the customer can be signed in, with the app open, within `limit` taps.
fn signs_in(flow: Flow, run: Run, limit: Int) -> Bool {
  if run.is_signed_in and not run.opened.is_empty() { return true }
  run.time < limit and run.futures(flow).any(next => signs_in(flow, next, limit))
}

test "the arrows that are blind spots are those that the model never went back from" (seed: u32) {
  flow = random_flow(seed)
  for (wanted, max_work) in [(1, 999), (2, 999), (3, 999), (4, 999), (depth, 999), (depth, 6)] {
    found = checked(flow, wanted, max_work)
    var shown = Set<Id>(), tried = Set<Id>(), expected = List<Gap>()
    note_tries(flow, Run(flow), found.depth, edit shown, edit tried)
    has_session = signs_in(flow, Run(flow), found.depth)
    for id, arrow in flow.arrows {
      if arrow.completes.is_empty() and arrow.session != :sign_out { continue }
      is_anywhere = arrow.from_any_screen is not none
      is_ever_tapped = not is_anywhere or has_session
      if tried.has(id) or (found.coverage == :every_depth and is_ever_tapped) { continue }
      expect not found.is_all_clear()
      if is_anywhere or shown.has(arrow.from) { expected.push(:back_untried(id)) }
    }

    expect found.gaps.filter(gap => gap is :back_untried(_)) == expected
  }
}

test "the problems begin with every confirmation that the model reuses" (seed: u32) {
  flow = random_flow(seed)
  expected = fewest_taps_to_each_fault(flow).filter((fault, _) => fault is :reused(_))
  problems = checked(flow, depth).problems()
  expect problems.size >= expected.size
  for problem in problems[..expected.size] {
    expect expected.get(problem.fault()) == problem.taps.size
  }
}
