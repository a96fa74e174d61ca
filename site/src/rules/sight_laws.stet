// Why one phone can stand in for another that looks alike.
import ./flow { Flow, Id }
import ./phone { Entry, Phone, Tap, below_top, down_to }
import ./reach { Hop, Reach, allows_for, fewest_taps, is_hop, is_sound }
import ./sight { agree, agree_from, look_alike }

pub proof fn a_tap_keeps_them_alike(
  flow: Flow,
  reach: Reach,
  a: Phone,
  b: Phone,
  sight: Int,
  tap: Tap,
) {
  require is_sound(reach, flow) and sight >= 1 and look_alike(reach, a, b, sight)
  claim a.allows(flow, tap) == b.allows(flow, tap)
  claim if b.after(flow, tap) is some(next_b) {
    a.after(flow, tap) is some(next_a) and look_alike(reach, next_a, next_b, sight - 1)
  }

  prove a.top_screen() == b.top_screen() and a.stack.is_empty() == b.stack.is_empty()

  next_b = b.after(flow, tap) else return
  next_a = a.after(flow, tap) else return
  prove next_a.is_signed_in == next_b.is_signed_in and next_a.completed == next_b.completed
  if sight == 1 { return }
  match tap {
    :open_app => each_agrees_with_itself(reach, next_a.stack, sight - 1)
    :back => prove next_a.stack == below_top(a.stack) and next_b.stack == below_top(b.stack)
    :notification(id) =>
      a_notification_keeps_them_alike(flow, reach, a, b, sight, id, next_a, next_b)
    :arrow(id) => an_arrow_keeps_them_alike(flow, reach, a, b, sight, id, next_a, next_b)
  }
}

proof fn a_notification_keeps_them_alike(
  flow: Flow,
  reach: Reach,
  a: Phone,
  b: Phone,
  sight: Int,
  id: Id,
  next_a: Phone,
  next_b: Phone,
) {
  require is_sound(reach, flow) and sight >= 2 and look_alike(reach, a, b, sight)
  require a.after(flow, :notification(id)) == next_a and b.after(flow, :notification(id)) == next_b
  claim agree(reach, next_a.stack, next_b.stack, sight - 1)

  notification = flow.screens[id].notification else return
  if a.stack.is_empty()
      or notification.move == :clear
      or (notification.needs_sign_in and not a.is_signed_in) {
    prove next_a.stack == next_b.stack
    each_agrees_with_itself(reach, next_a.stack, sight - 1)
    return
  }

  hop = Hop {
    from: a.stack[a.stack.size - 1].screen,
    to: id,
    taps: 1,
    keeps_from: notification.move != :replace,
  }

  prove is_hop(flow, hop)
  a_hop_keeps_them_alike(
    reach,
    a.stack,
    b.stack,
    sight,
    hop,
    a.completed,
    [],
    next_a.stack,
    next_b.stack,
  )
}

proof fn an_arrow_keeps_them_alike(
  flow: Flow,
  reach: Reach,
  a: Phone,
  b: Phone,
  sight: Int,
  id: Id,
  next_a: Phone,
  next_b: Phone,
) {
  require is_sound(reach, flow) and sight >= 2 and look_alike(reach, a, b, sight)
  require a.after(flow, :arrow(id)) == next_a and b.after(flow, :arrow(id)) == next_b
  claim agree(reach, next_a.stack, next_b.stack, sight - 1)

  arrow = flow.arrows[id]
  what_an_arrow_leaves(flow, a, id, next_a)
  what_an_arrow_leaves(flow, b, id, next_b)

  // With the history cleared, the two stacks are equal.
  if arrow.move == :clear { return }

  if arrow.sought() is some(sought) {
    (found_a, found_b) = (down_to(a.stack, sought), down_to(b.stack, sought))
    finding_takes_a_tap(reach, a.stack, b.stack, sight, sought)
    prove found_a.is_empty() == found_b.is_empty()
    if not found_a.is_empty() and arrow.move == :return_to {
      marks_keep_them_alike(
        reach,
        found_a,
        found_b,
        sight - 1,
        a.completed,
        arrow.completes,
        next_a.stack,
        next_b.stack,
      )
      return
    }

    if not found_a.is_empty() {
      onward = Hop { from: sought, to: arrow.to, taps: 0, keeps_from: true }
      prove is_hop(flow, onward)
      a_hop_keeps_them_alike(
        reach,
        found_a,
        found_b,
        sight - 1,
        onward,
        a.completed,
        arrow.completes,
        next_a.stack,
        next_b.stack,
      )
      return
    }
  }

  hop = Hop {
    from: a.stack[a.stack.size - 1].screen,
    to: arrow.to,
    taps: 1,
    keeps_from: arrow.move is not :replace | :return_to,
  }

  a_hop_keeps_them_alike(
    reach, a.stack, b.stack, sight, hop, a.completed, arrow.completes, next_a.stack, next_b.stack,
  )
}

proof fn what_an_arrow_leaves(flow: Flow, before: Phone, id: Id, now: Phone) {
  require before.after(flow, :arrow(id)) == now

  spec arrow = flow.arrows[id]
  spec found = if arrow.sought() is some(sought) {
    down_to(before.stack, sought)
  } else {
    before.stack[..0]
  }

  spec under = if not found.is_empty() {
    found
  } else {
    match arrow.move {
      :clear => before.stack[..0]
      :replace | :return_to => below_top(before.stack)
      else => before.stack[..]
    }
  }

  spec is_spent = before.completed.has(arrow.to) and not arrow.renews.has(arrow.to)
  claim if arrow.move == :return_to and not found.is_empty() {
    is_marked(now.stack, found, before.completed, arrow.completes)
  } else {
    now.stack.last() == Entry { screen: arrow.to, is_dialog: arrow.move == :dialog, is_spent }
      and is_marked(below_top(now.stack), under, before.completed, arrow.completes)
  }
}

// Whether `now` is `was`, with the entries of completed screens marked as spent.
spec fn is_marked(now: [Entry], was: [Entry], earlier: [Id], latest: [Id]) -> Bool {
  now.size == was.size and every i in 0..was.size {
    is_completed = earlier.has(was[i].screen) or latest.has(was[i].screen)
    now[i] == Entry { ..was[i], is_spent: was[i].is_spent or is_completed }
  }
}

spec fn left_by(stack: [Entry], hop: Hop) -> [Entry] {
  if hop.keeps_from { stack } else { below_top(stack) }
}

proof fn a_hop_keeps_them_alike(
  reach: Reach,
  a: [Entry],
  b: [Entry],
  sight: Int,
  hop: Hop,
  earlier: [Id],
  latest: [Id],
  next_a: [Entry],
  next_b: [Entry],
) {
  require sight >= 1 and agree(reach, a, b, sight) and allows_for(reach, hop)
  require a.last()?.screen == hop.from
  require next_a.last()?.screen == hop.to and next_b.last() == next_a.last()
  require is_marked(below_top(next_a), left_by(a, hop), earlier, latest)
  require is_marked(below_top(next_b), left_by(b, hop), earlier, latest)
  claim agree(reach, next_a, next_b, sight - hop.taps)

  (left_a, left_b) = (left_by(a, hop), left_by(b, hop))
  (under_a, under_b) = (below_top(next_a), below_top(next_b))
  seen = if hop.keeps_from { sight } else { sight - 1 }
  marks_keep_them_alike(reach, left_a, left_b, seen, earlier, latest, under_a, under_b)
  less_sight_agrees(reach, under_a, under_b, seen, sight - hop.taps - 1)
  prove every sought, _ in reach {
    agree_from(
      reach,
      under_a,
      under_b,
      sought,
      sight - hop.taps - fewest_taps(reach, hop.to, sought),
    )
  } by {
    the_nearest_is_the_top_or_under_it(a, sought)
    marks_leave_the_nearest(under_a, left_a, earlier, latest, sought)
    had = if hop.keeps_from and hop.from == sought {
      sight
    } else {
      sight - fewest_taps(reach, hop.from, sought)
    }

    (found_a, found_b) = (down_to(under_a, sought), down_to(under_b, sought))
    marks_keep_them_alike(
      reach,
      down_to(left_a, sought),
      down_to(left_b, sought),
      had,
      earlier,
      latest,
      found_a,
      found_b,
    )
  }
}

proof fn finding_takes_a_tap(reach: Reach, a: [Entry], b: [Entry], sight: Int, sought: Id) {
  require sight >= 1 and agree(reach, a, b, sight) and reach.has(sought)
  require a.last() is some(top)
    and (top.screen == sought or fewest_taps(reach, top.screen, sought) <= 1)
  claim agree_from(reach, a, b, sought, sight - 1)

  from = a[a.size - 1].screen
  had = if from == sought { sight } else { sight - fewest_taps(reach, from, sought) }
  less_sight_agrees(reach, down_to(a, sought), down_to(b, sought), had, sight - 1)
}

proof fn marks_keep_them_alike(
  reach: Reach,
  a: [Entry],
  b: [Entry],
  sight: Int,
  earlier: [Id],
  latest: [Id],
  marked_a: [Entry],
  marked_b: [Entry],
) {
  require agree(reach, a, b, sight)
  require is_marked(marked_a, a, earlier, latest) and is_marked(marked_b, b, earlier, latest)
  claim agree(reach, marked_a, marked_b, sight)
  decreases a.size

  if sight <= 0 { return }
  top = a.last() else return
  (under_a, under_b) = (below_top(marked_a), below_top(marked_b))
  marks_keep_them_alike(
    reach,
    below_top(a),
    below_top(b),
    sight - 1,
    earlier,
    latest,
    under_a,
    under_b,
  )
  prove every sought, _ in reach {
    agree_from(reach, under_a, under_b, sought, sight - fewest_taps(reach, top.screen, sought))
  } by {
    marks_keep_them_alike(
      reach,
      down_to(below_top(a), sought),
      down_to(below_top(b), sought),
      sight - fewest_taps(reach, top.screen, sought),
      earlier,
      latest,
      down_to(under_a, sought),
      down_to(under_b, sought),
    )
  }
}

proof fn marks_leave_the_nearest(
  now: [Entry],
  was: [Entry],
  earlier: [Id],
  latest: [Id],
  sought: Id,
) {
  require is_marked(now, was, earlier, latest)
  claim is_marked(down_to(now, sought), down_to(was, sought), earlier, latest)
}

proof fn the_nearest_is_the_top_or_under_it(stack: [Entry], sought: Id) {
  claim down_to(stack, sought)
    == if stack.last()?.screen == sought { stack } else { down_to(below_top(stack), sought) }
}

pub proof fn less_sight_agrees(reach: Reach, a: [Entry], b: [Entry], sight: Int, less: Int) {
  require agree(reach, a, b, sight) and less <= sight
  claim agree(reach, a, b, less)
  decreases a.size

  if less <= 0 { return }
  top = a.last() else return
  less_sight_agrees(reach, below_top(a), below_top(b), sight - 1, less - 1)
  prove every sought, _ in reach {
    agree_from(
      reach,
      below_top(a),
      below_top(b),
      sought,
      less - fewest_taps(reach, top.screen, sought),
    )
  } by {
    taps = fewest_taps(reach, top.screen, sought)
    less_sight_agrees(
      reach,
      down_to(below_top(a), sought),
      down_to(below_top(b), sought),
      sight - taps,
      less - taps,
    )
  }
}

pub proof fn each_agrees_with_itself(reach: Reach, stack: [Entry], sight: Int) {
  claim agree(reach, stack, stack, sight)
  decreases stack.size

  top = stack.last() else return
  each_agrees_with_itself(reach, below_top(stack), sight - 1)
  prove every sought, _ in reach {
    found = down_to(below_top(stack), sought)
    agree(reach, found, found, sight - fewest_taps(reach, top.screen, sought))
  } by {
    each_agrees_with_itself(
      reach,
      down_to(below_top(stack), sought),
      sight - fewest_taps(reach, top.screen, sought),
    )
  }
}

pub proof fn two_that_agree_with_a_third_agree(
  reach: Reach,
  third: [Entry],
  a: [Entry],
  b: [Entry],
  sight: Int,
) {
  require agree(reach, third, a, sight) and agree(reach, third, b, sight)
  claim agree(reach, a, b, sight)
  decreases third.size

  if sight <= 0 { return }
  top = third.last() else return
  two_that_agree_with_a_third_agree(reach, below_top(third), below_top(a), below_top(b), sight - 1)
  prove every sought, _ in reach {
    agree_from(
      reach,
      below_top(a),
      below_top(b),
      sought,
      sight - fewest_taps(reach, top.screen, sought),
    )
  } by {
    two_that_agree_with_a_third_agree(
      reach,
      down_to(below_top(third), sought),
      down_to(below_top(a), sought),
      down_to(below_top(b), sought),
      sight - fewest_taps(reach, top.screen, sought),
    )
  }
}

pub proof fn agreement_carries_over(reach: Reach, a: [Entry], b: [Entry], c: [Entry], sight: Int) {
  require agree(reach, a, b, sight) and agree(reach, b, c, sight)
  claim agree(reach, a, c, sight)

  // `b` agrees with `a`, and is then the third that both `a` and `c` agree with.
  each_agrees_with_itself(reach, a, sight)
  two_that_agree_with_a_third_agree(reach, a, b, a, sight)
  two_that_agree_with_a_third_agree(reach, b, a, c, sight)
}

pub proof fn a_stack_in_full_sight_is_known(reach: Reach, a: [Entry], b: [Entry], sight: Int) {
  require agree(reach, a, b, sight) and a.size < sight
  claim a == b
  decreases a.size

  if a.size > 0 {
    a_stack_in_full_sight_is_known(reach, below_top(a), below_top(b), sight - 1)
  }
}

// With no sought screen in a stack, only its top entries can be seen.
pub proof fn equal_tops_agree(reach: Reach, tops: [Entry], stack: [Entry], sight: Size) {
  require tops == stack[max(stack.size - sight, 0)..]
  require every entry in stack { not reach.has(entry.screen) }
  claim agree(reach, tops, stack, sight)
  decreases stack.size

  if sight == 0 or stack.is_empty() { return }
  equal_tops_agree(reach, below_top(tops), below_top(stack), sight - 1)
}
