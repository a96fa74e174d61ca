// The customer's phone: its history stack, what each tap does to it, and what must never show.
import ./faults { Alarm, Fault }
import ./flow { Arrow, Flow, Id, Move }

// `is_spent` marks a confirmation that has been completed. It stays on the entry, so an old
// payment's confirmation is still known for what it is after a new payment has begun.
pub data Entry { screen: Id, is_dialog: Bool = false, is_spent: Bool = false }

pub data Phone {
  // The last entry is the top. With none, the app is closed.
  stack: List<Entry> = [],
  is_signed_in: Bool,
  // The confirmations that stand completed. They're sorted, so that equal phones compare equal.
  completed: List<Id> = [],
  // Those that the latest tap completed, though they stood completed already.
  paid_twice: List<Id> = [],
}

pub type Tap = open_app | arrow(Id) | notification(screen: Id) | back

// The phone before the first tap.
pub fn Phone.new(flow: Flow) -> Phone { Phone { is_signed_in: flow.launch.is_signed_in } }

pub fn Phone.top_screen(self) -> Id? {
  claim if @stack.is_empty() { result is none } else { result == @stack[@stack.size - 1].screen }

  @stack.last()?.screen
}

// What's wrong with the screen that the customer is looking at, and then with the tap that led to
// it.
pub fn Phone.alarms(self, flow: Flow) -> List<Alarm> {
  claim every id: Id {
    result.has(:exposed(id)) == (@top_screen() == id and flow.is_private(id) and not @is_signed_in)
  }

  claim every id: Id {
    result.has(:reopened(id)) == (flow.is_one_time(id) and @shows_spent(id))
  }

  claim every id: Id {
    result.has(:paid_twice(id))
      == (flow.is_one_time(id) and @paid_twice.has(id) and not @shows_spent(id))
  }

  shown: List<Alarm> = if @stack.last() is some(top) { @alarms_if_shown(flow, top) } else { [] }
  if @paid_twice.is_empty() { return shown }

  // Going through the map's screens gives each confirmation once, and in the map's order, however
  // a file has listed them on the arrow. That order settles which of two problems comes first.
  paid = flow.screens.keys().filter(id => flow.is_one_time(id) and @paid_twice.has(id))
  unshown = paid.filter(id => not shown.has(:reopened(id)))
  prove every id: Id {
    shown.has(:reopened(id)) == (flow.is_one_time(id) and @shows_spent(id))
  }

  shown + unshown.map(id => Alarm.paid_twice(id))
}

spec fn Phone.shows_spent(self, screen: Id) -> Bool {
  @top_screen() == screen and @stack.last()?.is_spent == true
}

// What would be wrong if this entry were on top, as when Back uncovers it.
pub fn Phone.alarms_if_shown(self, flow: Flow, entry: Entry) -> List<Alarm> {
  var alarms = List<Alarm>()
  if not @is_signed_in and flow.is_private(entry.screen) { alarms.push(:exposed(entry.screen)) }
  if entry.is_spent and flow.is_one_time(entry.screen) { alarms.push(:reopened(entry.screen)) }
  alarms
}

// The fault behind each of the alarms.
pub fn Phone.faults(self, flow: Flow) -> List<Fault> {
  claim every id: Id {
    result.has(:exposed(id)) == (@top_screen() == id and flow.is_private(id) and not @is_signed_in)
  }

  claim every id: Id {
    result.has(:reused(id)) == (flow.is_one_time(id) and (@shows_spent(id) or @paid_twice.has(id)))
  }

  @alarms(flow).map(alarm => alarm.fault())
}

pub fn Phone.allows(self, flow: Flow, tap: Tap) -> Bool {
  match tap {
    :open_app => @stack.is_empty() and @first_screen(flow) is not none
    :arrow(id) => flow.arrows.get(id) is some(arrow) and @offers(arrow, @top_screen())
    :notification(screen) => @landing(flow, screen) is not none
    :back => not @stack.is_empty()
  }
}

// It's asked of every arrow at every step of a search, so the caller looks up the top screen.
fn Phone.offers(self, arrow: Arrow, top: Id?) -> Bool {
  if arrow.is_from_any_screen() { top is not none and @is_signed_in } else { arrow.from == top }
}

// Returns none for a tap that the customer can't make from here.
pub fn Phone.after(self, flow: Flow, tap: Tap) -> Phone? {
  claim (result is not none) == @allows(flow, tap)

  if not @allows(flow, tap) { return none }
  match tap {
    :open_app => @showing(try @first_screen(flow), :clear)
    :arrow(id) => @along(try flow.arrows.get(id))
    :notification(source) => {
      (screen, move) = try @landing(flow, source)
      @showing(screen, move)
    }
    :back => Phone { ..copy self, stack: below_top(@stack), paid_twice: [] }
  }
}

// The screen that this tap would return or unwind to, if that has no entry in the stack.
pub fn Phone.missing_screen(self, flow: Flow, tap: Tap) -> Id? {
  :arrow(id) = tap else return none
  sought = try flow.arrows.get(id)?.sought()
  if down_to(@stack, sought).is_empty() { sought } else { none }
}

// Every tap that the customer can make. Where two sequences tie, this order picks the one reported.
pub fn Phone.taps(self, flow: Flow) -> List<Tap> {
  claim every tap: Tap { result.has(tap) == @allows(flow, tap) }

  top = @top_screen()
  offered = flow.arrows.filter((_, arrow) => @offers(arrow, top))
  arrows = offered.keys().sorted_by(id => offered[id].is_from_any_screen())
  notified = flow.screens.filter((_, screen) => screen.notification is not none).keys()
  var taps: List<Tap> = [:open_app, :back]
  taps.append(arrows.map(id => Tap.arrow(id)))
  taps.append(notified.map(id => Tap.notification(id)))

  // No tap that's allowed has been left out.
  prove every id: Id {
    not @allows(flow, :arrow(id)) or (arrows.has(id) and taps.has(:arrow(id)))
  }

  prove every id: Id {
    not @allows(flow, :notification(id)) or (notified.has(id) and taps.has(:notification(id)))
  }

  taps.filter(tap => @allows(flow, tap))
}

// The phone after a sequence of taps from the very start, or none if one of them can't be made.
pub fn replay(flow: Flow, taps: [Tap]) -> Phone? {
  claim result == outcome(flow, taps)

  var phone = Phone(flow)
  for done, tap in taps {
    invariant outcome(flow, taps[..done]) == phone

    phone = try phone.after(flow, tap)
  }

  phone
}

// What `replay` works out, in the form that a proof by induction needs.
pub spec fn outcome(flow: Flow, taps: [Tap]) -> Phone? {
  last = taps.last() else return Phone(flow)
  before = try outcome(flow, taps[..taps.size - 1])
  before.after(flow, last)
}

// Whether the customer can make these taps, and the last of them raises this alarm.
pub spec fn raises(flow: Flow, taps: [Tap], alarm: Alarm) -> Bool {
  outcome(flow, taps) is some(phone) and phone.alarms(flow).has(alarm)
}

// Whether the customer can make these taps, and the last of them causes this fault.
pub spec fn reproduces(flow: Flow, taps: [Tap], fault: Fault) -> Bool {
  outcome(flow, taps) is some(phone) and phone.faults(flow).has(fault)
}

fn Phone.first_screen(self, flow: Flow) -> Id? {
  preferred = if @is_signed_in { flow.launch.signed_in_screen } else { none }
  preferred else try flow.launch.screen
}

// The screen that this screen's notification would open, and how.
fn Phone.landing(self, flow: Flow, screen: Id) -> (Id, Move)? {
  notification = try flow.screens.get(screen)?.notification
  if notification.is_withdrawn_when_done and @completed.has(screen) { return none }
  if notification.needs_sign_in and not @is_signed_in {
    return (try @first_screen(flow), Move.clear)
  }

  (screen, notification.move.as_move)
}

// The screen is shown before anything is completed, since a receipt that's opened by the very tap
// that completes it is being seen for the first time.
fn Phone.along(self, arrow: Arrow) -> Phone {
  is_signed_in = match arrow.session {
    :keep => @is_signed_in
    :sign_in => true
    :sign_out => false
  }

  leaving = Phone {
    stack: spend(spend(@stack, @completed), arrow.completes),
    is_signed_in,
    completed: @completed.filter(id => not arrow.renews.has(id)),
  }

  completed = leaving.completed + arrow.completes.filter(id => not leaving.completed.has(id))
  paid_twice = arrow.completes.filter(id => @completed.has(id))
  Phone { ..leaving.moved_by(arrow), completed: completed.sorted(), paid_twice }
}

fn Phone.moved_by(self, arrow: Arrow) -> Phone {
  sought = arrow.sought() else return @showing(arrow.to, arrow.move)
  kept = down_to(@stack, sought)
  if kept.is_empty() { return @showing(arrow.to, arrow.move) }
  uncovered = Phone { ..copy self, stack: kept }
  if arrow.move == :return_to { uncovered } else { uncovered.showing(arrow.to, :stack) }
}

// Opens a new entry, which a Return does only if it finds no old one.
fn Phone.showing(self, screen: Id, move: Move) -> Phone {
  var stack = match move {
    :stack | :dialog | :unwind => spend(@stack, @completed)
    :replace | :return_to => spend(below_top(@stack), @completed)
    :clear => []
  }

  stack.push(Entry { screen, is_dialog: move == :dialog, is_spent: @completed.has(screen) })
  Phone { ..copy self, stack, paid_twice: [] }
}

pub fn below_top(stack: [Entry]) -> [Entry] { stack[..max(stack.size - 1, 0)] }

// The stack without the entries above this screen's nearest entry. It's empty if there's none.
pub fn down_to(stack: [Entry], screen: Id) -> [Entry] {
  claim result.size <= stack.size and result == stack[..result.size]
  claim result.is_empty() or stack[result.size - 1].screen == screen
  claim every i in result.size..stack.size { stack[i].screen != screen }

  nearest = stack.find_last_where(entry => entry.screen == screen) else return stack[..0]
  stack[..nearest + 1]
}

fn spend(stack: [Entry], screens: [Id]) -> List<Entry> {
  stack.map(entry => Entry { ..entry, is_spent: entry.is_spent or screens.has(entry.screen) })
}
