import ./rules/contest { Contest, contest_ms, gulps_taken }
import ./rules/eel { Eel }
import ./rules/filter { Filter }
import ./rules/sea { Sea }

// One pixel is two units of the sea.
const view = Camera { frame: Vector(720.0, 540.0) }

fn Helm.orders_at(edit self, time: Int) -> Orders {
  @catch_up(time)
  @next_orders(Vector(5.0, 5.0), view)
}

fn pressed() -> Helm {
  var helm = Helm()
  helm.press_sea(Vector(400.0, 270.0), 0)
  helm
}

test "a tap sends the eel there, and doesn't inflate it" {
  var helm = pressed()
  expect helm.orders_at(249) == Orders {}
  helm.lift_press(view, 249)
  expect helm.orders_at(1249) == Orders { target: Vector(80.0, 0.0) }
}

test "a hold inflates the eel and steers it, until it's lifted" {
  var helm = pressed()
  expect helm.orders_at(250) == Orders { target: Vector(80.0, 0.0), grip: :held }
  helm.move_press(Vector(360.0, 300.0), 250)
  expect helm.orders_at(450) == Orders { target: Vector(0.0, 60.0), grip: :held }
  helm.lift_press(view, 450)
  expect helm.orders_at(466) == Orders {}
}

test "a drag neither steers nor inflates, however long it lasts" {
  var helm = pressed()
  helm.move_press(Vector(300.0, 300.0), 0)
  expect helm.orders_at(1000) == Orders {}
  helm.lift_press(view, 1000)
  expect helm.orders_at(1016) == Orders {}
}

test "the mouth stays open until the last thing that holds it is let go" {
  var helm = Helm()
  helm.pull(:gulp_key, 0)
  helm.pull(:gulp_button, 100)
  helm.let_go(:gulp_key, 150)
  expect helm.orders_at(200).grip == :held
  helm.let_go(:gulp_button, 200)
  expect helm.orders_at(216).grip == :released
}

test "a cancel is reported once, even if the press is lifted before the next frame" {
  var helm = pressed()
  _ = helm.orders_at(1000)
  helm.cancel()
  helm.lift_press(view, 1000)
  expect helm.orders_at(1016).grip == :canceled
  expect helm.orders_at(1032).grip == :released
}

test "the keys take over from a tap, and the eel stops when they're let go" {
  var helm = pressed()
  helm.lift_press(view, 0)
  helm.pull(:left, 0)
  helm.pull(:down, 0)
  expect helm.orders_at(16).target == Vector(-95.0, 105.0)
  helm.let_go(:left, 16)
  helm.let_go(:down, 16)
  expect helm.orders_at(32).target is none
}

// A helm and an eel on a page whose frames are `gaps` apart, in turn. Each event is heard `lag` ms
// after it happened.
type SlowPage {
  gaps: List<Int>,
  lag: Int = 0,
  helm: Helm = Helm(),
  eel: Eel = Eel(Vector {}, 0.0, 100.0),
  now: Int = 0,
  frames: Int = 0,
  last_frame: Int = 0,
  snaps: Int = 0,
}

fn SlowPage.wait(edit self, ms: Int) {
  @now += ms
  loop {
    gap = @gaps[@frames % @gaps.size]
    if @last_frame + gap > @now + @lag { return }
    @frames += 1
    @last_frame += gap
    orders = @helm.orders_at(@last_frame)
    @snaps += Int(@eel.work_jaw(orders.grip, gap) is not none)
  }
}

fn SlowPage.press_sea_for(edit self, ms: Int) {
  @helm.press_sea(Vector(400.0, 270.0), @now)
  @wait(ms)
  @helm.lift_press(view, @now)
}

test "a tap that comes at the end of a long frame is still a tap" {
  var page = SlowPage { gaps: [250] }
  page.wait(220)
  page.press_sea_for(60)
  page.wait(500)
  expect page.snaps == 0 and page.helm.target == Vector(80.0, 0.0)
}

type Gesture =
  | tap(BriefPress)
  | drag(Hesitation)
  | slip(Slip)
  | hold_sea(u8)
  | hold_key(u8)
  | rest(u8)

type BriefPress = Int where 0 <= it < 450
type Hesitation = Int where 0 <= it < 250
type Slip = Int where 0 <= it < 200
type Gap = Int where 4 <= it <= 250

fn SlowPage.press_key_for(edit self, ms: Int) {
  @helm.pull(:gulp_key, @now)
  @wait(ms)
  @helm.let_go(:gulp_key, @now)
}

fn SlowPage.drag_after(edit self, ms: Int) {
  @helm.press_sea(Vector(400.0, 270.0), @now)
  @wait(ms)
  @helm.move_press(Vector {}, @now)
  @wait(1000)
  @helm.lift_press(view, @now)
}

test "each long hold gulps once and nothing brief does, wherever the frames fall" (
  gestures: List<Gesture>,
  gaps: List<Gap>,
  last_gap: Gap,
  lag: u8,
) {
  var page = SlowPage { gaps: gaps.map(gap => Int(gap)) + [last_gap], lag }
  for gesture in gestures {
    match gesture {
      :tap(ms) => page.press_sea_for(ms)
      :drag(ms) => page.drag_after(ms)
      :slip(ms) => page.press_key_for(ms)
      :hold_sea(extra) => page.press_sea_for(1000 + Int(extra))
      :hold_key(extra) => page.press_key_for(750 + Int(extra))
      :rest(ms) => page.wait(ms)
    }
  }

  page.wait(500)
  expect page.snaps == gestures.count(gesture => gesture is :hold_sea(_) | :hold_key(_))
}

const last_second_ms = 1000

// When the clock runs out, counting from the start of its last second. As on the page, a frame
// counts for at most 250 ms.
fn bell_after(gaps: [Int]) -> Int {
  var now = 0, left = last_second_ms, frames = 0
  loop {
    gap = gaps[frames % gaps.size]
    if min(gap, 250) >= left { return now + left }
    (now, left, frames) = (now + gap, left - min(gap, 250), frames + 1)
  }
}

// Space goes down `lead` ms before the bell, and stays down for `hold` ms. The frames of the last
// second are `gaps` apart, in turn, and each event is heard by a frame up to `early` ms before it.
fn gulps_at_bell(gaps: [Int], lead: Int, hold: Int = 60_000, early: Int = 0) -> Int {
  var contest = Contest(Sea([]))
  contest.start()
  while contest.played_ms < contest_ms - last_second_ms {
    contest.advance(Orders {}, Filter {}, 250)
  }

  down = bell_after(gaps) - lead
  var helm = Helm(), now = 0, frames = 0, heard = -1
  while contest.phase is :playing {
    gap = gaps[frames % gaps.size]
    (now, frames) = (now + gap, frames + 1)
    if heard < down <= now + early { helm.pull(:gulp_key, down) }
    if heard < down + hold <= now + early { helm.let_go(:gulp_key, down + hold) }
    heard = now + early
    ms = min(gap, 250)
    helm.expect_bell(now + contest_ms - contest.played_ms - ms)
    contest.advance(helm.orders_at(now), Filter {}, ms)
  }

  gulps_taken(contest.sea.gulps, :you)
}

test "Space that goes down at the very end of a long frame, just before the bell, spends no gulp" {
  // The last frame but one ends 100 ms before the bell.
  gaps = [150, 250, 250, 250, 250]
  expect gulps_at_bell(gaps, 100) == 0
  expect gulps_at_bell(gaps, 600) == 1
}

type GapOrStall = Int where 4 <= it <= 1500

test "no hold that began under a fifth of a second before the bell gulps, however it ends" (
  gaps: List<GapOrStall>,
  last_gap: GapOrStall,
  lead: Slip,
  hold: u16,
  early: u8,
) {
  frames = gaps.map(gap => Int(gap)) + [last_gap]
  expect gulps_at_bell(frames, lead, hold: hold, early: early) == 0
}

test "a hold that began well before the bell gulps once, wherever the frames fall" (
  gaps: List<Gap>,
  last_gap: Gap,
  extra: u8,
) {
  expect gulps_at_bell(gaps.map(gap => Int(gap)) + [last_gap], 450 + Int(extra)) == 1
}
