// The page's state: the summit or the lesson in progress, and what's saved between visits.
import page
import storage
import widgets/dialog
import ./rules/briefcase
import ./rules/career { Bests }
import ./rules/dossier { Dossier }
import ./rules/lesson { Lesson }
import ./rules/marking { Mark }
import ./rules/report_card { ReportCard }
import ./rules/subject { Subject }
import ./rules/summit { Pace, Summit }
import ./rules/typeset { Paper }

// In a window of fewer pixels than this, long lines would need type too small to read a comma in.
const least_width_for_wide_paper = 1000

// A summit and a lesson share this key, so there's only ever one of them. It isn't a slot's, since
// a save that fails has to take the one before it away too.
const business_key = "summit"

pub type Business = idle | summit(Summit) | choosing_subject | lesson(Lesson)

var tab_id = page.uuid()

// What was saved when this tab last looked. If it has changed since, another tab has been used.
var saved_text = Storage.get(:local, business_key)

pub var business = business_in(@saved_text)
pub var is_in_recess = @business is :summit(summit) and summit.stage is :reading(_)

// The time since this has yet to come off the clock, if it's running.
var charged_until = Clock.monotonic()

live saved_dossier = storage.slot("dossier", Dossier {})
live saved_bests = storage.slot("bests", Bests {})
live saved_pace = storage.slot("pace", Pace.brisk)
live saved_card = storage.slot("report_card", ReportCard {})
live other_tabs = storage.watch(business_key, on.outside_change: _ = catch_up())

pub live dossier = @saved_dossier.value
pub live bests = @saved_bests.value
pub live pace = @saved_pace.value
pub live card = @saved_card.value
pub live is_reading = @business is :summit(summit) and summit.stage is :reading(_)
pub live is_in_exercise = @business is :lesson(lesson) and lesson.stage is :reading(_)
live is_clock_running = @is_reading and not @is_in_recess

// A draft keeps the paper that it was dealt on, so its lines don't move if the window is resized.
fn paper_for_window() -> Paper {
  if Window.size().0 < least_width_for_wide_paper { :new_narrow } else { :new_wide }
}

fn draw_seed() -> Int { Random.below(1 << 53) }

pub fn choose_pace(chosen: Pace) { @saved_pace.set(chosen) }

pub fn begin() {
  act(() => {
    @business = :summit(Summit(draw_seed(), @pace, paper_for_window(), @dossier))
    start_clock()
  })
}

pub fn toggle(passage: Size, mark: Mark) {
  act(() => {
    keep_time()
    if edit @business is :summit(summit) { summit.toggle(passage, mark) }
  })
}

pub fn hand_in() { act(() => judge_draft()) }

fn judge_draft() {
  charge_for_time()
  sightings = if edit @business is :summit(summit) { summit.hand_in() } else { return }

  // The unjudged draft goes first, so that it's never saved beside its own sightings. That also
  // gives the dossier and the bests first claim on any room that's left.
  store(none)
  @saved_dossier.change(it => it.record(sightings))
  if @business is :summit(summit) and summit.is_complete() {
    record_best(summit.pace, summit.points())
  }
}

fn record_best(pace: Pace, points: Int) { @saved_bests.change(it => it.record(pace, points)) }

pub fn advance() {
  act(() => {
    if edit @business is :summit(summit) { summit.advance(paper_for_window(), @dossier) }
    start_clock()
  })
}

pub action ask_to_forget() {
  skip if running

  is_sure = await dialog.confirm(
    "Feed your dossier to a goat?",
    detail: "The typists will forget everything that they know about your blind spots.",
    accept: "Feed the goat",
    is_destructive: true,
  )
  if is_sure { @saved_dossier.set(Dossier {}) }
}

pub fn call_recess() {
  if not @is_clock_running { return }
  act(() => {
    keep_time()
    @is_in_recess = @is_reading
  })
}

pub fn resume() {
  act(() => {
    @is_in_recess = false
    start_clock()
  })
}

// Asking counts as using this tab, so no other tab's clock runs while the question is open.
pub fn ask_to_abandon() { act(() => abandon_if_sure()) }

action abandon_if_sure() {
  skip if running

  is_sure = await dialog.confirm(
    "Abandon the summit?",
    detail: "Its points will be lost. Your dossier keeps the drafts that you've handed in.",
    accept: "Abandon it",
    is_destructive: true,
  )
  if is_sure { walk_out() }
}

pub fn walk_out() {
  act(() => {
    @business = :idle
    @is_in_recess = false
  })
}

pub fn go_to_school() { act(() => @business = :choosing_subject) }

pub fn begin_lesson(subject: Subject) {
  act(() => @business = :lesson(Lesson(draw_seed(), subject, paper_for_window(), @dossier)))
}

pub fn toggle_in_exercise(mark: Mark) { study(lesson => lesson.toggle(mark)) }

pub fn ask_tutor() { study(lesson => lesson.ask_tutor()) }

pub fn hand_in_exercise() {
  act(() => {
    was_last = if edit @business is :lesson(lesson) { lesson.hand_in() } else { return }
    if was_last and @business is :lesson(lesson) { record_grade(lesson) }
  })
}

// As with a draft, the unjudged exercise goes first, so that it's never saved beside its grade.
fn record_grade(finished: Lesson) {
  store(none)
  @saved_card.change(it => it.record(finished))
}

pub fn advance_lesson() { study(lesson => lesson.advance(paper_for_window())) }

// A tab that's out of date catches up instead of asking.
pub fn ask_to_leave() { act(() => leave_if_sure()) }

action leave_if_sure() {
  skip if running

  is_sure = await dialog.confirm(
    "Leave the lesson?",
    detail: "It won't be graded, and the tutor will eat your exercises.",
    accept: "Leave it",
    is_destructive: true,
  )
  if is_sure { walk_out() }
}

fn study(change: fn(edit Lesson)) {
  act(() => {
    if edit @business is :lesson(lesson) { change(edit lesson) }
  })
}

// Every change to the summit or the lesson goes through here. If another tab has moved it on, the
// change was meant for a screen that's out of date, and isn't made.
fn act(change: fn()) {
  if catch_up() { return }
  change()
  save()
}

// Takes on whatever another tab has saved, and returns false if there's nothing new.
fn catch_up() -> Bool {
  text = Storage.get(:local, business_key)
  if text == @saved_text { return false }
  @business = business_in(text)
  @saved_text = text
  @is_in_recess = @is_reading
  abandon_if_sure.stop()
  leave_if_sure.stop()
  true
}

// Opening the page counts as using this tab, so a draft that's in sight in another goes into
// recess.
task stop_other_clocks {
  if @is_in_recess {
    act(() => {})
  }
}

fn business_in(saved: Text?) -> Business {
  text = saved else return :idle
  if briefcase.unpack(text) is some(summit) { return :summit(summit) }
  if briefcase.unpack_lesson(text) is some(lesson) { :lesson(lesson) } else { :idle }
}

fn packed_business() -> Text? {
  match @business {
    :summit(summit) => briefcase.pack(summit, @tab_id, is_clock_running: @is_clock_running)
    :lesson(lesson) => briefcase.pack_lesson(lesson)
    :idle | :choosing_subject => none
  }
}

fn save() {
  text = packed_business()
  store(text)
  if @saved_text != text { return }

  // Whatever the browser refused earlier is tried again, or a reload would bring back a draft's
  // points without its sightings, or a finished lesson without its grade.
  if @saved_dossier.has_failed {
    @saved_dossier.change(_ => {})
  }

  if @saved_bests.has_failed {
    @saved_bests.change(_ => {})
  }

  if @saved_card.has_failed {
    @saved_card.change(_ => {})
  }
}

// A save that's out of date would give back time, a hint, or a draft that has been judged.
fn store(text: Text?) {
  if text == @saved_text { return }
  if Storage.set(:local, business_key, text) {
    @saved_text = text
  } else if Storage.set(:local, business_key, none) {
    @saved_text = none
  }
}

fn start_clock() { @charged_until = Clock.monotonic() }

// Any part of a millisecond is left for the next charge.
fn charge_for_time() {
  if @is_in_recess { return }
  ms = (Clock.monotonic() - @charged_until).ms()
  @charged_until += Duration.from_ms(ms)
  if edit @business is :summit(summit) { summit.spend(ms) }
}

// The player acts between ticks, so the clock is brought up to date before each thing that they do.
fn keep_time() {
  charge_for_time()
  if @business is :summit(summit) and summit.stage is :reading(desk) and desk.is_out_of_time() {
    judge_draft()
  }
}

// The time from one tick to the next. It's a port so that a test can make the ticks late, as a busy
// machine does.
pub port Ticks {
  gap_ms() -> Int
}

pub data SteadyTicks {}

pub SteadyTicks is Ticks {
  fn gap_ms(self) -> Int { 100 }
}

task run_clock {
  run while @is_clock_running

  loop {
    await sleep(Duration.from_ms(Ticks.gap_ms()))
    act(() => keep_time())
  }
}

// Nobody should lose a draft by looking at another tab. A page that's reloaded or closed is hidden
// first, so this also saves the exact time that it had left.
task recess_when_hidden {
  loop {
    await Window.wait_for(["visibilitychange"])
    if not Window.is_visible() { call_recess() }
  }
}
