// What the player can do at a summit.
import ../rules/marking { Mark }
import ../rules/summit { Summit }
import ./clock
import ./dealing { draw_seed, paper_for_window }
import ./records
import ./session

live stopwatch = clock.stopwatch(session.is_clock_running, on.tick: session.act(() => keep_time()))

pub fn begin() {
  session.act(() => {
    session.take_up(:summit(Summit(draw_seed(), records.pace, paper_for_window(), records.dossier)))
    @stopwatch.start()
  })
}

pub fn toggle(passage: Size, mark: Mark) {
  session.act(() => {
    keep_time()
    session.edit_summit(summit => summit.toggle(passage, mark))
  })
}

pub fn hand_in() { session.act(() => judge_draft()) }

pub fn advance() {
  session.act(() => {
    session.edit_summit(summit => summit.advance(paper_for_window(), records.dossier))
    @stopwatch.start()
  })
}

pub fn call_recess() {
  if not session.is_clock_running { return }
  session.act(() => {
    keep_time()
    session.set_recess(session.is_reading_draft)
  })
}

pub fn resume() {
  session.act(() => {
    session.set_recess(false)
    @stopwatch.start()
  })
}

pub fn ask_to_abandon() { session.ask_to_quit(:abandon_summit) }

// Nobody should lose a draft by looking at another tab. A page that's reloaded or closed is hidden
// first, so this also saves the exact time that it had left.
task recess_when_hidden {
  loop {
    await Window.wait_for(["visibilitychange"])
    if not Window.is_visible() { call_recess() }
  }
}

// The player acts between ticks, so the clock is brought up to date before each thing that they do.
fn keep_time() {
  charge_for_time()
  :summit(summit) = session.business else return
  if summit.stage is :reading(desk) and desk.is_out_of_time() { judge_draft() }
}

fn charge_for_time() {
  if session.is_in_recess { return }
  ms = @stopwatch.take_ms()
  session.edit_summit(summit => summit.spend(ms))
}

fn judge_draft() {
  charge_for_time()
  sightings = session.edit_summit(summit => summit.hand_in()) else return
  records.add(:judged_draft(sightings))
  if session.business is :summit(summit) and summit.is_complete() {
    records.add(:finished_summit(summit.pace, summit.points()))
  }
}
