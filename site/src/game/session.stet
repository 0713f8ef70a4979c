// The summit or the lesson in progress. It's saved after every change, and every tab shows it.
import page
import storage
import ../rules/briefcase
import ../rules/lesson { Lesson }
import ../rules/summit { Summit }
import ./questions { Question }
import ./records

pub type Business = idle | summit(Summit) | choosing_subject | lesson(Lesson)

// A summit and a lesson share this key, so there's only ever one of them. It isn't a slot's, since
// a save that fails has to take the one before it away too.
const business_key = "summit"

var tab_id = page.uuid()

// What was saved when this tab last looked. If it has changed since, another tab has been used.
var saved_text = Storage.get(:local, business_key)

pub var business = business_in(@saved_text)
pub var is_in_recess = @business is :summit(summit) and summit.stage is :reading(_)

pub live is_reading_draft = @business is :summit(summit) and summit.stage is :reading(_)
pub live is_reading_exercise = @business is :lesson(lesson) and lesson.stage is :reading(_)
pub live is_clock_running = @is_reading_draft and not @is_in_recess

live other_tabs = storage.watch(business_key, on.outside_change: _ = catch_up())

// Every change to the summit or the lesson goes through here. If another tab has moved it on, the
// change was meant for a screen that's out of date, and isn't made.
pub fn act(change: fn()) {
  if catch_up() { return }
  change()
  save()
}

// Takes on whatever another tab has saved, and returns false if there's nothing new.
fn catch_up() -> Bool {
  text = Storage.get(:local, business_key)
  if text == @saved_text { return false }
  @business = business_in(text)
  @saved_text = text
  @is_in_recess = @is_reading_draft
  quit_if_sure.stop()
  true
}

fn save() {
  text = packed_business()
  store(text)

  // Whatever the browser refused earlier is tried again, or a reload would bring back a draft's
  // points without its sightings, or a finished lesson without its grade.
  if @saved_text == text { records.retry_failed_saves() }
}

// A save that's out of date would give back time, a hint, or a draft that has been judged.
fn store(text: Text?) {
  if text == @saved_text { return }
  if Storage.set(:local, business_key, text) {
    @saved_text = text
  } else if Storage.set(:local, business_key, none) {
    @saved_text = none
  }
}

fn business_in(saved: Text?) -> Business {
  text = saved else return :idle
  if briefcase.unpack_summit(text) is some(summit) { return :summit(summit) }
  if briefcase.unpack_lesson(text) is some(lesson) { :lesson(lesson) } else { :idle }
}

fn packed_business() -> Text? {
  match @business {
    :summit(summit) => briefcase.pack_summit(summit, @tab_id, is_clock_running: @is_clock_running)
    :lesson(lesson) => briefcase.pack_lesson(lesson)
    :idle | :choosing_subject => none
  }
}

// Opening the page counts as using this tab, so a draft that's in sight in another goes into
// recess.
task stop_other_clocks {
  if @is_in_recess {
    act(() => {})
  }
}

pub fn go_to_first_screen() { act(() => take_up(:idle)) }

// Asking counts as using this tab, so no other tab's clock runs while the question is open. A tab
// that's out of date catches up instead of asking.
pub fn ask_to_quit(question: Question) { act(() => quit_if_sure(question)) }

action quit_if_sure(question: Question) {
  skip if running

  if await question.is_confirmed() { go_to_first_screen() }
}

// The rest are the steps of a change, so they're only ever called inside `act`.

pub fn take_up(take next: Business) {
  @business = next
  @is_in_recess = false
}

// This and `edit_lesson` return what `change` does, or none if there's nothing to change.
pub fn edit_summit<T: Owned>(change: fn(edit Summit) -> T) -> ignorable T? {
  if edit @business is :summit(summit) { some(change(edit summit)) } else { none }
}

pub fn edit_lesson<T: Owned>(change: fn(edit Lesson) -> T) -> ignorable T? {
  if edit @business is :lesson(lesson) { some(change(edit lesson)) } else { none }
}

pub fn set_recess(is_in_recess: Bool) { @is_in_recess = is_in_recess }

pub fn withdraw_save() { store(none) }
