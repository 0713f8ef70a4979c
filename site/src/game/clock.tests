import test_tabs { css, open_tab, role, wait }
import ../player { clock, dial_ms, differences, mark, open_summit, submit }

with test_tabs

test "the clock counts down, and starts afresh for the next draft" {
  tab = open_summit()
  expect clock(tab) == ["1:10"]
  wait(12.5s)
  expect clock(tab) == ["0:58"] and tab.count(css(".urgent")) == 0
  swept = (tab.attribute(css(".sweep"), "stroke-dasharray") else "").cut(' ').0.to_float() else 0.0
  expect 82.0 < swept < 82.5  // 57.5 of the 70 seconds are left.
  wait(48s)
  expect clock(tab) == ["0:10"] and tab.count(css(".urgent")) == 1

  submit(tab)
  wait(5m)
  tab.click("Next draft")
  expect clock(tab) == ["1:10"] and tab.is_visible("Draft 2 of 6")
}

test "when time runs out, the draft is handed in with the marks that it has" {
  tab = open_summit()
  found = differences(tab)
  for difference in found { mark(tab, "left", difference) }
  wait(69s)
  expect not tab.is_visible("Next draft")
  wait(2s)
  expect tab.is_visible("Next draft")
  expect tab.texts(css(".points b")) == ["{100 * found.size}"]
}

test "a recess stops the clock, hides the copies and keeps the marks" {
  tab = open_summit()
  mark(tab, "left", differences(tab)[0])
  wait(5.5s)
  tab.click("Pause")
  wait(10m)
  expect not tab.is_visible(css(".sheet.left"))

  // Nor can the draft be handed in unseen.
  tab.press("ctrl+enter")
  tab.click("Resume")
  expect tab.is_visible(css(".sheet.left")) and tab.is_visible("Send back with 1 mark")
  wait(1s)
  expect clock(tab) == ["1:04"]
}

test "leaving the tab calls a recess, but only while a draft is being read" {
  tab = open_summit()
  tab.hide()
  wait(10m)
  tab.show()
  expect tab.is_visible(role(:dialog, "Recess")) and clock(tab) == ["1:10"]

  tab.press("escape")
  submit(tab)
  tab.hide()
  tab.show()
  tab.click("Next draft")
  expect not tab.is_visible(role(:dialog, "Recess"))
}

test "a summit that's abandoned leaves nothing running in the next" {
  tab = open_summit()
  wait(30s)
  tab.click("Pause")
  tab.click("Abandon the summit")
  tab.click("Abandon it")
  tab.click("Open the summit")
  wait(1.5s)
  expect clock(tab) == ["1:09"]
}

test "declining to abandon the summit returns to the recess, and never uncovers the copies" {
  tab = open_summit()
  wait(2.55s)
  tab.click("Pause")
  uses_escape = each(false, true)
  always(
    () => not tab.is_visible(css(".sheet")),
    () => {
      tab.click("Abandon the summit")
      expect tab.has_text(css("dialog"), "Its points will be lost.")
      wait(1m)
      if uses_escape { tab.press("escape") } else { tab.double_click("Cancel") }
      wait(1m)
    },
  )
  expect tab.is_visible(role(:dialog, "Recess")) and not tab.is_visible("Abandon it")
  expect dial_ms(tab, allowed_ms) == 67_450

  tab.click("Resume")
  expect tab.is_visible(css(".sheet"))
}

test "glimpses between recesses are charged for, however short each one is" {
  tab = open_summit()
  for _ in 0..50 {
    wait(90ms)
    tab.press("p")
    tab.press("escape")
  }

  expect clock(tab) == ["1:06"]
}

// A few of the clock's ticks at most, so that steps fall on them and between them.
type Milliseconds = Int where 0 <= it <= 250

type Step = read(Milliseconds) | pause(Milliseconds) | look_away(Milliseconds) | toggle_mark

const allowed_ms = 70_000

// Takes the steps on a new draft, and checks the page against a stopwatch. They use keys, which do
// nothing once the draft is in.
fn expect_true_clock(steps: [Step]) {
  tab = open_summit()
  tab.press("tab")
  var left_ms = allowed_ms, is_marked = false
  for step in steps {
    match step {
      :read(ms) => {
        wait(Duration.from_ms(ms))
        left_ms -= ms
      }
      :pause(ms) | :look_away(ms) => {
        if step is :pause(_) {
          tab.press("p")
          wait(Duration.from_ms(ms))
        }

        // A player who has paused may well look away too.
        tab.hide()
        wait(Duration.from_ms(ms))
        tab.show()
        expect tab.is_visible(role(:dialog, "Recess")) == (left_ms > 0)
        if left_ms > 0 { expect dial_ms(tab, allowed_ms) == left_ms }
        tab.press("escape")
      }
      :toggle_mark => {
        tab.press("space")
        if left_ms > 0 { is_marked = not is_marked }
      }
    }
  }

  tab.press("ctrl+enter")
  expect tab.is_visible("Out of time") == (left_ms <= 0)
  expect tab.count(css(".word.marked")) == Int(is_marked)
}

test "the clock runs for just the time that the copies are in sight" (steps: [Step; 10]) {
  expect_true_clock(steps)
}

test "what a player does counts just if time isn't up, even between two ticks" {
  set_time_limit(2m)

  last = each(Step.read(0), Step.pause(0), Step.look_away(0), Step.toggle_mark)
  spare_ms = each(0, 1)

  // The pause puts the ticks out of step with the deadline.
  opening: List<Step> = [:read(250 - spare_ms), :pause(0)]
  expect_true_clock(opening + List.filled(allowed_ms / 250 - 1, Step.read(250)) + [last])
}

type LateTicks { ms: Int }

LateTicks is Ticks {
  fn gap_ms(self) -> Int { @ms }
}

test "a late tick charges for all the time since the last" with Ticks = LateTicks { ms: 5000 } {
  tab = open_tab("/")
  tab.click("Crisis")
  tab.click("Open the summit")
  wait(4999ms)
  expect clock(tab) == ["0:36"]
  wait(1ms)
  expect clock(tab) == ["0:31"]
}

test "the clock is true even if no tick ever comes" with Ticks = LateTicks { ms: 1_000_000 } {
  last = each(Step.read(0), Step.pause(0), Step.look_away(0), Step.toggle_mark)
  seconds = each(5, 69, 70)
  expect_true_clock(List.filled(4 * seconds, Step.read(250)) + [last])
}
