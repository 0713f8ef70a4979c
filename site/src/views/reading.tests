import test_tabs { css }
import ../player { open_summit, word_at }
import ../pupil { open_lesson }

with test_tabs

test "the advice changes with the first mark, and only a draft may have more to find" {
  (is_lesson, advice) = each(
    (false, "There may be more. Pick a marked word again to rub it out."),
    (true, "Pick a marked word again to rub it out."),
  )
  tab = if is_lesson { open_lesson() } else { open_summit() }
  expect tab.texts(css(".advice"))
    == ["Mark each difference in either copy. If there are none, sign."]
  tab.click(word_at(tab, "left", 0, 0))
  expect tab.texts(css(".advice")) == [advice]
}
