import test_tabs { BrowserTab, css }
import ../player { differences, mark_all, open_summit, sign_unread, submit }

with test_tabs

// Plays every draft, and returns how many differences each had. The clock runs out on none.
fn play(tab: BrowserTab, is_careful: fn(Int) -> Bool) -> List<Int> {
  var counts = List<Int>()
  for round in 0..6 {
    counts.push(differences(tab).size)
    if is_careful(round) { mark_all(tab, "right") }
    submit(tab)
    tab.click(if round < 5 { "Next draft" } else { "Close the summit" })
  }

  counts
}

test "the minutes, the total and the headlines agree with what was played" {
  tab = open_summit()
  counts = play(tab, round => round % 2 == 1)

  var cells = List<Text>(), total = 0, all_caught = 0
  for round, count in counts {
    caught = if round % 2 == 1 { count } else { 0 }
    points = if count == 0 { 250 } else if caught > 0 { 100 * count + 100 } else { -50 * count }
    cells.extend(["{round + 1}", "{caught}", "{count - caught}", "0", points_text(points)])
    total += points
    all_caught += caught
  }

  expect tab.texts(css("tbody :is(td, th)")) == cells
  expect tab.count(css(".headlines li")) == counts.sum() - all_caught
  expect tab.texts(css(".points b")) == [points_text(total)]
  expect tab.texts(css(".summary"))[0].starts_with(
    "You caught {all_caught} of {counts.sum()} alterations, for {points_text(total)} points."
  )
}

test "the posting goes by the share that was caught in the whole summit" {
  careful_rounds = each(1, 3, 5)
  tab = open_summit()
  counts = play(tab, round => round < careful_rounds)
  caught = counts[..careful_rounds].sum()
  expect tab.texts(css(".title")) == [career.posting_for(caught, counts.sum() - caught, 0).title]
}

test "a perfect summit makes an ambassador, and its points stay the best" {
  tab = open_summit()
  best = play(tab, _ => true).sum(count => if count == 0 { 250 } else { 100 * count + 100 })
  expect tab.is_visible("Ambassador Extraordinary") and tab.count(css(".headlines")) == 0
  expect tab.has_text(css(".summary"), "That's your best at this pace.")

  tab.click("Open another summit")
  expect tab.is_visible("Draft 1 of 6") and tab.texts(css(".points b")) == ["0"]
  _ = play(tab, _ => false)
  expect tab.is_visible("Consul to a Small Rock")
  expect tab.has_text(css(".summary"), "Your best at this pace is {points_text(best)}.")
}

test "a false alarm is in the minutes, and costs the player the top posting" {
  tab = open_summit()
  for round in 0..6 {
    is_clean = differences(tab).is_empty()
    mark_all(tab, "left")
    if is_clean { tab.click(player.word_at(tab, "left", 0, 0)) }
    submit(tab)
    tab.click(if round < 5 { "Next draft" } else { "Close the summit" })
  }

  rows = tab.texts(css("tbody :is(td, th)")).chunks(5).list().map(row => row[1..].join(" "))
  expect rows.has("0 0 1 −40")
  expect tab.count(css(".title")) == 1 and not tab.is_visible("Ambassador Extraordinary")
}

test "a summit of less than nothing is still recorded, but the only way is up" {
  tab = open_summit()
  earlier_best: Int? = each(none, -9000, -10)
  if earlier_best is some(best) {
    tab.store(:local, "bests", `{"points":{"brisk":` + "{best}}}")
  }

  var total = 0
  for _ in 0..6 {
    total -= 50 * differences(tab).size + 40
    player.raise_false_alarm(tab)
    submit(tab)
    tab.click("Carry on")
  }

  remark = if earlier_best == -10 {
    "Your best at this pace is −10."
  } else {
    "The only way is up."
  }

  expect tab.texts(css(".summary"))[0].ends_with("for {points_text(total)} points. {remark}")
  tab.click("Change the pace")
  expect tab.texts(css(".best")) == ["Best: {points_text(max(total, earlier_best else total))}"]
}

test "a best is only praised if it's more than zero" {
  expect standing(1, 1) == "That's your best at this pace."
  expect standing(0, 0) == "The only way is up."
  expect standing(0, 1) == "Your best at this pace is 1."
}

test "the columns of the minutes are spread over the table" {
  set_time_limit(2m)

  tab = open_summit()
  sign_unread(tab, 6)
  for width in [1920, 1280, 1000, 700] {
    tab.resize(width, 800)
    even_share = tab.bounding_box(css("table")).width / 5.0
    for column in tab.bounding_boxes(css("thead th")) {
      expect 0.7 * even_share < column.width < 1.6 * even_share
    }
  }
}
