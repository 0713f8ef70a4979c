fn signed_unread(seed: Int, paper: Paper) -> Summit {
  var summit = Summit(seed, :brisk, paper, Dossier {})
  while summit.stage is not :over {
    _ = summit.hand_in()
    summit.advance(paper, Dossier {})
  }

  summit
}

test "a summit has six growing drafts, with no clause twice" (seed: u32, paper: Paper) {
  drafts = signed_unread(seed, paper).verdicts.map(it => it.draft)
  expect drafts.map(it => it.passages.size) == [2, 2, 3, 3, 4, 4]
  expect Set.of(drafts.flat_map(it => it.passages.map(passage => passage.clause.text))).size == 18
}

test "the first pair differs, and some later pair has no alterations" (seed: u32, paper: Paper) {
  counts = signed_unread(seed, paper).verdicts
    .map(it => it.draft.passages.sum(passage => passage.article.alterations.size))
  expect counts[0] > 0 and counts.has(0)
}

test "any draft but the first may be the only clean one" {
  var lone_clean = Set<Int>()
  for seed in 0..100 {
    var rng = random.new(seed)
    counts = plan_alterations(edit rng)
    if counts.count(it => it == 0) == 1 and counts.find(0) is some(round) { lone_clean.add(round) }
  }

  expect lone_clean == Set.of([1, 2, 3, 4, 5])
}

fn expect_different_breaks(seed: Int, paper: Paper) {
  for judged in signed_unread(seed, paper).verdicts {
    for passage in judged.draft.passages {
      left = paper.lines(passage.article, :left).map(line => line[0])
      right = paper.lines(passage.article, :right)
        .map(line => line[0])
        .filter(it => it.begins_word())
        .map(it => it.word.place)
      expect left.map(it => it.word.place).filter(place => right.has(place)) == [0]
    }
  }
}

test "the copies never begin a line at the same word, but for the first" (seed: u32, paper: Paper) {
  expect_different_breaks(seed, paper)
}

test "a step that comes twice, or at the wrong stage, does nothing" {
  var summit = Summit(1, :crisis, :wide, Dossier {})
  opening = copy summit.stage
  summit.advance(:wide, Dossier {})
  expect summit.stage == opening

  expect not summit.hand_in().is_empty()
  expect summit.hand_in().is_empty()
  summit.toggle(0, Mark { side: :left, place: 1 })
  summit.spend(1000)
  expect summit.verdicts.size == 1 and summit.draft_number() == 1
  expect summit.verdicts[0].marks.all(marks => marks.is_empty())
}

test "breaks differ even where both copies would fill their lines alike, or split a doubled word" {
  expect_different_breaks(79, :wide)
  expect_different_breaks(1048577, :narrow)
}
