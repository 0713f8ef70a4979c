// The two copies after they've been handed in, with every alteration and false alarm shown.
import ../rules/article { Alteration, Article, Side, Word }
import ../rules/marking { Mark, Review }
import ../rules/typeset { Paper }
import ../rules/verdict { Verdict }
import ./sheets { Lines, Sheets }

pub view Corrections(verdict: Verdict) {
  <Sheets passage_count={verdict.reviews.size}>
    view passage(index, side) {
      <CorrectedPassage
        paper={verdict.draft.paper}
        article={verdict.draft.passages[index].article}
        side={side}
        marks={verdict.marks[index]}
        review={verdict.reviews[index]}
      />
    }
  </Sheets>
}

view CorrectedPassage(
  paper: Paper,
  article: Article,
  side: Side,
  marks: List<Mark>,
  review: Review,
) {
  <Lines paper={paper} article={article} side={side}>
    view piece(piece) {
      word = piece.word
      is_marked = marks.has(marking.mark_on(word, side))
      <span
        class="word"
        class.lower-half={not piece.begins_word()}
        class.marked={is_marked}
        class.caught={review.caught.any(it => it.place == word.place)}
        class.missed={review.missed.any(it => it.place == word.place)}
        class.false-alarm={is_marked and review.false_alarms.has(word.place)}
        class.after-gap={piece.begins_word() and follows_gap(article, side, word)}
      >
        <span>{piece.text()}</span>
      </span>
    }
  </Lines>
  <ul class="notes">
    for alteration in article.alterations.sorted_by(it => it.place) key alteration.place {
      if alteration.side == side {
        <Note
          paper={paper}
          article={article}
          alteration={alteration}
          is_caught={review.caught.has(alteration)}
        />
      }
    }
    for place in review.false_alarms {
      if marks.any(mark => mark.side == side and mark.place == place) {
        <li class="false-alarm">
          <b>"False alarm. "</b> "Both copies have “{article.agreed[place]}”"
        </li>
      }
    }
  </ul>
}

fn follows_gap(article: Article, side: Side, word: Word) -> Bool {
  word.place > 0 and article.reading(side, word.place - 1).is_empty()
}

view Note(paper: Paper, article: Article, alteration: Alteration, is_caught: Bool) {
  live zone = paper.zone(article, alteration.side, alteration.place)

  <li class={if is_caught { "caught" } else { "missed" }}>
    <b>
      if is_caught { "Caught. " } else { "Missed. " }
    </b>
    "{alteration.slip.describe(article.agreed[alteration.place])} ({@zone.name} of the line)"
  </li>
}
