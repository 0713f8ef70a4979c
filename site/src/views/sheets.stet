// The two copies of a draft as sheets of paper. The caller draws the words.
import ../rules/article { Article, Side, Word }
import ../rules/typeset { Paper }

const numerals: List<Text> = ["I", "II", "III", "IV"]

pub fn article_name(passage: Size) -> Text { "Article {numerals[passage]}" }

pub view Sheets(passage_count: Size, passage: view(Size, Side)) {
  <div class="sheets" style.--rows={passage_count + 1}>
    for side in Side.all {
      <section class="sheet {side.name}" aria-label="The copy from {side.delegation}">
        <h2>
          <small>
            if side == :left { "The Republic of" } else { "The Grand Duchy of" }
          </small>
          {side.delegation}
        </h2>
        for index in 0..passage_count {
          // On a phone, this order puts each article just above its twin.
          <div class="passage" style.order={index}>
            <h3>{article_name(index)} <span>" · {side.delegation}"</span></h3>
            passage(index, side)
          </div>
        }
        <div class="signature" aria-hidden="true">
          if side == :left { "For the Republic" } else { "For the Grand Duchy" }
        </div>
      </section>
    }
  </div>
}

// One article in one copy. The type is scaled to the sheet, so a line never wraps.
pub view Lines(paper: Paper, article: Article, side: Side, word: view(Word)) {
  <div class="measure">
    <div class="lines {side.name}" style.--ems={paper.ems(side)}>
      for i, line in paper.lines(article, side) key i {
        <div class="line" class.justified={side == :right and paper.is_nearly_full(line)}>
          for each_word in line key (each_word.place, each_word.is_repeat) { word(each_word) }
        </div>
      }
    </div>
  </div>
}
