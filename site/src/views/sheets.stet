// The two copies of a draft as sheets of paper. The caller draws each word, or piece of one.
import ../rules/article { Article, Side }
import ../rules/division { Piece }
import ../rules/typeset { Paper }
import ./sprites

const numerals: List<Text> = ["I", "II", "III", "IV"]

pub fn article_name(passage: Size) -> Text { "Article {numerals[passage]}" }

pub view Sheets(passage_count: Size, passage: view(Size, Side)) {
  <div class="sheets" style.--rows={passage_count + 1}>
    for side in Side.all {
      <section class="sheet {side.name}" aria-label="The copy from {side.delegation}">
        <h2>
          <small>
            if side == :left { "The Republic of" } else { "The Grand Duchy of" }
          </small>
          {side.delegation}
        </h2>
        for index in 0..passage_count {
          // On a phone, this order puts each article just above its twin.
          <div class="passage" style.order={index}>
            <h3>{article_name(index)} <span>" · {side.delegation}"</span></h3>
            passage(index, side)
          </div>
        }
        <Signature side={side}/>
      </section>
    }
  </div>
}

view Signature(side: Side) {
  <div class="signature" aria-hidden="true">
    <svg viewBox="-36 -36 72 72">
      <circle
        r="31"
        stroke-width="8"
        stroke-linecap="round"
        pathLength="20"
        stroke-dasharray="0 1"
      />
      if side == :left {
        <g transform="translate(-2 17)"><sprites.Goat/></g>
      } else {
        <g transform="translate(3 12) scale(0.8)"><sprites.Whale/></g>
      }
    </svg>
    if side == :left { "For the Republic" } else { "For the Grand Duchy" }
  </div>
}

// One article in one copy. The type is scaled to the sheet, so a line never wraps.
pub view Lines(paper: Paper, article: Article, side: Side, piece: view(Piece)) {
  <div class="measure" style.--ems={paper.ems(side)}>
    <div class="lines {side.name}">
      for i, line in paper.lines(article, side) key i {
        <div class="line" class.justified={side == :right and paper.is_nearly_full(line)}>
          for it in line key (it.word.place, it.word.is_repeat) { piece(it) }
        </div>
      }
    </div>
  </div>
}
