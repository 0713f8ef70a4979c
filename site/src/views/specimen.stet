// A sentence to practice on, which is marked and judged just as a draft is.
import ../rules/article { Alteration, Article, Side }
import ../rules/marking { Mark }
import ./pencil { Markable }

const sentence = lunch_article()

fn lunch_article() -> Article {
  var lunch = Article("At the stroke of noon the goats may eat, Your Excellency.")
  _ = lunch.alter(Alteration { place: 8, side: :right, slip: :dropped_comma })
  lunch
}

pub view Specimen() {
  var picked: Mark? = none
  live marks: List<Mark> = if @picked is some(mark) { [mark] } else { [] }
  live is_found = marking.review(sentence, @marks).missed.is_empty()

  <section class="specimen" aria-label="A sentence to practice on">
    for side in Side.all {
      <div class="slip {side.name}">
        <h2>"{side.delegation}'s copy"</h2>
        <Markable
          id="specimen-{side.name}"
          paper={:narrow}
          article={sentence}
          side={side}
          marks={@marks.filter(mark => mark.side == side)}
          on.toggle={@picked = if @picked == value { none } else { value }}
        />
      </div>
    }
    <p role="status">
      <span class.said={@picked is none}>
        "Try it. These copies differ: pick the word where they do."
      </span>
      <span class="found" class.said={@is_found}>
        "One comma! You have saved His Excellency from being eaten."
      </span>
      <span class.said={@picked is not none and not @is_found}>
        "Both copies have that. Look again, as the goats are hungry."
      </span>
    </p>
  </section>
}
