// The evening paper, in which each missed alteration comes back as an incident. Its
// children are the picture on the front page.
import ../rules/article { Alteration, Article, Side }
import ../rules/incidents { Incident }
import ../rules/verdict { Verdict }
import ./sheets { article_name }

// There's one for each exercise of a lesson, and a summit has the first six.
const quiet_news: List<(Text, Text)> = [
  ("Nothing happens", "Experts call it the finest day for diplomacy in living memory."),
  ("Goat eats grass", "The grass was its own, and no treaty was involved."),
  ("Document contains words", "The same words, we understand, as another document."),
  ("Fish unavailable for comment", "Our war correspondent has been moved to the gardening page."),
  ("No fresh outrage", "The navy has been repainted, for something to do."),
  ("Editor begs for scandal", "“One comma,” he said. “I'm not asking for much.”"),
  ("Ferry arrives", "Witnesses describe a boat, which then stopped."),
  ("Tide goes out", "Sources close to the sea say that it may be back."),
  ("Ambassador has a nap", "Both sides have welcomed it as his finest work."),
  ("Correction", "Yesterday we reported that nothing happened. It was slightly less than that."),
]

pub view Newspaper(verdict: Verdict, edition: Int, children: view()) {
  live stories = incidents.caused_by(verdict)

  <section class="newspaper paper" aria-label="The news">
    <header>
      <span>"No. {edition}"</span>
      <h2>"The Evening Foghorn"</h2>
      <span>"One sprat"</span>
    </header>
    children()
    <div class="stories">
      for i, incident in @stories key i {
        <Story incident={incident} article={verdict.draft.passages[incident.passage].article}/>
      }
      if @stories.is_empty() {
        (headline, story) = quiet_news[edition - 1]
        <article class="quiet"><h3>{headline}</h3><p>{story}</p></article>
      }
    </div>
  </section>
}

view Story(incident: Incident, article: Article) {
  <article class="incident">
    <div>
      <h3>{incident.report.headline}</h3>
      <p>{incident.report.story}</p>
    </div>
    <figure>
      <figcaption>"What you missed in {article_name(incident.passage)}"</figcaption>
      for side in Side.all {
        <Excerpt article={article} alteration={incident.alteration} side={side}/>
      }
    </figure>
  </article>
}

// The altered place in one copy, between its two neighbors. An ellipsis stands for any words
// beyond.
view Excerpt(article: Article, alteration: Alteration, side: Side) {
  live reading = article.reading(side, alteration.place).join(" ")
  live before = alteration.place - 1
  live after = alteration.place + 1

  <p class="excerpt {side.name}">
    <span class="sr-only">"{side.delegation}: "</span>
    if @before > 0 { "…" }
    "{article.agreed[@before]} "
    if not @reading.is_empty() {
      <mark class.at-fault={side == alteration.side}>{@reading}</mark> " "
    }
    {article.agreed[@after]}
    if @after < article.agreed.size - 1 { "…" }
  </p>
}
