// The first screen, which explains the game and starts it.
import icons { Icon }
import ../game/lessons
import ../game/records
import ../game/summits
import ../rules/summit { Pace }
import ./blind_spots { DossierButton }
import ./figures { points_text }
import ./specimen { Specimen }
import ./strait { Strait }

pub view Welcome() {
  <main>
    <div class="postcard"><Strait troubles={[]}/></div>
    <div class="pitch">
      <h1>"One Comma" <span aria-hidden="true">","</span> " Apart"</h1>
      <p>
        "Two nations have each typed up their treaty on goats, ferries and fish. "
        "You have six drafts to compare, against the clock. Whatever you miss becomes law."
      </p>
    </div>
    <Specimen/>
    <div class="start">
      <PaceChoice/>
      <div class="row">
        <button class="seal brass" on.click={summits.begin()}>"Open the summit"</button>
        <button class="chalk" on.click={lessons.choose_subject()}>
          <Icon name={icons.graduation_cap}/> "Night school"
        </button>
        <DossierButton/>
      </div>
    </div>
    <HowToPlay/>
  </main>
}

view PaceChoice() {
  <fieldset class="choices">
    <legend class="sr-only">"Pace"</legend>
    for pace in Pace.all {
      <label>
        <input
          type="radio"
          name="pace"
          aria-label={pace.label}
          checked={records.pace == pace}
          on.change={records.choose_pace(pace)}
        />
        <b>{pace.label}</b>
        <small>"{pace.seconds_per_article} s an article"</small>
        if records.bests.at(pace) is some(best) {
          <small class="best">"Best: {points_text(best)}"</small>
        }
      </label>
    }
  </fieldset>
}

view HowToPlay() {
  <dl>
    <div>
      <dt>"Mark what differs"</dt>
      <dd>
        "Look for changed commas, doubled words, swapped digits, and dropped letters or words. "
        "Mark either copy. If something is missing, the word on either side will do."
      </dd>
    </div>
    <div>
      <dt>"Or sign"</dt>
      <dd>
        "Some pairs agree perfectly, and a false alarm costs you. "
        "Line breaks, spacing and typefaces never count as differences."
      </dd>
    </div>
    <div>
      <dt>"The typists are watching"</dt>
      <dd>
        "They keep a dossier of the slips that you overlook, and where on the line you overlook them. "
        "Later drafts have more of those."
      </dd>
    </div>
  </dl>
}
