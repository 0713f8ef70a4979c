// The screen on which a subject is picked at night school.
import icons { Icon }
import ../game/lessons
import ../game/records
import ../game/session
import ../rules/slips { Kind }
import ../rules/subject
import ../rules/typeset { Zone }
import ./classroom { Classroom }
import ./grades { Grades }

table example_of(kind: Kind) -> Str {
  :comma          => "eat, Sir → eat Sir"
  :doubled_word   => "the → the the"
  :swapped_digits => "1742 → 1724"
  :dropped_letter => "coast → cast"
  :dropped_word   => "do not → do"
}

// The blackboard has a sentence, and what becomes of it.
table chalked_for(kind: Kind?) -> (Str, Str) {
  none                  => ("I must read every word.", "Even the dull ones.")
  some(:comma)          => ("It is time to eat, children.", "It is time to eat children.")
  some(:doubled_word)   => ("I must not eat the", "the homework.")
  some(:swapped_digits) => ("I owe the goat 19 crowns.", "I owe the goat 91 crowns.")
  some(:dropped_letter) => ("The navy guards the coast.", "The navy guards the coat.")
  some(:dropped_word)   => ("I must not sink the ferry.", "I must sink the ferry.")
}

pub view Enrollment() {
  var chosen = subject.suggested_by(records.dossier)

  <main>
    <div class="postcard">
      (above, below) = chalked_for(@chosen.kind)
      <Classroom><text y="-10">{above}</text><text y="24">{below}</text></Classroom>
    </div>
    <div class="pitch">
      <h1 tabindex="-1" autofocus>"Night school"</h1>
      <p>
        "Ten exercises, no clock, and a tutor who has eaten most of the literature. "
        "The typists will never hear of it."
      </p>
    </div>
    <div class="subject">
      <KindChoice chosen={edit @chosen.kind}/>
      <ZoneChoice chosen={edit @chosen.zone}/>
      <div class="row">
        <button class="seal brass" on.click={lessons.begin(@chosen)}>"Begin the lesson"</button>
        <button class="chalk" on.click={session.go_to_first_screen()}>
          <Icon name={icons.arrow_left}/> "First screen"
        </button>
      </div>
    </div>
    <Grades subject={@chosen}/>
  </main>
}

view KindChoice(edit chosen: Kind?) {
  <fieldset class="choices kinds">
    <legend>"What to look for"</legend>
    <Choice group="kind" label="Any kind" is_chosen={@chosen is none} on.choose={@chosen = none}>
      <small>"by the odds"</small>
    </Choice>
    for kind in Kind.all {
      <Choice
        group="kind"
        label={kind.label}
        is_chosen={@chosen == kind}
        on.choose={@chosen = kind}
      >
        <small>{example_of(kind)}</small>
      </Choice>
    }
  </fieldset>
}

view ZoneChoice(edit chosen: Zone?) {
  <fieldset class="choices zones">
    <legend>"Where on the line"</legend>
    <Choice group="zone" label="Anywhere" is_chosen={@chosen is none} on.choose={@chosen = none}>
      <Thirds lit={Zone.all}/>
    </Choice>
    for zone in Zone.all {
      <Choice
        group="zone"
        label={zone.label}
        is_chosen={@chosen == zone}
        on.choose={@chosen = zone}
      >
        <Thirds lit={[zone]}/>
      </Choice>
    }
  </fieldset>
}

view Choice(group: HtmlName, label: Str, is_chosen: Bool, on.choose, children: view()) {
  <label>
    <input
      type="radio"
      name={group}
      aria-label={label}
      checked={is_chosen}
      on.change={on.choose()}
    />
    <b>{label}</b>
    children()
  </label>
}

view Thirds(lit: [Zone]) {
  <span class="thirds" aria-hidden="true">
    for zone in Zone.all { <i class.lit={lit.has(zone)}></i> }
  </span>
}
