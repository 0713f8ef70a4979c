// Shows the player the dossier that the typists keep on them.
import icons { Icon }
import widgets/dialog
import ../game/records
import ../rules/dossier { Dossier, Tally, memory }
import ../rules/slips { Kind }
import ../rules/typeset { Zone }

// The chart's measurements, in its own units.
const label_width = 126
const heading_height = 26
const cell_width = 76
const cell_height = 38
const odds_left = label_width + 3 * cell_width
const odds_top = heading_height + 5 * cell_height

pub fn outlook(dossier: Dossier) -> Text {
  match (dossier.weakest_kind(), dossier.weakest_zone()) {
    (some(kind), some(zone)) =>
      "Expect more {kind.label.lower_ascii()}, and more slips {zone.phrase} of a line."
    (some(kind), none) => "Expect more {kind.label.lower_ascii()}."
    (none, some(zone)) => "Expect more slips {zone.phrase} of a line."
    (none, none) if dossier.sightings.any(it => it.was_missed) =>
      "The typists have noted what you missed, but see no pattern in it yet."
    (none, none) => "The typists know of no weakness. They are watching."
  }
}

fn percentages(weights: [Int]) -> List<Text> {
  weights.map(weight => "{(100.0 * F64(weight) / F64(weights.sum())).to_fixed(0)}%")
}

pub view BlindSpots(dossier: Dossier) {
  <div class="blind-spots">
    <p class="outlook">{outlook(dossier)}</p>
    <Chart dossier={dossier}/>
    <p class="key">
      "The squares count your misses in each third of a line, over the last {memory} alterations. "
      "The odds are what the typists will aim for next."
    </p>
  </div>
}

view Chart(dossier: Dossier) {
  live kind_odds = percentages(dossier.kind_weights())
  live zone_odds = percentages(dossier.zone_weights())

  <svg viewBox="0 0 {odds_left + 56} {odds_top + 28}" role="group" aria-label="Your misses">
    <text class="heading label" x={label_width - 10} y="13">"You missed"</text>
    <text class="heading" x={odds_left + 30} y="13">"Odds"</text>
    <text class="heading label" x={label_width - 10} y={odds_top + 16}>"Odds"</text>
    for column, zone in Zone.all key column {
      x = label_width + column * cell_width + cell_width / 2
      <text x={x} y="13">{zone.label}</text>
      <text class="odds zone-odds" x={x} y={odds_top + 16}>{@zone_odds[column]}</text>
    }
    for row, kind in Kind.all key row {
      <g transform="translate(0 {heading_height + row * cell_height})">
        <text class="label" x={label_width - 10} y={cell_height / 2}>{kind.label}</text>
        for zone in Zone.all {
          <Cell
            kind={kind}
            zone={zone}
            tally={dossier.tally(it => it.kind == kind and it.zone == zone)}
          />
        }
        <text class="odds kind-odds" x={odds_left + 30} y={cell_height / 2}>{@kind_odds[row]}</text>
      </g>
    }
  </svg>
}

view Cell(kind: Kind, zone: Zone, tally: Tally) {
  live count = if tally.seen() == 0 { "–" } else { "{tally.missed} of {tally.seen()}" }
  live share_missed = F64(tally.missed) / F64(max(tally.seen(), 1))

  <g
    class="cell"
    class.clear={tally.caught > 0 and tally.missed == 0}
    transform="translate({label_width + Int(zone) * cell_width} 0)"
    role="img"
    aria-label="{kind.label}, {zone.name} of line: missed {tally.missed} of {tally.seen()}"
  >
    <rect x="2" y="2" width={cell_width - 4} height={cell_height - 4} rx="3"/>
    <rect
      class="heat"
      x="2"
      y="2"
      width={cell_width - 4}
      height={cell_height - 4}
      rx="3"
      opacity={@share_missed}
    />
    <text x={cell_width / 2} y={cell_height / 2}>{@count}</text>
  </g>
}

pub view DossierButton() {
  var is_open = false

  <button class="chalk" on.click={@is_open = true}>
    <Icon name={icons.folder_open}/> "Your dossier"
  </button>
  if @is_open {
    <dialog.Dialog aria-label="The typists' dossier on you" on.close={@is_open = false}>
      <div class="stack">
        <h2>"The typists' dossier on you"</h2>
        <BlindSpots dossier={records.dossier}/>
        <div class="row">
          <button class="seal" autofocus on.click={@is_open = false}>"Close"</button>
          <button
            class="ghost end"
            disabled={records.dossier.sightings.is_empty()}
            on.click={records.ask_to_forget()}
          >
            "Feed it to a goat"
          </button>
        </div>
      </div>
    </dialog.Dialog>
  }
}
