// The printer's dictionary, which has every word of six letters or more that a clause can hold.
// A saved draft's seal covers its divisions, so changing an entry drops a save that used it.
import ./slips

// These are American divisions. As in a dictionary, a first or last letter is never set apart.
const entries = """
  across ac-tive ad-mi-ral agreed along-side al-ways am-bas-sa-dor an-chor an-gler an-glers
  an-oth-er an-them any-one apol-o-gize ap-point ap-proved arch-duke around asleep banned be-comes
  be-fore be-hind be-long be-longs be-tween be-yond bi-cy-cle bish-op bleat-ing bor-der bot-tom
  bridge buck-ets butt-ing cab-bage called cap-tain caught cen-sus chan-cel-lor changed charged
  char-ter cheese cir-cle cit-i-zen com-plete con-gress con-sent count-ed counts crowns de-bate
  de-clare dec-o-rat-ed deemed de-scribe de-scribed dig-ni-fied dis-guised dis-may dith-er-ing
  di-vid-ed dropped dur-ing em-bas-sy en-joys equal-ly ev-i-dence ex-cept fair-ly fer-ries fished
  flight floun-ders fol-low for-bid-den fri-day friends fur-ther gen-tle-man gent-ly groups
  had-dock har-bor-mas-ter hav-ing he-roes her-ring hid-den how-ev-er im-mu-ni-ty inch-es
  in-formed in-vit-ed is-lands is-sued ket-tle knight-ed laun-dry lin-ger list-ed lit-tle
  lob-sters lon-ger mack-er-el mea-sure mea-sured mel-an-choly mem-o-ry milked min-is-ters
  min-utes mon-day mon-ster mon-u-ment mut-ton na-tion na-tions near-er nei-ther neth-er net-ted
  neu-tral nor-mal oc-to-pus opin-ion opin-ions oth-er-wise oys-ters paint-ed pas-sen-ger
  pas-sen-gers pass-port pa-tri-ot-ic pat-tern pen-sion per-mit per-mits per-sons pil-chards
  plaice plumb-ing post-mas-ter propped pro-vid-ed prov-inc-es pud-dings punc-tu-al pur-pos-es
  raised re-ceipt re-cruit-ed re-gret-ted re-main re-stored re-turn rights ro-man-tic run-ning
  sail-or salm-on sand-wich sar-cas-tic sar-dines sat-ur-day scan-dals scape-goat school sea-sick
  sec-ond sec-onds served ser-vice should si-lent sink-ing slow-ly snor-ing speech spoons sprats
  stamped stand-ing stow-away stream sulk-ing sus-pi-cious swim-ming taught thrown thurs-day
  tick-et trea-sur-er treat-ed trom-bones tues-day tur-nips viewed wal-lop waltz-es war-rant
  wednes-day weep-ing whales wheels where-as wheth-er with-in with-out wit-ness writ-ing
  """

const breaks_by_word =
  Map.of(entries.words().list(), entry => (entry.replace("-", ""), breaks_marked_in(entry)))

fn breaks_marked_in(entry: Str) -> List<Size> {
  var breaks = List<Size>()
  for at, letter in entry.bytes {
    if letter == '-' { breaks.push(at - breaks.size) }
  }

  breaks
}

// How many letters come before each break between syllables. A word that isn't listed has none.
pub fn breaks_in(word: Str) -> List<Size> {
  breaks_by_word.get(slips.bare(word).lower_ascii()) else []
}
