// A picture of the strait between the two nations. Every incident leaves something afloat in it,
// and the weather worsens as they mount up.
import ../rules/clauses { Topic }
import ./sprites

table Weather | words: Str {
  fair        | "The strait is calm"
  overcast    | "Clouds gather over the strait"
  stormy      | "A storm has sunk the ferry"
}

table weather_after(incident_count: Size) -> Weather {
  0..=1 => :fair
  2..=5 => :overcast
  else  => :stormy
}

// Where each incident floats. A summit has at most 18 alterations, and so there are 18 of these.
const moorings: List<(Int, Int)> = [
  (350, 192), (560, 200), (455, 212), (640, 172), (270, 168), (250, 214),
  (665, 216), (540, 165), (370, 158), (165, 208), (745, 204), (315, 138),
  (590, 140), (385, 218), (520, 220), (80, 218), (830, 218), (520, 134),
]

// `troubles` has the topic of each incident so far.
pub view Strait(troubles: List<Topic>) {
  live weather = weather_after(troubles.size)

  <svg
    class="strait {@weather.name}"
    viewBox="0 0 900 225"
    preserveAspectRatio="xMidYMax slice"
    role="img"
    aria-label="{@weather.words}, after {troubles.size.with_noun("incident", "incidents")}"
  >
    <Sky is_stormy={@weather == :stormy}/>
    <Sea/>
    <UpperBleat/>
    <LowerHerring/>
    <g transform="translate(450 152)">
      <g class="crossing"><g class="bobbing"><sprites.Ferry/></g></g>
      <rect
        class="sea"
        x="-55"
        y="0"
        width="110"
        height={if @weather == :stormy { 36 } else { 0 }}
      />
    </g>
    for i, topic in troubles key i { <Trouble topic={topic} mooring={i}/> }
  </svg>
}

view Sky(is_stormy: Bool) {
  <rect class="sky" width="900" height="130"/>
  <rect class="glow" y="84" width="900" height="46"/>
  <circle class="sun" cx="560" cy="72" r="30"/>
  if is_stormy {
    <path d="M385 40l-15 32h12l-13 36 32-45h-14l14-23z" fill="#ffe07a"/>
  }
  <g class="clouds">
    <g transform="translate(270 48) scale(0.8)"><sprites.Cloud/></g>
    <g transform="translate(660 42) scale(0.7)"><sprites.Cloud/></g>
    <g class="gathering">
      <g transform="translate(390 50) scale(1.4)"><sprites.Cloud/></g>
      <g transform="translate(545 70) scale(1.3)"><sprites.Cloud/></g>
      <g transform="translate(850 40)"><sprites.Cloud/></g>
    </g>
  </g>
}

view Sea() {
  <rect class="sea" y="118" width="900" height="107"/>
  for row in 0..5 {
    for column in 0..9 {
      x = column * 104 + row * 47 % 104
      <path class="ripple" d="M{x} {131 + row * 20}q6-5 12 0t12 0"/>
    }
  }
}

view UpperBleat() {
  <path d="M0 60l48-38 40 30 30-16 62 60H0z" fill="#7d9a7c"/>
  <path d="M0 80h190l22 22 6 30 20 22q-80 26-238 28z" fill="#a98a63"/>
  <path d="M190 80l22 22 6 30 20 22-46 11 6-36z" fill="#8a6d4b"/>
  <path d="M0 70q60-12 110-2t84 10l14 20q-50 14-100 6T0 118z" fill="#5f9150"/>
  <g transform="translate(44 82)"><sprites.House wall="#f1e2bf"/></g>
  <g transform="translate(84 76) scale(1.3)"><sprites.Flag color="#7c3f1d"/></g>
  <g transform="translate(124 96) scale(-0.8 0.8)"><sprites.Goat/></g>
  <g transform="translate(180 84) scale(1.25)"><sprites.Goat/></g>
}

view LowerHerring() {
  <path d="M900 74q-70-8-130 44h130z" fill="#7d9a7c"/>
  <path d="M900 112H735l-30 6-18 18-16 12q90 26 229 30z" fill="#8d8f8a"/>
  <path d="M900 104q-90-4-190 12l-8 8q90 18 198 18z" fill="#c9b98d"/>
  <g transform="translate(728 118)"><sprites.Lighthouse/></g>
  <g transform="translate(776 118)"><sprites.House wall="#e6bd63"/></g>
  <g transform="translate(805 122)"><sprites.House wall="#fffaf0"/></g>
  <g transform="translate(836 120) scale(1.2)"><sprites.House wall="#7fa6c4"/></g>
  <g transform="translate(868 124) scale(1.6)"><sprites.Flag color="#1f4a78"/></g>
}

view Trouble(topic: Topic, mooring: Size) {
  (x, y) = moorings[mooring]

  // Everything faces the middle of the strait.
  facing = if x < 450 { 1 } else { -1 }

  <g class="trouble {topic.name}" transform="translate({x} {y}) scale({facing} 1)">
    <g class="bobbing" style.animation-delay="{-700 * mooring}ms">
      match topic {
        :goats => <sprites.GoatOnRaft/>
        :ferries => <sprites.Gunboat/>
        :fishing => <sprites.Whale/>
      }
    </g>
  </g>
}
