// A picture of the night school. Its children are SVG, which is chalked around the middle of the
// blackboard.
import ./sprites

pub view Classroom(children: view()) {
  <svg
    class="classroom"
    viewBox="0 0 900 190"
    preserveAspectRatio="xMidYMax slice"
    aria-hidden="true"
  >
    <rect width="900" height="190" fill="#8c6f4f"/>
    <ellipse cx="470" cy="70" rx="400" ry="170" fill="#b99462"/>
    <ellipse cx="500" cy="70" rx="290" ry="140" fill="#d3ae72"/>
    <rect y="138" width="900" height="52" fill="#5b3a29"/>
    <path d="M0 138h900v5H0z" fill="#74503a"/>
    <NightWindow/>
    <g transform="translate(455 74)">
      <rect x="-168" y="-60" width="336" height="122" rx="3" fill="#8a5a2b"/>
      <rect x="-161" y="-53" width="322" height="106" fill="#1d3d37"/>
      <path d="M-174 58h348v6h-348z" fill="#6b4423"/>
      <path d="M96 55h16v3H96zM118 55h7v3h-7z" fill="#fffaf0"/>
      <g class="chalked">children()</g>
    </g>
    <path d="M672 140L598 96" stroke="#e9dfc8" stroke-width="3" stroke-linecap="round"/>
    <g transform="translate(694 168) scale(1.4)"><sprites.Tutor/></g>
    <TutorsDesk/>
    <g transform="translate(250 190)"><HerringInBowl/><Bench/></g>
    <g transform="translate(352 190)"><Dunce/><Bench/></g>
  </svg>
}

view NightWindow() {
  <g transform="translate(62 16)">
    <rect width="150" height="108" fill="#1a2a55"/>
    <path d="M40 12a15 15 0 1 0 14 22 13 13 0 0 1-14-22z" fill="#f7e1a0"/>
    for (x, y) in [(14, 44), (62, 16), (90, 10), (136, 20), (56, 66), (16, 14)] key (x, y) {
      <circle cx={x} cy={y} r="1.1" fill="#fffaf0"/>
    }
    <rect y="84" width="150" height="24" fill="#27507a"/>
    <path class="beam" d="M118 48L0 32v36z" fill="#ffe9a3"/>
    <path d="M92 94q16-14 58-12v16z" fill="#101b38"/>
    <g transform="translate(118 84) scale(0.56)"><sprites.Lighthouse/></g>
    <g transform="translate(40 98) scale(0.36)"><sprites.Ferry/></g>
    <path d="M0 0h150v108H0zM75 0v108" fill="none" stroke="#f1e2bf" stroke-width="5"/>
    <path d="M-10 108h170v7H-10z" fill="#e0cda2"/>
  </g>
}

view TutorsDesk() {
  <path d="M622 172h220v18H622z" fill="#74503a"/>
  <path d="M614 164h236v9H614z" fill="#a3743f"/>
  <path d="M770 164l-26-1 34-44h28l34 45z" fill="#ffe9a3" opacity="0.4"/>
  <path d="M790 118h4v42h10v4h-24v-4h10z" fill="#e6bd63"/>
  <path d="M772 120q2-18 20-18t20 18z" fill="#1d6b45"/>
  <path d="M624 156h30v8h-30z" fill="#1f4a78"/>
  <path d="M627 149h17l3 3 4-1 1 5h-25z" fill="#b3261e"/>
}

view Bench() {
  <path d="M-42-18h84v7h-84z" fill="#a3743f"/>
  <path d="M-35-11h70V0h-70z" fill="#74503a"/>
}

view HerringInBowl() {
  <path d="M-14-62a25 25 0 0 0 2 44h24a25 25 0 0 0 2-44z" fill="#dff3f5" opacity="0.85"/>
  <path d="M-23-53a25 25 0 0 0 11 35h24a25 25 0 0 0 11-35z" fill="#7fbcc4"/>
  <g class="bobbing">
    <path d="M16-38q-10-10-25-2l-7-6v15l7-5q15 9 25-2z" fill="#1f4a78"/>
    <circle cx="9" cy="-39" r="1.6" fill="#fffaf0"/>
  </g>
}

view Dunce() {
  <g transform="translate(-4 -4) scale(1.5)">
    <sprites.Goat/>
    <path d="M9-28l-1-19 9 18z" fill="#b3261e"/>
  </g>
}
