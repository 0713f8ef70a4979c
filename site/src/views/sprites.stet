// The small things in the page's pictures. Each stands, or floats, on the point (0, 0).

pub view Goat() {
  <path d="M-9 0V-10M-5 0V-10M5 0V-10M9 0V-10" stroke="#4b3a2a" stroke-width="2"/>
  <path d="M11-28q-2-7-9-6M13-28q0-8-6-9" fill="none" stroke="#4b3a2a" stroke-width="1.6"/>
  <path
    d="M-12-17l-4-5 6 2q8-2 17-1l3-7q3-2 6 0l5 5q0 3-3 3l-1 6-3-6-2 7q-1 5-6 5H-7q-6-1-5-9z"
    fill="#fffaf0"
  />
  <path d="M11-26l-6 1 5 2z" fill="#d9cbb0"/>
  <circle cx="15" cy="-25" r="0.9" fill="#231f1a"/>
}

pub view Flag(color: Literal) {
  <path d="M0 0V-32" stroke="#3a3128" stroke-width="1.5"/>
  <path d="M0-32q5-3 10 0t10 0v11q-5 3-10 0t-10 0z" fill={color}/>
}

pub view House(wall: Literal) {
  <rect x="-11" y="-18" width="22" height="24" fill={wall}/>
  <path d="M-14-17L0-30l14 13z" fill="#6b3b32"/>
  <path d="M-7-12h4v5h-4zM3-12h4v5H3z" fill="#2e3d4d"/>
}

pub view Lighthouse() {
  <path d="M-11 4l4-62H7l4 62z" fill="#fffaf0"/>
  <path d="M-9.9-12l0.8-13H9.1l0.8 13zM-8.3-37l0.7-12H7.6l0.7 12z" fill="#b3261e"/>
  <circle cy="-64" r="14" fill="#ffe9a3" opacity="0.45"/>
  <rect x="-5" y="-69" width="10" height="10" fill="#ffd75e"/>
  <path d="M-10-60h20v3h-20zM-8-69l8-8 8 8z" fill="#2e3d4d"/>
}

pub view Ferry() {
  <g fill="#fffaf0" opacity="0.75">
    <circle cx="-7" cy="-47" r="4"/>
    <circle cx="-16" cy="-53" r="5.5"/>
    <circle cx="-29" cy="-57" r="7"/>
  </g>
  <rect x="-8" y="-40" width="10" height="16" fill="#e6bd63"/>
  <rect x="-8" y="-41" width="10" height="4" fill="#231f1a"/>
  <rect x="-28" y="-26" width="44" height="15" rx="2" fill="#fffaf0"/>
  for x in [-21, -11, -1, 9] { <circle cx={x} cy="-19" r="2.4" fill="#1f4a78"/> }
  <g transform="translate(28 -12) scale(0.6)"><Goat/></g>
  <path d="M-40-12h84L33 2h-67z" fill="#b3261e"/>
  <path d="M-39-9h81" stroke="#fffaf0" stroke-width="1.5"/>
}

pub view GoatOnRaft() {
  <g transform="translate(-17 -3)"><Flag color="#b3261e"/></g>
  <g transform="translate(3 -4) scale(0.9)"><Goat/></g>
  <rect x="-23" y="-5" width="46" height="6" rx="3" fill="#8a5a2b"/>
}

pub view Gunboat() {
  <path d="M6-15l21-8" stroke="#2b3238" stroke-width="3.5"/>
  <circle cx="33" cy="-26" r="4.5" fill="#fffaf0"/><circle cx="39" cy="-29" r="3" fill="#fffaf0"/>
  <g transform="translate(-25 -8) scale(0.7)"><Flag color="#e6bd63"/></g>
  <path d="M-15-9v-9h3v-8h6v8h6q11 0 12 9z" fill="#aab4ba"/>
  <path d="M-30-10h62L23 1h-48z" fill="#3d474f"/>
}

pub view Whale() {
  <path
    d="M11-20q0-10-7-12M11-20q1-11 8-11"
    fill="none"
    stroke="#dff3f5"
    stroke-width="2"
    stroke-linecap="round"
  />
  <g transform="translate(-5 -14) scale(0.7)"><Flag color="#b3261e"/></g>
  <path d="M28 1q1-21-20-20-15 0-26 12-6 1-7-7l6-7-8 3-8-4 5 8q-1 12 8 15z" fill="#27364f"/>
  <circle cx="18" cy="-9" r="2" fill="#fffaf0"/>
  <path d="M14-14l8 3" stroke="#fffaf0" stroke-width="1.2"/>
}

pub view Cloud() {
  <path d="M-42 0a12 12 0 0 1 10-19 17 17 0 0 1 31-7 14 14 0 0 1 23 7A11 11 0 0 1 36 0z"/>
}

// The tutor, from the chest up, with some homework in his mouth.
pub view Tutor() {
  <path d="M-38 0q1-36 27-43h22q26 7 27 43z" fill="#2a2638"/>
  <path d="M-13-43l-9 43h7l8-40zM13-43l9 43h-7L7-40z" fill="#b3261e"/>
  <path d="M-11-52h22l-3 26L0-16l-8-10z" fill="#e9dfc8"/>
  <path
    d="M-11-86q-22-14-25 3M11-86q22-14 25 3"
    fill="none"
    stroke="#8a6d4b"
    stroke-width="5"
    stroke-linecap="round"
  />
  <path d="M-14-79q-16-1-22 12 15 3 23-5zM14-79q16-1 22 12-15 3-23-5z" fill="#e9dfc8"/>
  <path d="M-6-45H6q1 14-6 23-7-9-6-23z" fill="#fffaf0"/>
  <path d="M-16-86h32q3 18-6 38-10 8-20 0-9-20-6-38z" fill="#fffaf0"/>
  <path d="M4-49l19-3 3 13-15 3-1-5-4-1z" fill="#f7e1a0"/>
  <path d="M13-47l8-1.4M14-43l8-1.4" stroke="#6a604f" stroke-width="0.8"/>
  <path d="M-4-57h8l-4 4z" fill="#b9806f"/>
  <path d="M0-53v3M-6-49q6 2 12 0" fill="none" stroke="#4b3a2a" stroke-linecap="round"/>
  <path d="M-11-71h6v2.4h-6zM5-71h6v2.4H5z" fill="#231f1a"/>
  <g fill="none" stroke="#8a5a00" stroke-width="1.4">
    <circle cx="-8" cy="-69" r="6.2"/><circle cx="8" cy="-69" r="6.2"/>
    <path d="M-2-70h4M-13-79l8 1M13-81l-8 2"/>
  </g>
  <path d="M-15-95h30v11q-15-4-30 0z" fill="#3b3650"/>
  <path d="M0-106l31 9-31 8-31-8z" fill="#2a2638"/>
  <path d="M0-98l22 3v9" fill="none" stroke="#e6bd63" stroke-width="1.3"/>
  <path d="M22-88l3 9h-6z" fill="#e6bd63"/>
}
