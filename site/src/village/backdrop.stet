// The village's scenery, in a picture that's 360 wide and 190 high.

// `darkness` goes from 0 to 1, and sinks the sun behind the hills.
pub view Landscape(darkness: F64) {
  <linearGradient id="sky" x2="0" y2="1">
    <stop stop-color="#8cc6ea"/>
    <stop offset="0.7" stop-color="#f5efd3"/>
  </linearGradient>
  <rect width="360" height="190" fill="url(#sky)"/>
  <circle
    class="sun"
    cx="228"
    cy="34"
    r="16"
    fill="#ffdc66"
    style.transform="translateY({darkness * 110.0}px)"
  />
  <path
    fill="#fff"
    opacity="0.85"
    d="M118 42a9 9 0 0 1 9-11a13 13 0 0 1 24-2a9 9 0 0 1 11 13zM280 56a7 7 0 0 1 7-9a10 10 0 0 1 19-1a7 7 0 0 1 8 10z"
  />
  <path fill="#a9c8a4" d="M0 104Q60 66 130 100T250 92T360 84V190H0z"/>
  <path fill="#8bb877" d="M0 128Q110 100 200 122T360 116V190H0z"/>
  for (x, y) in [(300, 124), (338, 122), (278, 138), (319, 142), (354, 146)] key x {
    <g transform="translate({x} {y})">
      <rect x="-2.5" y="-8" width="5" height="9" fill="#5d4330"/>
      <path
        fill={if y < 130 { "#4b8062" } else { "#336a4f" }}
        d="M0-62l12 22h-6l11 17h-7l11 17h-42l11-17h-7l11-17h-6z"
      />
    </g>
  }
  <path fill="#dcc590" d="M0 160Q120 152 230 161T360 162V182Q200 190 0 183z"/>
  <Inn/>
  <path fill="none" stroke="#6b4a2f" stroke-width="4" stroke-linecap="round" d="M104 157V100h22"/>
  <path stroke="#8b7350" stroke-width="1.5" d="M120 102v46"/>
  <path fill="#e0a92e" stroke="#9a6f14" d="M111 119q4-3 4-9a5 5 0 0 1 10 0q0 6 4 9z"/>
}

view Inn() {
  <rect x="62" y="56" width="10" height="24" fill="#8a7a6c"/>
  <rect x="8" y="96" width="78" height="61" fill="#f6ead0"/>
  <path
    fill="none"
    stroke="#6b4a2f"
    stroke-width="3"
    d="M9 96v60h76V96M9 120h76M46 96v60M9 120l16-24M46 120L30 96"
  />
  <path fill="#b1503a" d="M-2 99L20 64h54l22 35z"/>
  <path stroke="#933f2d" stroke-width="1.5" d="M13 76h68M6 88h82"/>
  <path fill="#7b5233" d="M18 156v-19a10 10 0 0 1 20 0v19z"/>
  <Windows color="#9cc3d5"/>
}

view Windows(color: Literal) {
  <path
    fill={color}
    stroke="#6b4a2f"
    stroke-width="1.5"
    d="M57 128h18v15H57zM66 128v15M57 103h18v12H57zM66 103v12"
  />
}

pub view Fence() {
  for post in 0..5 {
    <path
      transform="translate({249 + post * 3} {156 + post * 8})"
      fill="#a2774a"
      stroke="#6b4a2f"
      d="M0 0v-19l3-5l3 5V0z"
    />
  }
}

pub view Rain() {
  <rect width="360" height="190" fill="#56657a" opacity="0.35"/>
  for drop in 0..60 {
    <path stroke="#e6f1ff" opacity="0.7" d="M{drop * 67 % 364} {drop * drop * 7 % 181}l-3 10"/>
  }
}

// The dark of night, with all that shines through it.
pub view Lights() {
  <rect width="360" height="190" fill="#0d1447" opacity="0.68"/>
  <path fill="#f7f1cf" d="M232 18a15 15 0 1 0 11 22a13 13 0 0 1-11-22z"/>
  for star in 1..22 {
    <circle
      cx={star * 83 % 356}
      cy={4 + star * star * 5 % 47}
      r={if star % 3 == 0 { 1.3 } else { 0.8 }}
      fill="#fff"
    />
  }
  <Windows color="#ffd36b"/>
}
