// The village's cast. Each is drawn with its feet at the origin.
import ../rules/tree { Pose }
import ../state/playback

const skin = "#f2c39a"

// The style sheet moves the limbs for each pose. `hunger` goes from 0 to 1.
pub view Guard(pose: Pose, hunger: F64, is_idle: Bool) {
  <ellipse rx="15" ry="3" opacity="0.18"/>
  <g
    class="guard"
    class.playing={playback.is_playing}
    data-pose={pose}
    transform={if pose is :flee | :walk | :dine | :ring | :talk { "scale(-1 1)" }}
  >
    <g class="body">
      <path class="leg back" fill="#3d3229" d="M-6-17h6v13h3v4h-9z"/>
      <path class="leg front" fill="#4f4034" d="M0-17h6v13h3v4h-9z"/>
      <path fill="#3f66b0" d="M-8-37h16l3 23h-22z"/>
      <path fill="#e9c24a" d="M-2-37h5v23h-5z"/>
      <path fill="#5d4330" d="M-10-23h20v3h-20z"/>
      <circle cy="-44" r="9" fill={skin}/>
      <path fill="#c9473a" d="M0-55q-3-10-13-5q7 0 9 7z"/>
      <path fill="#aeb6bf" stroke="#6f7882" d="M-12-46l2-2a10 9 0 0 1 20 0l2 2z"/>
      <ellipse
        cx="4.5"
        cy="-43"
        rx="1.4"
        ry={if pose == :sleep { 0.4 } else { 1.4 }}
        fill="#2b2118"
      />
      <path fill="#7a4a26" d="M2-38q4-4 8 0z"/>
      <g class="arm">
        <Prop pose={pose}/>
        <path stroke="#34569a" stroke-width="5" stroke-linecap="round" d="M1-33l10 6"/>
        <circle cx="13" cy="-26" r="3" fill={skin}/>
      </g>
    </g>
  </g>
  if mutter(pose, hunger, is_idle) is some(said) {
    <g transform="translate(0 {if pose == :sleep { -38 } else { -80 }})">
      <path
        fill="#fff"
        stroke="#0003"
        d="M-22-10h44a9 9 0 0 1 0 18h-18l-4 6l-4-6h-18a9 9 0 0 1 0-18z"
      />
      <text class="mutter" y="3">{said}</text>
    </g>
  }
}

view Prop(pose: Pose) {
  match pose {
    :stand | :patrol | :fight => {
      <path stroke="#7b5233" stroke-width="2" d="M13-2v-56"/>
      <path fill="#dfe5ea" stroke="#6f7882" d="M13-68l4 11h-8z"/>
    }
    :snack => {
      <circle cx="16" cy="-30" r="4.5" fill="#d63b30"/>
      <path stroke="#3f7a3a" stroke-width="2" d="M16-34l2-3"/>
    }
    :dine => {
      <path fill="#8a5a33" d="M8-32h18a9 7 0 0 1-18 0z"/>
      <path fill="none" stroke="#fff" stroke-width="1.5" d="M15-34q-3-3 0-6M20-34q-3-3 0-6"/>
    }
    else => {}
  }
}

fn mutter(pose: Pose, hunger: F64, is_idle: Bool) -> Str? {
  match pose {
    _ if is_idle => "Um…"
    :fight => "Hyah!"
    :flee => "Help!"
    :ring => "Clang!"
    :snack => "Crunch"
    :dine => "Slurp"
    :talk => "Hello!"
    :sleep => "Zzz"
    :stand | :patrol | :walk => if hunger >= 0.3 { "Rumble" } else { none }
  }
}

pub view Wolf() {
  <ellipse cx="10" rx="24" ry="3" opacity="0.18"/>
  <path fill="#4c515b" d="M2-14h5l-1 14h-6l2-3zM20-14h6l2 14h-6l1-3z"/>
  <path
    fill="#8a909b"
    stroke="#3b3f47"
    d="M-25-25l11-6l1-10l6 7l5-6l1 9q14 0 26 3q10-1 16-11q2 15-11 19l4 20h-7l1-3l-6-10q-10 2-21-1l-4 14h-7l3-3l-2-14l-4-3l-9-1z"
  />
  <path fill="#d5d8de" d="M-23-22l11-1q7 2 7 10l-4-4l-4-3z"/>
  <circle cx="-24.5" cy="-24.5" r="1.6" fill="#1e2026"/>
  <path fill="#ffd84a" d="M-15-28l5-2l-1 3z"/>
}

pub view Visitor() {
  <ellipse rx="14" ry="3" opacity="0.18"/>
  <rect x="-20" y="-40" width="15" height="23" rx="5" fill="#b08650" stroke="#6b4a2f"/>
  <path fill="#4f4034" d="M-6-8h5v8h-5zM2-8h5v8h-5z"/>
  <path fill="#8a4a8f" d="M-7-35h14l4 29h-22z"/>
  <circle cy="-41" r="8" fill={skin}/>
  <path fill="#eee" d="M-1-37h9l-3 10z"/>
  <path fill="#2f6f5e" d="M-14-44l7-3l3-9h8l3 9l7 3z"/>
  <circle cx="4" cy="-41" r="1.2" fill="#2b2118"/>
}
