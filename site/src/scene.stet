// The picture behind the board. The geyser steams, splashes while it's due, and plays while it's
// being timed.

pub type Activity = steaming | splashing | playing

const puffs = 14
const jets = 9

// Where each pine stands, and how tall it is.
const pines: List<(Int, Int)> = [
  (20, 50), (48, 66), (74, 44), (150, 40), (176, 54), (330, 38), (420, 48), (446, 64), (470, 42),
  (610, 46), (636, 60), (664, 40), (700, 52), (728, 72), (756, 48), (930, 36), (1130, 58),
  (1156, 80), (1184, 54),
]

pub view Scene(activity: Activity) {
  <svg
    class="scene is-{activity.name}"
    viewBox="0 0 1200 440"
    preserveAspectRatio="xMaxYMax slice"
    aria-hidden="true"
  >
    <defs>
      <radialGradient id="steam">
        <stop offset="0.25" stop-color="white" stop-opacity="0.7"/>
        <stop offset="1" stop-color="white" stop-opacity="0"/>
      </radialGradient>
    </defs>
    <path
      fill="#35626b"
      d="M0 270 110 246 210 268 340 240 470 274 590 252 680 266 790 228 850 244 930 214 1040 256 1120 238 1200 252V600H0Z"
    />
    <path fill="#1f4650" d="M0 298Q160 276 330 296T690 292T1010 288T1200 286V600H0Z"/>
    for index, (x, height) in pines key index { <Pine x={x} height={height}/> }
    <path fill="#16363f" d="M0 312Q300 304 600 314T1200 310V600H0Z"/>
    <ellipse cx="1030" cy="330" rx="170" ry="17" fill="#b9692f" opacity="0.8"/>
    <ellipse cx="1030" cy="328" rx="128" ry="12" fill="#e0b568"/>
    <ellipse cx="1030" cy="327" rx="100" ry="9" fill="#5fb9b8"/>
    <Vent/>
  </svg>
}

// Two tiers of branches, drawn from the tip.
view Pine(x: Int, height: Int) {
  (tier, spread) = (height / 2, height / 7 + 4)

  <path
    fill="#12323b"
    d="M{x} {318 - height}l{height / 6} {tier}h-5l{spread} {tier}H{x - height / 3}l{spread} {-tier}h-5Z"
  />
}

// The cone, with its water and steam. Each jet and puff is at another point in the same animation.
view Vent() {
  <g transform="translate(1030 296)">
    <g class="water">
      for index in 0..jets {
        lean = index - jets / 2
        <path
          class="jet"
          style.animation-delay="{-index * 170}ms"
          d="M{lean} 4Q{lean * 2} -150 {lean * 6} -{250 - lean.abs() * 24}"
        />
      }
    </g>
    <g class="plume">
      for index in 0..puffs {
        <circle
          class="puff"
          cx={index * 7 % 17 - 8}
          r={30 + index * 5 % 14}
          fill="url(#steam)"
          style.animation-delay="{-index * 650}ms"
        />
      }
    </g>
    <path fill="#d9d0bb" d="M-66 32Q-34 24-22 10T-11-2H11Q15 4 23 11T66 32Q0 39-66 32Z"/>
    <path fill="#b3a78f" d="M4-2H11Q15 4 23 11T66 32Q42 35 18 35Q14 14 4-2Z"/>
  </g>
}
