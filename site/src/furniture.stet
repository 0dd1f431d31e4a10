// The parts of the stall that never move.

pub view Rack() {
  <defs>
    <pattern id="slats" width="800" height="48" y="8" patternUnits="userSpaceOnUse">
      <rect width="800" height="48" fill="#e9cd9a"/>
      <path d="M0 47H800" stroke="#cfab72" stroke-width="3"/>
    </pattern>
    <clipPath id="inside-rack"><path d="M400 39 770 680H30Z"/></clipPath>
  </defs>
  <path
    d="M400 30 778 684H22Z"
    fill="#8a5429"
    stroke="#5e3517"
    stroke-width="30"
    stroke-linejoin="round"
  />
  <path
    d="M400 30 778 684H22Z"
    fill="none"
    stroke="#a96c36"
    stroke-width="22"
    stroke-linejoin="round"
  />
  <path d="M400 39 770 680H30Z" fill="url(#slats)" stroke="#6f4220" stroke-width="3"/>
}

// The pane keeps all but the bottom row out of reach.
pub view Glass(bottom: F64) {
  <g clip-path="url(#inside-rack)">
    <rect width="800" height={bottom} fill="#e8fbff" opacity="0.13"/>
    <path
      d="M470 0h70L250 {bottom}h-70ZM565 0h20L295 {bottom}h-20ZM790 0h40L540 {bottom}h-40Z"
      fill="#fff"
      opacity="0.14"
    />
    <rect y={bottom} width="800" height="10" fill="#3b2417" opacity="0.2"/>
    <rect
      y={bottom - 4.0}
      width="800"
      height="8"
      fill="#e3b449"
      stroke="#8a6420"
      stroke-width="1.5"
    />
  </g>
}

pub view Counter() {
  <defs>
    <pattern id="gingham" width="28" height="28" y="698" patternUnits="userSpaceOnUse">
      <rect width="28" height="28" fill="#fff8e8"/>
      <rect width="14" height="28" fill="#3f8a5a" opacity="0.45"/>
      <rect width="28" height="14" fill="#3f8a5a" opacity="0.45"/>
    </pattern>
  </defs>
  <rect x="26" y="696" width="748" height="210" fill="#4a2a16"/>
  for plank in 1..8 {
    <path d="M{26.0 + F64(plank) * 93.5} 696v210" stroke="#3a1f0f" stroke-width="3"/>
  }
  <path d="M18 696h26v224H18ZM756 696h26v224H756Z" fill="#8a5429"/>
  <rect x="10" y="896" width="780" height="16" rx="4" fill="#a96c36"/>
  <rect x="18" y="726" width="764" height="7" opacity="0.25"/>
  <rect x="10" y="696" width="780" height="30" rx="3" fill="url(#gingham)"/>
  <rect
    x="1"
    y="680"
    width="798"
    height="20"
    rx="7"
    fill="#b97a3f"
    stroke="#5e3517"
    stroke-width="2"
  />
}
