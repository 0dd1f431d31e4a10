// The drawing of a tomato, 100 units across and centered on the origin.
import ./tomato { Ripeness }

// Every tomato on the page shares this, so it's drawn once.
pub view Shading() {
  <radialGradient id="shading" cx="0.36" cy="0.3" r="0.78">
    <stop offset="0" stop-color="#fff6d8" stop-opacity="0.36"/>
    <stop offset="0.45" stop-color="#fff6d8" stop-opacity="0"/>
    <stop offset="0.6" stop-color="#3a0a00" stop-opacity="0"/>
    <stop offset="1" stop-color="#3a0a00" stop-opacity="0.4"/>
  </radialGradient>
}

// The dots count the steps of ripeness, for anyone who can't tell the colors apart.
pub view Fruit(ripeness: Ripeness, weight: Int? = none, tilt: F64 = 0.0) {
  <g class="fruit is-{ripeness.name}">
    <circle class="skin" r="49"/>
    <circle r="49" fill="url(#shading)"/>
    <path class="gleam" d="M-37-10Q-35-23-25-30"/>
    <g class="crown" style.rotate="{tilt}deg">
      <path class="crease" d="M-12-35Q-33-16-29 16M12-35Q33-16 29 16"/>
      <path
        class="leaves"
        d="M0-43Q12-51 25-42Q16-42 11-39Q19-35 20-26Q10-29 5-34Q4-27-1-23Q-6-28-5-34Q-11-28-21-28Q-18-36-11-39Q-17-42-25-41Q-12-51 0-43Z"
      />
      <path class="stem" d="M0-39Q-1-47 4-51"/>
    </g>
    if weight is some(ounces) { <text y="18">"{ounces}"</text> }
    <g transform={if weight is none { "translate(0 8) scale(2.1)" } else { "translate(0 30)" }}>
      for dot in 0..=Int(ripeness) {
        <circle class="dot" cx={dot * 10 - Int(ripeness) * 5} r="3.4"/>
      }
    </g>
  </g>
}

// A small tomato to put beside some text.
pub view Swatch(ripeness: Ripeness) {
  <svg class="swatch" viewBox="-54 -54 108 108" aria-hidden="true">
    <Fruit ripeness={ripeness}/>
  </svg>
}
