// The town behind the market.

const ground = 400
const house_width = 150
const walls: List<Literal> = ["#f3cfa0", "#eebba0", "#f7e0b0", "#e9c4ae", "#f1d7a6"]
const stories: List<Int> = [3, 2, 4, 3, 5, 2, 3, 2, 3, 2, 4, 3, 2, 4, 3, 2]

pub view Town(...svg) {
  <svg viewBox="0 0 2400 500" preserveAspectRatio="xMidYMax slice" aria-hidden="true" ...>
    <defs>
      <pattern id="cobbles" width="56" height="32" patternUnits="userSpaceOnUse">
        <rect width="56" height="32" fill="#d9bf98"/>
        <path
          d="M9 8h38M-19 24h38M37 24h38"
          stroke="#e3cda9"
          stroke-width="13"
          stroke-linecap="round"
        />
      </pattern>
    </defs>
    <path d="M0 130Q300 20 620 120T1250 100T1850 110T2400 70V400H0Z" fill="#c5d6ae"/>
    for i, count in stories key i {
      <House x={i * house_width} story_count={count} wall={walls[i % walls.size]}/>
    }
    <rect y={ground} width="2400" height="100" fill="url(#cobbles)"/>
  </svg>
}

view House(x: Int, story_count: Int, wall: Literal) {
  height = story_count * 66 + 30

  <g transform="translate({x} {ground - height})">
    <rect width={house_width} height={height} fill={wall}/>
    <path d="M-8 0 18-28h114L158 0Z" fill="#dc9a78"/>
    for story in 0..story_count - 1 {
      for left in [24, 88] {
        <rect x={left} y={22 + story * 66} width="38" height="38" rx="2" fill="#a6bb9a"/>
        <rect x={left + 9} y={22 + story * 66} width="20" height="38" fill="#bba48c"/>
      }
    }
    <path d="M52 {height}v-46a23 23 0 0 1 46 0v46Z" fill="#c69f7c"/>
  </g>
}
