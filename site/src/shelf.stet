// What stands under the counter: the sauce pot, the scale and the paper bags.
import ./layout
import ./stall { Stall }
import ./tomato { total_weight }

pub view Pot(count: Int) {
  <g transform="translate({layout.pot.x} {layout.pot.y})">
    if count > 0 {
      <g class="steam" key={count}>
        for x in [-36, 0, 36] { <path d="M{x} -62q-12-11 0-22t0-22"/> }
      </g>
      <path d="M-70-46q10-18 28-8q16-14 34-3q20-12 36 1q26-10 42 10Z" fill="#d8351f"/>
    }
    <path
      d="M-76-24h-18v20h18M76-24h18v20h-18"
      fill="none"
      stroke="#27435a"
      stroke-width="8"
      stroke-linejoin="round"
    />
    <path d="M-78-42h156v70q0 22-22 22h-112q-22 0-22-22Z" fill="#41729a"/>
    <rect x="-85" y="-50" width="170" height="13" rx="6" fill="#e9eef0"/>
    <text id="pot" y="17">
      if count == 0 { "Sauce" } else { "Sauce {count}" }
    </text>
  </g>
}

pub view Scale(stall: Stall) {
  <g transform="translate({layout.bag.x} 848)">
    <path d="M-112 4h224l14 44h-252Z" fill="#efe3c4"/>
    <rect x="-128" y="-3" width="256" height="9" rx="4" fill="#e3b449"/>
    <rect x="-92" y="10" width="184" height="34" rx="7" fill="#1d2b22"/>
    <text id="scale" y="37">
      if stall.orders.get(stall.sold.size) is some(order) {
        "{total_weight(stall.bag)} of {order.weight} oz"
      } else {
        "Grazie!"
      }
    </text>
  </g>
}

pub view PaperBag(name: Str) {
  <g transform="translate({layout.bag.x} 845)">
    <path d="M-92 0l-8-64 20 6 20-6 20 6 20-6 20 6 20-6 20 6 20-6 20 6 20-6-8 64Z" fill="#dcae6c"/>
    <path d="M72 0l8-58 20-6-8 64Z" fill="#c0904f"/>
    <text class="name" y="-18">{name}</text>
  </g>
}

pub view Cat() {
  <g transform="translate(352 896)" fill="#e9a35a" stroke-linecap="round">
    <path class="breathing" d="M-36 0C-44-62 66-70 64 0Z"/>
    <path d="M-58-32l-1-28 21 13h12l20-14-1 29Z"/>
    <ellipse cx="-32" cy="-24" rx="30" ry="24" fill="#f2b673"/>
    <path d="M60-7H4" stroke="#c97f38" stroke-width="14"/>
    <path d="M14-46l-2 14M30-44l-4 13M45-37l-6 11" stroke="#c97f38" stroke-width="5"/>
    <path
      d="M-50-25q6 6 12 0M-26-25q6 6 12 0M-34-15h4"
      fill="none"
      stroke="#5e3517"
      stroke-width="2.5"
    />
  </g>
}
