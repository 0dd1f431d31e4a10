// A customer's head and shoulders.
import ./customer { Customer }

pub view Portrait(customer: Customer, is_happy: Bool, ...svg) {
  <svg viewBox="0 0 100 100" aria-hidden="true" ...>
    <HairBehind customer={customer}/>
    <path d="M12 104q2-28 38-28t38 28Z" fill={customer.shirt}/>
    <path d="M42 66h16v11q-8 9-16 0Z" fill={customer.skin}/>
    <ellipse cx="50" cy="53" rx="25" ry="6" fill={customer.skin}/>
    <ellipse cx="50" cy="50" rx="21" ry="23" fill={customer.skin}/>
    for x in [37, 63] {
      <circle cx={x} cy="58" r="4" fill="#e5331f" opacity="0.22"/>
    }
    <Expression is_happy={is_happy}/>
    if customer.has_mustache {
      <path d="M50 57q-8-3-13 5q8 3 13-2q5 5 13 2q-5-8-13-5Z" fill={customer.hair}/>
    }
    <HairInFront customer={customer}/>
  </svg>
}

view Expression(is_happy: Bool) {
  <g fill="none" stroke="#2b1810" stroke-width="2" stroke-linecap="round" stroke-linejoin="round">
    if is_happy {
      <path d="M38 51q3.5-5 7 0M55 51q3.5-5 7 0"/>
      <path d="M43 62h14q-1 7-7 7t-7-7Z" fill="#fff" stroke-width="1.5"/>
    } else {
      <path d="M42 49v2M58 49v2" stroke-width="4"/>
      <path d="M45 64q5 4 10 0"/>
    }
  </g>
}

view HairBehind(customer: Customer) {
  <g fill={customer.hair}>
    <ellipse cx="50" cy="44" rx="24" ry="20"/>
    if customer.hairdo == :bun { <circle cx="50" cy="20" r="11"/> }
    if customer.hairdo == :long { <path d="M24 46a26 25 0 0 1 52 0l3 40H21Z"/> }
    if customer.hairdo == :curls {
      for i, (x, y) in [(26, 52), (26, 35), (40, 23), (60, 23), (74, 35), (74, 52)] key i {
        <circle cx={x} cy={y} r="13"/>
      }
    }
  </g>
}

view HairInFront(customer: Customer) {
  match customer.hairdo {
    :bun | :long => <path
      d="M28 47q-2-23 22-23t22 23q-15-3-22-14q-7 11-22 14Z"
      fill={customer.hair}
    />
    :curls => <path d="M28 41q22-24 44 0" fill="none" stroke={customer.shirt} stroke-width="7"/>
    :cap => <path d="M27 40q0-21 25-20q20 1 22 14q12 2 10 7Z" fill="#55604a"/>
    :chefs_hat => <path
      d="M30 38V28a10 10 0 0 1 7-17a15 12 0 0 1 26 0a10 10 0 0 1 7 17v10Z"
      fill="#fff"
    />
    :sun_hat => {
      <ellipse cx="50" cy="36" rx="37" ry="6" fill="#dfb457"/>
      <path d="M31 34q0-20 19-20t19 20Z" fill="#edc975"/>
      <path d="M31 31h38" stroke="#c8321f" stroke-width="5"/>
    }
  }
}
