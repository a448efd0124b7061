// The small things that are drawn in several places.
import ./cards { Card, Hand }
import ./dice { Face }
import ./mice { Mouse }

pub view Cheese() {
  <svg class="cheese" viewBox="0 0 24 20" role="img" aria-label="cheese">
    <path d="M1 9L15 1q7 2 8 8Z" fill="#ffe28a"/>
    <path d="M1 9h22v10H1Z" fill="#f2b72e"/>
    <path d="M1 9L15 1q7 2 8 8v10H1Z" fill="none" stroke="#a8701a" stroke-linejoin="round"/>
    <g fill="#c98a1b">
      <circle cx="7" cy="14" r="2.4"/>
      <circle cx="14" cy="12" r="1.3"/>
      <circle cx="18" cy="15.5" r="1.8"/>
    </g>
  </svg>
}

// A mouse's name, after a dot of its color.
pub view Name(mouse: Mouse) {
  <span class="name mouse-{mouse.name}">{mouse.title}</span>
}

table pace(card: Card) -> Str {
  1    => "Waddle"
  2    => "Scurry"
  else => "Dash"
}

pub view Cards(hand: Hand) {
  <svg
    class="cards"
    viewBox="0 0 150 104"
    role="img"
    aria-label="Cards {hand.first} and {hand.second}"
  >
    <g transform="translate(3 13) rotate(-7)"><SpeedCard card={hand.first}/></g>
    <g transform="translate(82 5) rotate(7)"><SpeedCard card={hand.second}/></g>
  </svg>
}

view SpeedCard(card: Card) {
  <g class="pace-{card}" fill="currentColor" text-anchor="middle">
    <rect width="64" height="88" rx="7" fill="#fffaf0" stroke="#0004"/>
    <rect x="4" y="4" width="56" height="80" rx="4" fill="none" stroke="currentColor"/>
    <text x="32" y="39" font-size="36" font-weight="bold">"{card}"</text>
    for paw in 0..card {
      <g transform="translate({40 + 16 * paw - 8 * card} 54) scale(0.62)"><Paw/></g>
    }
    <text x="32" y="77" font-size="13" font-style="italic">{pace(card)}</text>
  </g>
}

// A paw print about 20 wide, centered on the origin of the SVG group that it's in.
pub view Paw() {
  <path d="M0-1C4-1 8 6 5 8Q0 6-5 8C-8 6-4-1 0-1Z"/>
  <circle cx="-7.5" cy="-1.5" r="2.3"/>
  <circle cx="-3" cy="-6" r="2.5"/>
  <circle cx="3" cy="-6" r="2.5"/>
  <circle cx="7.5" cy="-1.5" r="2.3"/>
}

// A bell that hangs from the origin.
pub view Bell() {
  <g class="bell">
    <circle cy="22" r="4" fill="#a8701a"/>
    <path
      d="M0 0C-10 0-8 14-14 21H14C8 14 10 0 0 0Z"
      fill="#f6c445"
      stroke="#5c3a0c"
      stroke-linejoin="round"
    />
    <path d="M-3 5q-3 5-4 11" stroke="#fff6d0" stroke-width="2" stroke-linecap="round"/>
  </g>
}

table pips(face: Face) -> List<(Int, Int)> {
  0    => []
  1    => [(0, 0)]
  2    => [(-10, 10), (10, -10)]
  else => [(-12, 11), (0, -11), (12, 11)]
}

// A die that's 54 wide, centered on the origin.
pub view Die(face: Face) {
  <g class="die" fill="#33231a">
    <rect x="-27" y="-24" width="54" height="55" rx="10" fill="#b39f7c"/>
    <rect x="-27" y="-27" width="54" height="54" rx="10" fill="#fff6e2" stroke="#b39f7c"/>
    for (x, y) in pips(face) key x { <g class="pip" transform="translate({x} {y})"><Paw/></g> }
    if face == 0 {
      <text y="5" fill="#a5301f" font-size="17" font-style="italic" text-anchor="middle">
        "creak"
      </text>
    }
  </g>
}
