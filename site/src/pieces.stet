// The small things that are drawn in several places.
import ./cards { Card, Hand }
import ./mice { Mouse }

pub view Cheese() {
  <svg class="cheese" viewBox="0 0 24 20" role="img" aria-label="cheese">
    <path d="M1 9L15 1q7 2 8 8Z" fill="#ffe28a"/>
    <path d="M1 9h22v10H1Z" fill="#f2b72e"/>
    <path d="M1 9L15 1q7 2 8 8v10H1Z" fill="none" stroke="#a8701a" stroke-linejoin="round"/>
    <g fill="#c98a1b">
      <circle cx="7" cy="14" r="2.4"/>
      <circle cx="14" cy="12" r="1.3"/>
      <circle cx="18" cy="15.5" r="1.8"/>
    </g>
  </svg>
}

// A mouse's name, after a dot of its color.
pub view Name(mouse: Mouse) {
  <span class="name mouse-{mouse.name}">{mouse.title}</span>
}

table pace(card: Card) -> Str {
  1    => "Waddle"
  2    => "Scurry"
  else => "Dash"
}

pub view Cards(hand: Hand) {
  <svg
    class="cards"
    viewBox="0 0 150 104"
    role="img"
    aria-label="Cards {hand.first} and {hand.second}"
  >
    <g transform="translate(3 13) rotate(-7)"><SpeedCard card={hand.first}/></g>
    <g transform="translate(82 5) rotate(7)"><SpeedCard card={hand.second}/></g>
  </svg>
}

view SpeedCard(card: Card) {
  <g class="pace-{card}" fill="currentColor" text-anchor="middle">
    <rect width="64" height="88" rx="7" fill="#fffaf0" stroke="#0004"/>
    <rect x="4" y="4" width="56" height="80" rx="4" fill="none" stroke="currentColor"/>
    <text x="32" y="39" font-size="36" font-weight="bold">"{card}"</text>
    for paw in 0..card {
      <g transform="translate({40 + 16 * paw - 8 * card} 54) scale(0.7)"><Paw/></g>
    }
    <text x="32" y="77" font-size="13" font-style="italic">{pace(card)}</text>
  </g>
}

// A paw print about 20 wide, centered on the origin of the SVG group that it's in.
pub view Paw() {
  <path d="M0-1C4-1 8 6 5 8Q0 6-5 8C-8 6-4-1 0-1Z"/>
  <circle cx="-7.5" cy="-1.5" r="2.3"/>
  <circle cx="-3" cy="-6" r="2.5"/>
  <circle cx="3" cy="-6" r="2.5"/>
  <circle cx="7.5" cy="-1.5" r="2.3"/>
}
