// The kitchen's walls and furniture. They run far past the drawing's edges, to fill any window.
import ./nights { Night, last_night }

pub view Room(night: Night) {
  <defs>
    <pattern id="wallpaper" width="48" height="48" patternUnits="userSpaceOnUse">
      <rect width="48" height="48" fill="#232747"/>
      <rect width="24" height="48" fill="#272c4f"/>
      <path d="M12 7l3 5l-3 5l-3-5ZM36 31l3 5l-3 5l-3-5Z" fill="#373e69"/>
    </pattern>
    <pattern id="boards" width="340" height="52" y="200" patternUnits="userSpaceOnUse">
      <rect width="340" height="52" fill="#453749"/>
      <rect width="340" height="26" fill="#3e3244"/>
      <path d="M0 1H340M0 26H340M90 0v26M260 26v26" stroke="#2b2233" stroke-width="2"/>
    </pattern>
  </defs>
  <rect x="-2000" y="-1000" width="5000" height="1200" fill="url(#wallpaper)"/>
  <rect x="-2000" y="200" width="5000" height="200" fill="url(#boards)"/>
  <rect x="-2000" y="160" width="5000" height="40" fill="#3c4268"/>
  <rect x="-2000" y="156" width="5000" height="7" fill="#525a86"/>
  <path d="M520 200H680L610 300H360Z" fill="#b9c8ff" opacity="0.1"/>
  <path d="M44 200H104L170 270H10Z" fill="#ffb651" opacity="0.16"/>
  <path d="M44 201V176a30 32 0 0 1 60 0v25" fill="#f0a445" stroke="#1b1526" stroke-width="5"/>
  <path d="M57 201V180a17 20 0 0 1 34 0v21" fill="#ffd98a"/>
  <g transform="translate(540 2)"><Casement night={night}/></g>
  <g transform="translate(150 76)"><Pantry/></g>
}

// The moon waxes through the week, and is full on the last night.
view Casement(night: Night) {
  live bulge = 52 * night / last_night - 26

  <rect width="160" height="124" rx="4" fill="#172a5c"/>
  for (x, y) in [(18, 20), (56, 38), (30, 78), (64, 12), (100, 84), (142, 76)] key x {
    <circle cx={x} cy={y} r="1.3" fill="#dfe6ff"/>
  }
  <circle cx="119" cy="34" r="26" fill="#253a72"/>
  <path
    d="M119 8a26 26 0 0 1 0 52a{@bulge.abs()} 26 0 0 {if @bulge > 0 { 1 } else { 0 }} 0-52"
    fill="#fdf3cf"
  />
  <path d="M0 124V104q24-20 48-2q30-16 56 4q30-18 56-6v24Z" fill="#0e1837"/>
  <path d="M0 0H160V124H0ZM80 0V124M0 66H160" fill="none" stroke="#626b9b" stroke-width="6"/>
  <rect x="-14" y="122" width="188" height="9" rx="3" fill="#747eb0"/>
}

view Pantry() {
  <path d="M24 8v22l22-22ZM276 8v22L254 8Z" fill="#4a3a3e"/>
  <rect width="300" height="9" rx="3" fill="#6b5348"/>
  <rect x="20" y="-46" width="40" height="46" rx="8" fill="#863a55"/>
  <rect x="22" y="-53" width="36" height="10" rx="3" fill="#b9b2c4"/>
  <rect x="28" y="-31" width="24" height="18" rx="3" fill="#cfc4b4"/>
  <path d="M76 0V-34q0-10 9-14v-16h12v16q9 4 9 14V0Z" fill="#3f7370"/>
  <path d="M128-32L184-54q24 4 28 22Z" fill="#f5d878"/>
  <rect x="128" y="-32" width="84" height="32" fill="#dba832"/>
  for (x, y, r) in [(148, -14, 7), (174, -23, 4), (194, -12, 6)] key x {
    <circle cx={x} cy={y} r={r} fill="#aa7a1c"/>
  }
  <path d="M230 0C220-40 296-40 286 0Z" fill="#a37450"/>
  <path
    d="M243-22l5 9M256-25l5 10M269-23l4 9"
    stroke="#d5b189"
    stroke-width="3"
    stroke-linecap="round"
  />
}
