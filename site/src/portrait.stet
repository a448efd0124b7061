// A mouse, seen from the front on its cotton reel.
import ./mice { Mouse }

pub type Mood = calm | glad | scared | away

pub view Portrait(mouse: Mouse, mood: Mood = :calm, is_sweating: Bool = false) {
  <svg
    class="portrait mouse-{mouse.name} mood-{mood.name}"
    viewBox="0 -6 160 190"
    aria-hidden="true"
  >
    <Reel/>
    if mood != :away {
      <g class="figure">
        <Body/>
        <Clothes mouse={mouse}/>
        <g class="head">
          <Head/>
          <Expression mood={mood}/>
          <Headgear mouse={mouse}/>
          if is_sweating {
            <path class="sweat" d="M112 44q-13 19 0 20q13-1 0-20M47 54q-9 13 0 14q9-1 0-14"/>
          }
        </g>
      </g>
    }
  </svg>
}

view Reel() {
  <ellipse cx="80" cy="179" rx="54" ry="5" fill="#0005"/>
  <rect class="cloth" x="48" y="152" width="64" height="22"/>
  <path d="M48 160l64 2M48 165l64 2M48 170l64 2" stroke="#0003"/>
  <rect x="36" y="148" width="88" height="8" rx="4" fill="#d8b27c"/>
  <rect x="36" y="172" width="88" height="8" rx="4" fill="#b98f58"/>
}

view Body() {
  <path class="tail" d="M104 140C140 146 152 124 140 108S140 82 150 84"/>
  <path class="fur" d="M80 78C54 78 44 116 48 136C51 152 109 152 112 136C116 116 106 78 80 78Z"/>
  <ellipse class="belly" cx="80" cy="125" rx="20" ry="21"/>
  <ellipse class="skin" cx="61" cy="147" rx="12" ry="5"/>
  <ellipse class="skin" cx="99" cy="147" rx="12" ry="5"/>
  for x in [41, 119] { <circle class="skin" cx={x} cy="128" r="5"/> }
  <path class="arms" d="M57 101Q45 110 42 123M103 101q12 9 15 22"/>
}

view Head() {
  for x in [43, 117] {
    <circle class="fur" cx={x} cy="38" r="25"/>
    <circle class="skin" cx={x} cy="39" r="17"/>
  }
  <path
    class="fur"
    d="M80 34C54 34 43 56 45 70C47 86 68 99 80 99S113 86 115 70C117 56 106 34 80 34Z"
  />
  <ellipse class="belly" cx="80" cy="85" rx="17" ry="13"/>
  for x in [57, 103] {
    <ellipse class="skin" cx={x} cy="78" rx="6" ry="4" opacity="0.6"/>
  }
  <path class="whiskers" d="M64 82L30 76M64 86L31 90M96 82l34-6M96 86l33 4"/>
  <path d="M74 77q6-3 12 0q-1 7-6 7t-6-7" fill="#c9606c"/>
}

view Expression(mood: Mood) {
  match mood {
    :glad => {
      <path class="line" d="M60 67q6-9 12 0M88 67q6-9 12 0" stroke-width="3"/>
      <path d="M72 87h16q-1 9-8 9t-8-9" fill="#5c2226"/>
    }
    :scared => {
      for x in [66, 94] {
        <circle cx={x} cy="64" r="8" fill="white"/>
        <circle cx={x} cy="62" r="3" fill="#22161a"/>
      }
      <ellipse cx="80" cy="91" rx="4" ry="5" fill="#5c2226"/>
    }
    else => {
      <g class="eyes">
        for x in [66, 94] {
          <ellipse cx={x} cy="65" rx="5" ry="6" fill="#22161a"/>
          <circle cx={x + 2} cy="63" r="1.8" fill="white"/>
        }
      </g>
      <rect x="77" y="88" width="6" height="6" rx="1.5" fill="white"/>
      <path class="line" d="M71 87q5 4 9-2q4 6 9 2" stroke-width="1.5"/>
    }
  }
}

view Clothes(mouse: Mouse) {
  match mouse {
    :bramble => {
      <path class="cloth" d="M56 95l9-5l47 38l-1 12Z"/>
      <circle cx="84" cy="113" r="6" fill="#f6c445" stroke="#a8701a" stroke-width="2"/>
    }
    :pip => {
      <path class="cloth" d="M54 90q26 12 52 0l3 12l-6 3l4 28l-13 2l-3-27q-20 4-40-6Z"/>
      <path d="M93 119l12-2M94 127l12-2" stroke="#f6ead0" stroke-width="3"/>
    }
    :you => <path class="cloth" d="M56 90q24 10 48 0l2 8L80 120L54 98Z"/>
    :nettle => {
      <path class="cloth" d="M58 88h44q10 14 12 34q-22 0-34-16q-12 16-34 16q2-20 12-34Z"/>
      <circle cx="80" cy="106" r="4.5" fill="#f6ead0"/>
    }
    :sloe => <path d="M80 105l-15-8v17l30-17v17Z" fill="#e39a2d"/>
  }
}

view Headgear(mouse: Mouse) {
  match mouse {
    :bramble => {
      <path d="M86 30C86 8 102-2 120 0C114 14 104 26 86 30Z" fill="#f6ead0"/>
      <path class="cloth" d="M50 45Q60 16 80 17T110 45Q80 35 50 45Z"/>
      <path class="line" d="M59 53l13 2M88 53l13-4" stroke-width="2.5"/>
    }
    :pip => {
      <path class="fur" d="M71 38q-3-12 2-16l5 11q1-12 9-13l-1 17Z"/>
      <path class="line" d="M59 55l11-5M101 55l-11-5" stroke-width="2"/>
    }
    :you => {
      <path d="M66 39l3-21q11-8 22 0l3 21Z" fill="#c5ccd6"/>
      <path class="dimples" d="M74 21h14M71 27h20M74 32h14"/>
      <rect x="63" y="35" width="34" height="6" rx="3" fill="#97a1b0"/>
    }
    :nettle => {
      <circle cx="80" cy="28" r="12" fill="#f1eeea"/>
      <path d="M62 16l38 17" stroke="#e39a2d" stroke-width="2.5" stroke-linecap="round"/>
      for x in [66, 94] { <circle class="lens" cx={x} cy="65" r="11.5"/> }
      <path class="lens" d="M77 64h6"/>
    }
    :sloe => {
      <path class="fur" d="M58 54h17v9l-17-3ZM102 54H85v9l17-3Z"/>
      <path class="line" d="M58 59l16 4M102 59l-16 4" stroke-width="2.5"/>
      <g transform="rotate(-8 80 40)">
        <path d="M61 2h38l-3 34h11q4 7-4 7H57q-8 0-4-7h11Z" fill="#17151f" stroke="#56526b"/>
        <path d="M63 27h34l-1 8H64Z" fill="#e39a2d"/>
      </g>
    }
  }
}
