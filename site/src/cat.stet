// The cat and its cushion, about 300 wide. The origin is on the floor, under the middle of it.
import ./pieces { Bell }

const tail_curve = "M120-58C126-18 76-16 14-22"

pub type Pose = asleep | belled | pouncing

pub view Cat(pose: Pose) {
  <g class="cat cat-{pose.name}">
    <Body/>
    <g transform="translate(-72 -72)">
      <g class="head">
        <path d="M-42 34Q0 64 42 34" fill="none" stroke="#b4302a" stroke-width="10"/>
        if pose == :belled {
          <g transform="translate(0 50) scale(1.8)"><g class="ringing"><Bell/></g></g>
        }
        <Head/>
        <Face pose={pose}/>
      </g>
    </g>
    if pose == :asleep {
      for puff in 0..3 {
        <text class="snore" x="-34" y="-145" style.animation-delay="{-1200 * puff}ms">"z"</text>
      }
    }
    if pose == :pouncing { <Swipe/> }
  </g>
}

pub view Cushion() {
  <ellipse cy="2" rx="150" ry="13" fill="#0005"/>
  <path d="M-136-26Q0-50 136-26Q152-10 138 2Q0 16-138 2Q-152-10-136-26Z" fill="#7a2f45"/>
  <path
    d="M-143-11Q0 6 143-11"
    fill="none"
    stroke="#d9a441"
    stroke-width="2"
    stroke-dasharray="6 5"
  />
}

view Body() {
  <g class="flank">
    <path class="coat" d="M-80-20C-96-110-20-152 40-146C112-140 142-70 118-20Z"/>
    <path
      class="stripe"
      d="M-6-143q18 20 14 50q16-24 6-53ZM36-146q20 24 12 58q22-26 10-55ZM78-135q12 26 0 52q22-18 18-40Z"
    />
  </g>
  <path class="tail shade" d={tail_curve}/>
  <path class="tail" d={tail_curve}/>
  <path class="tail rings" d={tail_curve}/>
  <circle class="cream" cx="14" cy="-22" r="13"/>
  for x in [-110, -36] { <ellipse class="cream" cx={x} cy="-22" rx="22" ry="12"/> }
}

view Head() {
  for side in [-1, 1] {
    <g transform="scale({side} 1)">
      <path class="face" d="M16-42L54-74Q64-44 56-16Z"/>
      <path d="M29-40L50-59Q55-42 51-27Z" fill="#b5605c"/>
    </g>
  }
  <path
    class="face"
    d="M0-47C40-47 60-24 62 0l8 10l-9 2l4 11l-10-1C44 40 24 47 0 47S-44 40-55 22l-10 1l4-11l-9-2l8-10C-60-24-40-47 0-47Z"
  />
  <path class="stripe" d="M-5-47L0-22L5-47ZM-21-44l7 18l3-20ZM21-44l-7 18l-3-20Z"/>
  <ellipse class="cream" cy="24" rx="27" ry="19"/>
  <path d="M-7 10H7L0 19Z" fill="#a8484f"/>
  <path d="M-22 20l-60-8M-22 26l-58 8M22 20l60-8M22 26l58 8" stroke="#fffc" stroke-width="1.3"/>
}

view Face(pose: Pose) {
  for side in [-1, 1] {
    <g transform="scale({side} 1)">
      match pose {
        :asleep => <path class="line" d="M14-4q13 10 27-2"/>
        :belled => {
          <path d="M13-7H42Q39 6 27 6T13-7Z" fill="#e4ee6a"/>
          <path class="line" d="M12-7H43M27-6v8"/>
        }
        :pouncing => {
          <path d="M11-3L44-19Q46 6 27 6Q16 6 11-3Z" fill="#f1ff5e"/>
          <path class="line" d="M9-2L46-20M29-10v13"/>
        }
      }
    </g>
  }
  match pose {
    :asleep => <path class="line" d="M-13 25q8 5 13-5q5 10 13 5"/>
    :belled => <path class="line" d="M-12 31q12-12 24 0M0 20v5"/>
    :pouncing => {
      <path d="M-20 24Q0 17 20 24Q16 46 0 46T-20 24Z" fill="#4a1218"/>
      <path d="M-16 23l5 14l4-16ZM16 23l-5 14l-4-16Z" fill="white"/>
    }
  }
}

view Swipe() {
  <g class="swipe">
    <path class="tail" d="M-92-36L-164-62"/>
    <path d="M-178-76l-20 0l17 8l-21 5l21 3l-15 12l22-6Z" fill="white"/>
    <circle class="cream" cx="-168" cy="-64" r="18"/>
  </g>
}
