// The kitchen above the burrow, where the runner crosses the floor one die at a time.
import ./cat { Cat, Cushion, Pose }
import ./game { Game }
import ./mice { Mouse }
import ./pieces { Bell, Die }
import ./room { Room }

const hole_x = 90
const last_step_x = 650
const cushion_x = 845
const paw_reach = 230

pub view Kitchen(game: Game) {
  live distance = game.council.distance()
  live steps = min(game.rolled.sum(), @distance)
  live pose = pose_of(game)
  live runner_x = step_x(@steps, @distance)
  live cat_x = if @pose == :pouncing { @runner_x + paw_reach } else { cushion_x }

  <svg
    id="kitchen"
    class="kitchen"
    viewBox="0 -10 1000 300"
    preserveAspectRatio="xMidYMax meet"
    role="img"
    aria-label="The cat is {@pose.name}, {@distance} steps from the mouse hole."
  >
    <Room night={game.council.night}/>
    for step in 1..=@distance {
      <g
        class="step"
        class.passed={step <= @steps}
        transform="translate({step_x(step, @distance)} 258)"
      >
        <ellipse rx="27" ry="15"/>
        <text y="7">"{step}"</text>
      </g>
    }
    <g transform="translate({cushion_x} 268)"><Cushion/></g>
    <g class="hunter" style.translate="{@cat_x}px 268px"><Cat pose={@pose}/></g>
    <g class="dice" class.raised={@pose == :pouncing}>
      for at, face in game.rolled key at {
        <g transform="translate({165 + 64 * at} 134)"><g class="thrown"><Die face={face}/></g></g>
      }
    </g>
    if game.runner() is some(runner) {
      <g class="runner" class.bowled={@pose == :pouncing} style.translate="{@runner_x}px 248px">
        <Runner mouse={runner} has_bell={@pose != :belled}/>
      </g>
    }
    if @pose == :pouncing {
      <rect class="alarm" x="-2000" y="-1000" width="5000" height="1400"/>
    }
  </svg>
}

fn step_x(step: Int, distance: Int) -> Int { hole_x + (last_step_x - hole_x) * step / distance }

fn pose_of(game: Game) -> Pose {
  if game.has_reached_cat() { return :belled }
  if game.outcome() is none { :asleep } else { :pouncing }
}

view Runner(mouse: Mouse, has_bell: Bool) {
  <g class="sprite mouse-{mouse.name}">
    <path class="limb" d="M-32-16C-52-12-50-38-70-34M-18-8l-10 8h8M10-8l8 8h7"/>
    <ellipse class="fur" cx="-6" cy="-21" rx="29" ry="17"/>
    <path class="cloth" d="M12-40L-12-50l4 10l-8 4l22 2Q4-18 18-13Z"/>
    <path class="fur" d="M10-30C12-50 36-46 50-25C40-14 12-10 10-30Z"/>
    <circle class="fur" cx="16" cy="-48" r="13"/>
    <circle cx="17" cy="-48" r="8.5" fill="#eba7a4"/>
    <circle cx="34" cy="-31" r="3" fill="#22161a"/>
    <circle cx="50" cy="-25" r="3.3" fill="#c9606c"/>
    if has_bell { <g transform="translate(44 -19) scale(0.9)"><Bell/></g> }
  </g>
}
