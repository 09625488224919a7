// The drawing of a horse. It faces right, and stands on the origin.
import ../rules/horse { Heat, Horse, max_heat }
import ../rules/move { Runner }

pub view SteamHorse(runner: Runner, heat: Heat, is_galloping: Bool = false) {
  <g class="steam-horse {runner.name}" class.galloping={is_galloping} class.boiling={heat >= 7}>
    <g class="smoke">
      <circle cx="-17" cy="-70" r="4"/>
      <circle cx="-17" cy="-70" r="4"/>
    </g>
    <Leg x={-15} is_far={true}/>
    <Leg x={21} is_far={true}/>
    <path class="tail" d="M -29 -44 q -12 -5 -13 6 q -1 8 -5 13 M -29 -42 q -8 0 -8 8 q 0 6 -2 11"/>
    <path class="iron" d="M -21 -48 v -14 l -3 -5 h 14 l -3 5 v 14 Z"/>
    <path class="brass" d="M 6 -50 l 0 -8 l 4 1 l 0 -8 l 5 1 l 1 -8 l 5 2 l 3 -7 l 5 6 L 16 -44 Z"/>
    <path
      class="paint"
      d="M 9 -48 L 24 -71 l 2 -10 l 6 8 L 47 -59 q 3 6 -3 9 l -4 1 l -9 -6 L 27 -34 Z"
    />
    <path class="brass" d="M 41 -64 L 47 -59 q 3 6 -3 9 l -4 1 l -4 -3 Z"/>
    <circle class="eye" cx="32" cy="-65" r="3"/>
    <rect class="paint" x="-31" y="-52" width="60" height="29" rx="13"/>
    <path class="shine" d="M -22 -47 h 40"/>
    <path class="brass" d="M -20 -52 h 4 v 29 h -4 Z M 14 -52 h 4 v 29 h -4 Z"/>
    <circle
      class="firebox"
      cx="-1"
      cy="-37"
      r="9"
      fill="hsl({45 - heat * 4} {30 + heat * 7}% {16 + heat * 4}%)"
    />
    <path class="grate" d="M -5 -44 v 14 M -1 -46 v 18 M 3 -44 v 14"/>
    <Leg x={-21} is_far={false}/>
    <Leg x={16} is_far={false}/>
  </g>
}

view Leg(x: Int, is_far: Bool) {
  <g transform="translate({x} -27)">
    <g class="leg" class.far={is_far} class.hind={x < 0}>
      <path class="rod" d="M 0 0 l -2 13 l 2 11"/>
      <path class="brass" d="M -4 22 h 7 l 3 5 h -10 Z"/>
      <circle class="brass" cx="-2" cy="13" r="2.5"/>
      if not is_far { <circle class="brass" r="4.5"/> }
    </g>
  </g>
}

// A horse's name, over a gauge that fills with its heat, and then the number of its place.
pub view NameTag(runner: Runner, horse: Horse) {
  <g class="name-tag {runner.name}">
    <rect class="plate" x="-41" y="-13" width="82" height="24" rx="6"/>
    <text x="-12" y="1">{runner.label}</text>
    <rect class="gauge" x="-37" y="4" width="50" height="4" rx="2"/>
    <rect class="heat" x="-37" y="4" width={50 * horse.heat / max_heat} height="4" rx="2"/>
    <rect class="place-plate" x="17" y="-13" width="24" height="24" rx="6"/>
    <text class="place" x="29" y="5">"{horse.at}"</text>
  </g>
}
