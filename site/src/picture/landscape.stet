// The sky, the hills and the rain behind the inn.
import ../rules/weather { Season, Side, Weather }
import ./layout { ground }

fn slant(gale: Side?) -> Int {
  match gale {
    some(:west) => 28
    some(:east) => -28
    none => 5
  }
}

pub view Landscape(season: Season, weather: Weather, is_raining: Bool, has_rainbow: Bool) {
  <g class="in-{season.name}" aria-hidden="true">
    <defs>
      <linearGradient id="sky" x2="0" y2="1">
        <stop class="zenith" offset="0"/>
        <stop class="horizon" offset="0.8"/>
      </linearGradient>
      <pattern id="rain" width="110" height="140" patternUnits="userSpaceOnUse">
        <path class="streaks" d="M8 6v22 M34 78v16 M52 24v26 M73 104v22 M95 50v18 M20 112v14"/>
      </pattern>
    </defs>
    <rect x="-50" width="1220" height="760" fill="url(#sky)"/>
    if has_rainbow { <Rainbow/> }
    <g class="clouds">
      <Cloud place="translate(-30 90) scale(1.3)"/>
      <Cloud place="translate(240 40)"/>
      <Cloud place="translate(700 56) scale(1.1)"/>
      <Cloud place="translate(920 150) scale(1.2)"/>
    </g>
    <path class="far-hills" d="M-50 470Q40 390 170 450T560 440T930 430T1170 400V760H-50Z"/>
    <path class="near-hills" d="M-50 580Q60 520 220 590T800 600T1170 560V760H-50Z"/>
    <Tree place="translate(-12 {ground})"/>
    <Tree place="translate(1138 {ground}) scale(-1.15 1.15)"/>
    if is_raining {
      <g transform="skewX({slant(weather.gale)})" opacity={F64(weather.rain.peak) / 7.0}>
        <rect class="rain" x="-480" y="-140" width="2100" height="900" fill="url(#rain)"/>
      </g>
    }
    <rect class="earth" x="-50" y={ground} width="1220" height="48"/>
    <rect class="turf" x="-50" y={ground - 2} width="1220" height="8"/>
  </g>
}

view Rainbow() {
  <g class="rainbow">
    for band in 0..7 {
      <circle cx="560" cy="660" r={640 - 11 * band} stroke="hsl({band * 44} 85% 65%)"/>
    }
  </g>
}

view Cloud(place: Str) {
  <path
    transform={place}
    d="M0 20a22 22 0 0 1 26-30a36 36 0 0 1 66-16a30 30 0 0 1 52 10a25 25 0 0 1 38 36Z"
  />
}

view Tree(place: Str) {
  <g transform={place}>
    <path
      class="leaves"
      d="M-34-92a30 30 0 0 1-8-56a38 38 0 0 1 70-26a32 32 0 0 1 22 52a26 26 0 0 1-24 34Z"
    />
    <path class="trunk" d="M0 0Q-5-70 2-160M-1-78Q-18-96-26-128M-1-96Q18-110 26-142"/>
  </g>
}
