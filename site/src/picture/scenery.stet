// The land and the sky. They run far past the camera, so that they fill a window of any shape.
import random
import ../rules/game { roofs_per_pool }
import ../rules/sunlight { Pool, pool_radius }
import ./units { Spot, grid_per_unit }

const sun = Spot { x: 60.0, y: -1500.0 }

const clouds = [
  (-430, -400, 1.1), (330, -455, 0.8), (520, -270, 1.2), (-620, -190, 0.9), (-90, -640, 1.0),
]

const firs = [
  (-470, 1.1), (-432, 0.75), (-250, 0.6), (215, 0.55), (395, 1.0), (432, 1.3), (470, 0.7),
]

const flowers = [-385, -320, -196, -150, -84, 92, 131, 176, 290, 338]

const stars = scatter_stars()

fn scatter_stars() -> Text {
  var rng = random.new(1), path = ""
  for _ in 0..320 {
    path.add("M{rng.below(2000) - 1000} {-130 - rng.below(900)}h0")
  }

  path
}

pub view Backdrop() {
  <circle class="sun" cx={sun.x} cy={sun.y} r="90"/>
  <g class="night-sky">
    <path class="stars" d={stars}/>
    <path d="M270-440a26 26 0 1 0 30 34a23 23 0 0 1-30-34z"/>
  </g>
  for i, (x, y, size) in clouds key i {
    <g transform="translate({x} {y}) scale({size})">
      <path
        class="cloud"
        d="M-60 0a17 17 0 0 1 8-32a29 29 0 0 1 55-11a22 22 0 0 1 36 13a15 15 0 0 1 9 30z"
      />
    </g>
  }
  <path class="far-hills" d="M-4100 1v-55q200-70 400 0{"t400 0".repeat(20)}v55z"/>
  <path class="near-hills" d="M-4000 1v-24q140-36 280 0{"t280 0".repeat(28)}v24z"/>
  for i, (x, size) in firs key i {
    <path
      class="fir"
      transform="translate({x} 0) scale({size})"
      d="M-3 1v-9h-17l12-18h-7l10-16h-5l10-20 10 20h-5l10 16h-7l12 18h-17v9z"
    />
  }
  <rect class="grass" x="-4000" width="8000" height="2000"/>
  <ellipse class="shadow" cy="2" rx="66" ry="5"/>
  for i, x in flowers key i {
    <g transform="translate({x} {6 + i * 7 % 11})">
      <path class="stalk" d="M0 0v-8M0 0l-4-4M0 0l4-4"/>
      <circle class="bloom" cy="-9" r="2.4"/>
    </g>
  }
}

pub view SunPool(pool: Pool, is_reached: Bool, has_prize: Bool) {
  live radius = pool_radius / grid_per_unit

  <g class="pool" class.reached={is_reached} transform="translate({Spot(pool.center).pair()})">
    <path class="beam" d="M{-@radius} 0L{(sun - Spot(pool.center)).pair()} {@radius} 0"/>
    <circle r={@radius * 1.45} fill="url(#sunlight)"/>
    <circle class="disc" r={@radius}/>
    <circle class="motes" r={@radius + 5.0} pathLength="36"/>
    if has_prize and not is_reached { <text y="5">"+{roofs_per_pool} roofs"</text> }
  </g>
}

pub view Gradients() {
  <defs>
    <radialGradient id="sunlight">
      <stop offset="0.35" stop-color="#fff0a6" stop-opacity="0.95"/>
      <stop offset="0.7" stop-color="#fff0ad" stop-opacity="0.65"/>
      <stop offset="1" stop-color="#fff6cf" stop-opacity="0"/>
    </radialGradient>
  </defs>
}
