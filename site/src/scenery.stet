// The theatre. It runs far past the sides of the action, to fill a stage of any shape.
import ./choreography { floor }
import ./venues { Venue }

pub view Backdrop(venue: Venue) {
  <defs>
    <linearGradient id="beam" x1="0" y1="0" x2="0" y2="1">
      <stop offset="0" stop-color="#fff1c2" stop-opacity="0.04"/>
      <stop offset="1" stop-color="#fff1c2" stop-opacity="0.34"/>
    </linearGradient>
    <radialGradient id="halo">
      <stop offset="0.4" stop-color="#fff6d8" stop-opacity="0.55"/>
      <stop offset="1" stop-color="#fff6d8" stop-opacity="0"/>
    </radialGradient>
    <pattern id="boards" width="90" height="60" y={floor - 20.0} patternUnits="userSpaceOnUse">
      <rect width="90" height="60" fill="#a9703f"/>
      <path d="M0 7h90M0 16h90M0 27h90M20 0v7M65 7v9M35 16v11M80 27v14" stroke="#86532b"/>
    </pattern>
  </defs>
  <rect class="sky" x="-1200" y="-400" width="2400" height="800"/>
  match venue {
    :street => <Rooftops/>
    :fair => <Bunting/>
    :hall => <Sunburst/>
    :circus => <Tent/>
  }
  <path fill="url(#beam)" d="M-90-200h60L-8 262h-208ZM90-200H30L8 262h208Z"/>
  <rect fill="url(#boards)" x="-1200" y={floor - 20.0} width="2400" height="40"/>
  <ellipse class="pool" cx="-112" cy={floor} rx="106" ry="14"/>
  <ellipse class="pool" cx="112" cy={floor} rx="106" ry="14"/>
  <rect class="apron" x="-1200" y={floor + 20.0} width="2400" height="80"/>
  for lamp in -12..12 {
    <circle class="footlight" cx={lamp * 74 + 37} cy={floor + 21.0} r="4"/>
  }
}

// A number from 0 to 10 that looks random, and is the same each time.
fn quirk_of(place: Int) -> Int { (place * place * 7 + place * 3).floor_mod(11) }

view Rooftops() {
  <circle class="moon" cx="-262" cy="56" r="22"/>
  for house in -9..9 {
    eaves = 118 + 7 * quirk_of(house + 2)
    <g transform="translate({house * 84} {eaves})">
      <path class="silhouette" d="M0 0 14-10v-16h10v9L42-30 84 0v140H0Z"/>
      <path class="window" d="M18 14h13v19H18ZM52 14h13v19H52ZM18 52h13v19H18Z"/>
    </g>
  }
}

view Bunting() {
  <path class="silhouette" d="M-900 170q200-70 420 0t440-10 460 10 480-20v100H-900Z"/>
  for swag in -3..3 {
    <g transform="translate({swag * 280} 10)">
      <path class="string" d="M0 0q140 100 280 0"/>
      for flag in 1..10 {
        sag = 2 * flag * (10 - flag)
        <path
          class="flag tint-{flag % 4}"
          d="M-10 0h20L0 22Z"
          transform="translate({flag * 28} {sag}) rotate({(5 - flag) * 7})"
        />
      }
    </g>
  }
}

view Sunburst() {
  for ray in 0..12 {
    <path
      class="ray"
      d="M0 0 1400-92V92Z"
      transform="translate(0 250) rotate({F64(ray) * -15.0 - 7.5})"
    />
  }
}

view Tent() {
  for stripe in -7..=7 {
    <path class="ray" d="M0-150 {stripe * 150 - 37} 130v120h74V130Z"/>
  }
  <path class="silhouette" d="M-1200 130h2400v120h-2400Z"/>
  for bulb in -20..=20 { <circle class="window" cx={bulb * 37} cy="130" r="3.5"/> }
}

pub view Confetti() {
  for scrap in 0..70 {
    <g transform="translate({(scrap * 137) % 700 - 350} -60)">
      <rect
        class="confetti tint-{scrap % 4}"
        width="9"
        height="5"
        style.animation-delay="{(scrap * 211) % 2300}ms"
        style.animation-duration="{2200 + 130 * quirk_of(scrap)}ms"
      />
    </g>
  }
}

pub view Crowd(is_cheering: Bool) {
  <g class="crowd" class.cheering={is_cheering}>
    for seat in -20..=20 { <Spectator seat={seat}/> }
  </g>
}

// No two neighbors are quite alike.
view Spectator(seat: Int) {
  live quirk = quirk_of(seat)

  <g transform="translate({seat * 44 + 22} {296 + @quirk})">
    <g class="spectator" style.animation-delay="{@quirk * -55}ms">
      <circle r="12"/>
      <ellipse cy="28" rx="22" ry="17"/>
      match @quirk % 4 {
        0 => <path d="M-16-6h32v-3h-6q0-11-10-11t-10 11h-6Z"/>
        1 => <circle cy="-14" r="6"/>
        else => {}
      }
      <path class="raised-arms" d="M-14 18-21-14M14 18 21-14"/>
    </g>
  </g>
}

// These are plain boxes, so that they cling to the edges whatever the stage's size.
pub view Curtains() {
  <div class="drape left"></div>
  <div class="drape right"></div>
  <div class="valance"></div>
}
