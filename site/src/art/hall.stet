// The show hall, in millimeters, with its floor at zero. Each era colors it differently, in
// hall.css.
import ./geometry { Frame, curve, point }

const post_spacing = 1300.0
const rope_height = 560.0

pub const stage_shape = 2.3

// The share of the stage's height that's above its floor.
pub const headroom = 0.87

// What the stage shows when it's this many millimeters high, and `x` is in the middle.
pub fn stage_frame(x: F64, height: F64, floor: F64 = 0.0) -> Frame {
  width = height * stage_shape
  Frame { left: x - width / 2.0, top: floor - headroom * height, width, height }
}

pub view Hall() {
  <g class="hall">
    <rect class="wall" x="-8000" y="-6000" width="20000" height="6000"/>
    for i in -4..8 { <TallWindow x={F64(i) * post_spacing}/> }
    for i in -19..42 { <Spectator place={i}/> }
    <rect class="floor" x="-8000" y="-70" width="20000" height="1500"/>
    <rect class="carpet" x="-8000" y="-34" width="20000" height="100"/>
    for i in -4..8 { <Rope x={(F64(i) + 0.5) * post_spacing}/> }
  </g>
}

view TallWindow(x: F64) {
  <path
    class="window"
    d="M-300-1150v-1200a300 300 0 0 1 600 0v1200ZM0-1150v-1500M-300-1750h600M-300-2350h600"
    transform="translate({x} 0)"
  />
}

// The crowd is drawn small, since it stands well back.
view Spectator(place: Int) {
  x = F64(place) * 270.0 + F64(place.floor_mod(3)) * 35.0

  <g
    class="spectator"
    transform="translate({x} -50) scale({0.37 + F64(place.floor_mod(5)) * 0.015})"
  >
    <circle cy="-1530" r="105"/>
    if place.floor_mod(2) == 0 {
      <path d="M-190-1330q0-80 80-80h220q80 0 80 80v560h-45L125-50h60v50H25L10-700h-20L-25 0h-160v-50h60l-20-720h-45Z"/>
      <path d="M-160-1580h320v-26h-60q0-110-100-110t-100 110h-60Z"/>
    } else {
      <path d="M-160-1330q0-80 80-80h160q80 0 80 80l-30 330 100 580H105L80-50h60v50H30l-10-420h-40L-30 0h-110v-50h60l-25-370h-125l100-580Z"/>
      <ellipse cy="-1610" rx="200" ry="44"/>
    }
  </g>
}

// A post, and the bunting that hangs from it to the next.
view Rope(x: F64) {
  sag = 130.0

  <g transform="translate({x} -50)">
    <path
      class="rope"
      d={curve(
        point(0.0, -rope_height),
        point(post_spacing / 2.0, 2.0 * sag - rope_height),
        point(post_spacing, -rope_height),
      )}
    />
    for flag in 1..10 {
      along = F64(flag) / 10.0
      at = point(along * post_spacing, 4.0 * sag * along * (1.0 - along) - rope_height)
      <path
        class="flag flag-{flag % 3}"
        d="M-44 0H44L0 96Z"
        transform="translate({at.text()}) rotate({22.0 - 44.0 * along})"
      />
    }
    <path class="post" d="M-60 0q0-26 48-30V-{rope_height}h24V-30q48 4 48 30Z"/>
    <circle class="post" cy={-rope_height - 14.0} r="28"/>
  </g>
}

// The judge faces left, and is there to give the scale.
pub view Judge(x: F64) {
  <g class="judge" transform="translate({x} 0)">
    <ellipse class="shadow" rx="230" ry="17"/>
    <path class="trousers" d="M-130-900h260L120-60H25L5-680h-10L-25-60h-95Z"/>
    <path class="pinstripes" d="M-95-880-92-70M-55-880-56-70M60-880 58-70M100-880 92-70"/>
    <path class="suit" d="M-22 0v-62h-100q-95 12-95 62ZM122 0v-62H25q-60 14-60 62Z"/>
    <path class="suit" d="M-160-1350q0-80 80-80H90q80 0 80 80l10 640-120-90h-215Z"/>
    <path class="skin" d="M-90-1560a100 108 0 1 1 0 80l-46-8Z"/>
    <path
      class="suit"
      d="M-150-1575h300v-24h-48q0-115-102-115t-102 115h-48ZM-125-1478q50-26 85 14-50 18-85-14Z"
    />
    <path class="clipboard" d="M-350-1290l30-18 150 220-30 18Z"/>
    <path class="sleeve" d="M20-1340-20-1080l-190-50"/>
  </g>
}
