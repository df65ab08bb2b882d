// A cup seen from above, with a pattern poured in it.
import unicode

// The patterns that have a drawing. Any other gets the swirl.
pub table Art | title: Str {
  heart       | "Heart"
  tulip       | "Tulip"
  rosetta     | "Rosetta"
  swan        | "Swan"
  monks_head  | "Monk's head"
  bear        | "Bear"
  swirl       | "Swirl"
}

// A variation, such as a winged tulip, is drawn as the plain one.
fn art_for(pattern: Str) -> Art {
  name = unicode.lower(pattern)
  Art.all.first_where(art => name.contains(art.title.lower_ascii())) else :swirl
}

// It's only an illustration, so say the pattern's name beside it.
pub view Latte(pattern: Str) {
  live art = art_for(pattern)

  <svg class="latte art-{@art.name}" viewBox="0 0 120 120" aria-hidden="true">
    <circle class="saucer" cx="60" cy="60" r="58"/>
    <rect class="cup" x="96" y="54" width="23" height="12" rx="6" transform="rotate(35 60 60)"/>
    <circle class="cup" cx="60" cy="60" r="46"/>
    <circle class="roast" cx="60" cy="60" r="41"/>
    <circle class="crema" cx="60" cy="60" r="37.5"/>
    <g class="foam" transform="translate(60 60)">
      match @art {
        :heart => <HeartArt/>
        :tulip => <TulipArt/>
        :rosetta => <RosettaArt/>
        :swan => <SwanArt/>
        :monks_head => <MonksHeadArt/>
        :bear => <BearArt/>
        :swirl => <SwirlArt/>
      }
    </g>
  </svg>
}

// Each drawing is centered on the origin, and fits in a circle whose radius is 34.

view Heart(y: F64, scale: F64) {
  <path
    transform="translate(0 {y}) scale({scale})"
    d="M0 28C-20 16-29 3-27-9C-25-24-6-27 0-13C6-27 25-24 27-9C29 3 20 16 0 28Z"
  />
}

view Leaf(y: F64, width: F64, height: F64) {
  <path
    transform="translate(0 {y}) scale({width} {height})"
    d="M0-1C-8-3-16-8-21-15C-33-6-22 14 0 16C22 14 33-6 21-15C16-8 8-3 0-1Z"
  />
}

view HeartArt() {
  for i, scale in [1.0, 0.78, 0.56] key i { <Heart y={scale * 5.0 - 4.0} scale={scale}/> }
}

view TulipArt() {
  <Leaf y={14.0} width={1.1} height={1.1}/>
  <Leaf y={2.0} width={0.84} height={0.84}/>
  <Leaf y={-9.0} width={0.62} height={0.64}/>
  <Heart y={-21.0} scale={0.38}/>
  <path class="stem" d="M0-11V32"/>
}

view RosettaArt() {
  for step in 0..8 {
    <Leaf
      y={19.0 - F64(step) * 5.4}
      width={1.08 - F64(step) * 0.115}
      height={0.82 - F64(step) * 0.075}
    />
  }
  <Heart y={-27.0} scale={0.2}/>
  <path class="stem" d="M0-22V32"/>
}

view SwanArt() {
  <Leaf y={21.0} width={0.95} height={0.62}/>
  <Leaf y={16.0} width={0.8} height={0.5}/>
  <g transform="translate(-10 -3) rotate(-24)">
    for step in 0..6 {
      <Leaf
        y={10.0 - F64(step) * 5.0}
        width={0.56 - F64(step) * 0.075}
        height={0.5 - F64(step) * 0.05}
      />
    }
  </g>
  <path d="M0 19C16 19 21 9 14-2C8-11 6-20 14-21L14-26C0-26 1-11 7-1C12 7 9 12-2 13Z"/>
  <g transform="translate(17 -20) rotate(-48)"><Heart y={0.0} scale={0.25}/></g>
}

view MonksHeadArt() {
  for radius in [27, 22, 17] { <circle cy={(radius - 27) / 2} r={radius}/> }
}

view BearArt() {
  for x in [-17, 17] {
    <circle cx={x} cy="-16" r="9"/>
    <circle class="etched" cx={x} cy="-16" r="3.5"/>
  }
  <ellipse cy="4" rx="25" ry="23"/>
  <ellipse cy="12" rx="11" ry="9"/>
  for x in [-10, 10] { <circle class="etched" cx={x} cy="-2" r="2.4"/> }
  <ellipse class="etched" cy="9" rx="4" ry="2.8"/>
  <path class="stem" d="M0 10V14M-4 16Q0 17 0 14Q0 17 4 16"/>
}

view SwirlArt() {
  <path
    class="trail"
    d="M0 0A4 4 0 0 1 8 0A9 9 0 0 1-10 0A14 14 0 0 1 18 0A19 19 0 0 1-20 0A24 24 0 0 1 28 0"
    transform="translate(-2 2)"
  />
}
