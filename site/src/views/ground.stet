// The paved plain. Each lake glazes the squares around it, and a finished river's lakes glaze them
// all.
import ../land/paving { field_columns, field_rows, fields, glazed_bands, square }
import ../land/plain { Plain }
import ../land/point { Point }
import ../land/sites { Site }

// These are paths from a square's top left corner. There's an ornament for each glaze.
const whole_square = "m1 1h50v50h-50z"

const ornaments: List<Text> = [
  "m26 26q-22 0-22-22q22 0 22 22q0-22 22-22q0 22-22 22q22 0 22 22q-22 0-22-22q0 22-22 22q0-22 22-22z",
  "m26 2q0 24 24 24q-24 0-24 24q0-24-24-24q24 0 24-24z",
  "m3 49q0-46 46-46q0 46-46 46z",
  "m26 8a18 18 0 1 0 .1 0zm0 9a9 9 0 1 1-.1 0z",
  "m26 26v-25h-25zh25v-25zv25h25zh-25v25z",
  "m26 3l23 23l-23 23l-23-23zm0 13l-10 10l10 10l10-10z",
  "m1 1a25 25 0 0 0 50 0zm0 25a25 25 0 0 0 50 0z",
  "m1 26l25-18l25 18v16l-25-18l-25 18z",
]

pub view Fields(seed: Int) {
  <pattern
    id="fields"
    patternUnits="userSpaceOnUse"
    width={square * F64(field_columns)}
    height={square * F64(field_rows)}
  >
    for i, one in fields(seed) key i {
      <path
        d={repeated(whole_square, [one.corner])}
        fill={one.crop.color}
        opacity={1.0 - one.fade}
      />
      if one.motif is some(motif) {
        <path class="motif" d={repeated("m26 26{motif.path}", [one.corner])}/>
      }
    }
  </pattern>
  <rect x="-5000" y="-5000" width="10000" height="10000" fill="url(#fields)"/>
}

pub view Glazes(sites: [Site], plain: Plain, is_finished: Bool) {
  reach = if is_finished { 7 } else { 1 }

  for band in glazed_bands(sites, plain.bounds(), reach) key (band.lake, band.distance) {
    glaze = sites[band.lake].glaze
    <g
      class="band glaze-{glaze}"
      style.opacity={0.95 - 0.8 * F64(band.distance) / F64(reach + 1)}
      style.animation-delay="{900 + 160 * band.distance}ms"
    >
      <path class="wash" d={repeated(whole_square, band.corners)}/>
      <path class="ornament" d={repeated(ornaments[glaze], band.corners)}/>
    </g>
  }
}

fn repeated(path: Str, corners: [Point]) -> Text {
  corners.map(corner => "M{corner.svg()}{path}").join("")
}
