// The signs, and the surveyor who puts them up.
import ../land/point { Point }
import ../land/sites { Site }
import ../state/motion
import ../surveyor/names { as_name, lake_name }
import ../surveyor/remarks { sign_lines }

// A sign stands to the left of its plot's middle, which leaves this much room for the surveyor.
const standing_room = 36.0

pub view Sign(word: Str, site: Site) {
  middle = site.sign.middle() - Point { x: standing_room / 2.0 * site.scale }

  <g class="sign" transform="translate({middle.svg()}) scale({site.scale})">
    <g class="raised">
      if motion.plain.is_upright { <NamePlate word={word}/> } else { <FullPlate word={word}/> }
    </g>
  </g>
}

view FullPlate(word: Str) {
  lines = sign_lines(word)
  top = -10.0 - 15.0 * F64(lines.size)

  <Plate width={162.0} top={top}/>
  <text class="name" y={top + 21.0}>"{lake_name(word)}."</text>
  for i, line in lines key i {
    <text class="remark" y={top + 37.0 + 14.5 * F64(i)}>{line}</text>
  }
}

// A remark would be too small to read on a phone, so it's left to the surveyor's note.
view NamePlate(word: Str) {
  <Plate width={110.0} top={-34.0}/>
  <text class="remark large" y="-12">"Lake"</text>
  <text class="name" class.large={word.size <= 6} y="11">{as_name(word)}</text>
}

view Plate(width: F64, top: F64) {
  (left, height) = (-width / 2.0, 24.0 - top)

  <path class="posts" d="M{left + 22.0} 22v15M{-left - 22.0} 22v15"/>
  <rect class="shadow" x={left} y={top + 2.5} width={width} height={height} rx="7"/>
  <rect class="plate" x={left} y={top} width={width} height={height} rx="7"/>
  <rect
    class="border"
    x={left + 3.0}
    y={top + 3.0}
    width={width - 6.0}
    height={height - 6.0}
    rx="4.5"
  />
}

// The surveyor waits in a corner, and then walks to each new sign.
pub view SurveyorOnSite() {
  (feet, scale) = match motion.sites.last() {
    some(site) =>
      (site.sign.high - Point { x: standing_room / 2.0, y: 4.0 } * site.scale, site.scale)
    none => (motion.plain.bounds().high - Point { x: 60.0, y: 30.0 }, 1.0)
  }

  <g class="walker" style.transform="translate({feet.x}px, {feet.y}px) scale({scale})">
    <Surveyor/>
  </g>
}

// Stands on the origin, 70 units tall.
pub view Surveyor() {
  <g stroke-linecap="round" stroke-linejoin="round">
    <ellipse rx="14" ry="3" fill="#22384a" opacity="0.18"/>
    <path d="M-4.5-20V-2h-3M4.5-20V-2h3" fill="none" stroke="#2f4f43" stroke-width="6"/>
    <path d="M14-64V0" stroke="#fff" stroke-width="3"/>
    <path
      d="M14-64V0"
      stroke="#c2452d"
      stroke-width="3"
      stroke-dasharray="8"
      stroke-linecap="butt"
    />
    <path d="M8-39l6 8M-8-39l-4 10" stroke="#4b6173" stroke-width="5"/>
    <path d="M-10-19v-17q0-8 10-8t10 8v17z" fill="#f28a2e"/>
    <path d="M-9-25H9M-4-42v17M4-42v17" stroke="#fff3c9" stroke-width="2"/>
    <rect
      x="-16"
      y="-34"
      width="10"
      height="13"
      rx="1"
      fill="#fffaec"
      stroke="#8a5a2b"
      stroke-width="1.5"
    />
    <circle cx="14" cy="-31" r="2.8" fill="#e8b590"/>
    <circle cy="-51" r="9" fill="#e8b590"/>
    <path d="M-9.5-56a9.5 9.5 0 0 1 19 0z" fill="#f7c433"/>
    <path d="M-11-56h22" stroke="#d99f14" stroke-width="2.2"/>
    <path d="M-5.5-51.5h3M2.5-51.5h3M-2.5-46h5" stroke="#22384a" stroke-width="1.2"/>
  </g>
}
