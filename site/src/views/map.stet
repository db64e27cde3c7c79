// The whole landscape.
import page
import ../land/point { Point }
import ../rules/valley { text_of }
import ../state/game
import ../state/motion
import ./ground { Fields, Glazes }
import ./lakes { Lakes, ReturningWater }
import ./signs { SurveyorOnSite }
import ./tiles { Flags, RiverTiles }
import ./water { Current, Water }

fn tile_near(event: PointerEvent) -> Int? {
  frame = try page.rect("#map")
  pixel = Point { x: event.client_x - frame.x, y: event.client_y - frame.y }
  point = motion.plain.point_at(pixel, Point { x: frame.width, y: frame.height })
  motion.aimed_at.tile_near(point, game.valley.river)
}

// A press that only just misses a tile still counts.
fn press_ground(event: PointerEvent) {
  if event.button != 0 { return }
  if tile_near(event) is some(tile) { game.press(tile, event.id) } else { game.let_go() }
}

pub view Landscape() {
  view_box = motion.plain.bounds().view_box()

  <div class="landscape">
    // The ground is a layer of its own, so that it isn't painted again whenever the water moves.
    <svg viewBox={view_box} aria-hidden="true">
      <Fields seed={motion.plain.seed}/>
      <Glazes sites={motion.sites} plain={motion.plain} is_finished={game.valley.is_finished()}/>
    </svg>
    <svg
      id="map"
      viewBox={view_box}
      role="group"
      aria-label="The river: {text_of(game.valley.river)}"
      on.pointermove={if game.held is not none { game.move(tile_near(event), event.id) }}
      on.pointerup={game.release(event.id)}
      on.pointercancel={game.let_go()}
    >
      <g on.pointerdown={press_ground(event)} on.pointermove={}>
        <rect x="-5000" y="-5000" width="10000" height="10000" fill="transparent"/>
        <Water line={motion.shown.course()}/>
        <Current scene={motion.shown}/>
        <ReturningWater/>
      </g>
      <Lakes/>
      <RiverTiles/>
      <Flags/>
      <SurveyorOnSite/>
    </svg>
  </div>
}
