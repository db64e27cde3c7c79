// The whole landscape.
import ../land/point { Point }
import ../rules/valley { text_of }
import ../state/game
import ../state/motion
import ./lakes { Lakes, ReturningWater }
import ./signs { SurveyorOnSite }
import ./tiles { RiverTiles }
import ./water { Water }

fn follow_pointer(event: PointerEvent) {
  if game.held is none { return }
  frame = Point { x: event.width, y: event.height }
  point = motion.plain.point_at(Point { x: event.x, y: event.y }, frame)
  game.move(motion.at_rest.tile_near(point), event.id)
}

pub view Landscape() {
  size = motion.plain.size()

  <div class="landscape">
    <svg
      id="map"
      viewBox="{(size / -2.0).svg()} {size.svg()}"
      role="group"
      aria-label="The river: {text_of(game.valley.river)}"
      on.pointermove={follow_pointer(event)}
      on.pointerup={game.release(event.id)}
      on.pointercancel={game.let_go()}
    >
      <g on.pointerdown={game.let_go()}>
        <rect x="-5000" y="-5000" width="10000" height="10000" fill="transparent"/>
        <Water line={motion.shown.course()}/>
        <ReturningWater/>
      </g>
      <Lakes/>
      <RiverTiles/>
      <SurveyorOnSite/>
    </svg>
  </div>
}
