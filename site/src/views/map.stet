// The whole landscape.
import ../land/point { Point }
import ../rules/valley { text_of }
import ../state/game
import ../state/motion
import ./ground { Fields, Glazes }
import ./lakes { Lakes, ReturningWater }
import ./signs { SurveyorOnSite }
import ./tiles { Flags, RiverTiles }
import ./water { Water }

fn follow_pointer(event: PointerEvent) {
  if game.held is none { return }
  frame = Point { x: event.width, y: event.height }
  point = motion.plain.point_at(Point { x: event.x, y: event.y }, frame)
  game.move(motion.at_rest.tile_near(point), event.id)
}

pub view Landscape() {
  view_box = motion.plain.bounds().view_box()

  <div class="landscape">
    // The ground is a layer of its own, so that it isn't painted again whenever the water moves.
    <svg viewBox={view_box} aria-hidden="true">
      <Fields seed={motion.plain.seed}/>
      <Glazes sites={motion.sites} plain={motion.plain} is_finished={game.valley.is_finished()}/>
    </svg>
    <svg
      id="map"
      viewBox={view_box}
      role="group"
      aria-label="The river: {text_of(game.valley.river)}"
      on.pointermove={follow_pointer(event)}
      on.pointerup={game.release(event.id)}
      on.pointercancel={game.let_go()}
    >
      <g on.pointerdown={game.let_go()}>
        <rect x="-5000" y="-5000" width="10000" height="10000" fill="transparent"/>
        <Water line={motion.shown.course()}/>
        <ReturningWater/>
      </g>
      <Lakes/>
      <RiverTiles/>
      <Flags/>
      <SurveyorOnSite/>
    </svg>
  </div>
}
