// The whole landscape.
import ../rules/valley { text_of }
import ../state/game
import ../state/motion
import ../state/pointer
import ./ground { Fields, Glazes }
import ./lakes { Lakes, ReturningWater }
import ./signs { SurveyorOnSite }
import ./tiles { Flags, RiverTiles }
import ./water { Current, Water }

// A press that only just misses a tile still counts.
fn press_ground(event: PointerEvent) {
  if event.button != 0 { return }
  if pointer.tile_near(event) is some(tile) { pointer.press(tile, event) } else { game.let_go() }
}

pub view Landscape() {
  view_box = motion.plain.bounds().view_box()

  <div class="landscape">
    // The ground is a layer of its own, so that it isn't painted again whenever the water moves.
    <svg viewBox={view_box} aria-hidden="true">
      <Fields seed={motion.plain.seed}/>
      <Glazes sites={motion.sites} plain={motion.plain} is_finished={game.valley.is_finished()}/>
    </svg>
    <svg
      id="map"
      viewBox={view_box}
      role="group"
      aria-label="The river: {text_of(game.valley.river)}"
      on.pointermove={pointer.move(event)}
      on.pointerup={game.release(event.id)}
      on.pointercancel={game.let_go()}
    >
      <g on.pointerdown={press_ground(event)} on.pointermove={}>
        <rect x="-5000" y="-5000" width="10000" height="10000" fill="transparent"/>
        <Water line={motion.shown.course()}/>
        <Current scene={motion.shown}/>
        <ReturningWater/>
      </g>
      <Lakes/>
      <RiverTiles/>
      <Flags/>
      <SurveyorOnSite/>
    </svg>
  </div>
}
