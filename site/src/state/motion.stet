// Where things are on the screen. The game changes at once, and the picture follows it, so nobody
// has to wait for the water to settle.
import ../land/drift { Leg, legs_between, necked }
import ../land/plain { Plain }
import ../land/scene { Scene }
import ../land/sites { find_sites }
import ./game

var is_upright = is_window_tall()

pub live plain = Plain(game.river.chart.letters, @is_upright)
pub live sites = find_sites(game.valley, @plain)
pub live at_rest = Scene(game.valley, @plain, @sites)

// A word gives a little when it's squeezed.
live goal = match game.grip {
  :dragging(hold, _, _) if game.is_word_held => @at_rest.mixed(necked(@at_rest, hold.span()), 0.14)
  :squeezing(hold) if game.is_word_held => @at_rest.mixed(necked(@at_rest, hold.span()), 0.4)
  else => @at_rest
}

data Frame { plain: Plain, scene: Scene }

var frame: Frame? = none

// A frame from another plain is no use, so a new river appears at rest.
pub live shown = if @frame is some(frame) and frame.plain == @plain {
  frame.scene
} else {
  @at_rest
}

// The scene at rest, once the water has got there.
var settled: Scene? = none

// Where the pointer finds tiles. A word gives when it's squeezed, and mustn't slip out from under
// the pointer by doing so. But while the river is on its way, its tiles are where they're drawn.
pub live aimed_at = @settled else @shown

task flow_toward_goal {
  restart on @goal

  if @settled != @at_rest { @settled = none }
  if @shown != @goal and not Window.matches_media("(prefers-reduced-motion: reduce)") {
    for leg in legs_between(@shown, @goal) { await travel(leg) }
  }

  @frame = Frame { plain: @plain, scene: @goal }
  @settled = @at_rest
}

fn travel(leg: Leg) {
  start = copy @shown
  began = await Window.next_frame()
  var progress = 0.0
  while progress < 1.0 {
    progress = min((await Window.next_frame() - began) / leg.milliseconds, 1.0)
    eased = progress * progress * (3.0 - 2.0 * progress)
    @frame = Frame { plain: @plain, scene: start.mixed(leg.scene, eased) }
  }
}

fn is_window_tall() -> Bool {
  (width, height) = Window.size()
  height * 5 > width * 6
}

task follow_window {
  loop {
    await Window.wait_for(["resize"])
    @is_upright = is_window_tall()
  }
}
