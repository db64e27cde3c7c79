// Where things are on the screen.
import ../land/plain { Plain }
import ../land/scene { Scene }
import ../land/sites { find_sites }
import ./game

var is_upright = is_window_tall()

pub live plain = Plain(game.river.chart.letters, @is_upright)
pub live sites = find_sites(game.valley, @plain)
pub live shown = Scene(game.valley, @plain, @sites)

fn is_window_tall() -> Bool {
  (width, height) = Window.size()
  height * 5 > width * 6
}

task follow_window {
  loop {
    await Window.wait_for(["resize"])
    @is_upright = is_window_tall()
  }
}
