// A small picture of a river as the player left it.
import ../land/plain { Plain }
import ../land/scene { Scene }
import ../land/sites { find_sites }
import ../rules/valley { Valley, spell }
import ./ground { Glazes }
import ./water { Oxbow, Water }

pub view Thumbnail(valley: Valley) {
  live plain = Plain(spell(valley.tiles), false)
  live sites = find_sites(valley, @plain)
  live scene = Scene(valley, @plain, @sites)

  <svg class="thumbnail" viewBox={@plain.bounds().view_box()} aria-hidden="true">
    <rect x="-1000" y="-500" width="2000" height="1000" fill="url(#fields)"/>
    <Glazes sites={@sites} plain={@plain} is_finished={valley.is_finished()}/>
    <Water line={@scene.course()}/>
    for i, places in @scene.lakes key i {
      <Oxbow poses={places.map(place => @scene.poses[place])}/>
    }
    for i, pose in @scene.poses key i {
      <circle cx={pose.at.x} cy={pose.at.y} r={23.0 * pose.scale} fill="#fff6e0"/>
    }
  </svg>
}
