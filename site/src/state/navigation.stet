// Going from river to river. The address changes first and the game follows, so Back works too.
import router
import ../rivers/atlas { Kind, River }
import ./address
import ./game
import ./links

live addressed = address.river else game.river

task follow_address {
  restart on @addressed

  game.switch_to(@addressed)
  if router.query("lakes") is some(lakes) {
    names_river = address.river is not none

    // Otherwise a reload would follow the link again, even while its question is open.
    router.replace("?river={game.river.id}")
    if lakes != "" and names_river { await links.follow(lakes) }
  } else if router.query("river") != game.river.id {
    // Otherwise a reload, or a friend who's sent the address, could get another river.
    router.replace(router.with_current_query("?river={game.river.id}"))
  }
}

fn open(river: River) { router.push("?river={river.id}") }

pub fn open_uncharted(kind: Kind) {
  open(atlas.uncharted(kind, Random.below(atlas.serial_count)))
}

// Opens the next named river that has yet to be finished, or else an uncharted one.
pub fn move_on() {
  match atlas.next_unsurveyed(game.river, game.progress) {
    some(next) => open(next)
    none => open_uncharted(:river)
  }
}
