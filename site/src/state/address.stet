// The page's address, which names the open river.
import browser
import router
import ../rivers/atlas { River }

// It's none if the address names no river, or one that doesn't exist.
pub live river = atlas.find(router.query("river") else "")

pub fn link_to(named: River) -> Text {
  "{window.location.origin}{window.location.pathname}?river={named.id}"
}
