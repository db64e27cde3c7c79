// The dialog for choosing a river.
import time
import ../rivers/atlas { Kind, River }
import ../rules/valley { Valley, text_of }
import ../state/game
import ../state/navigation
import ../surveyor/names { capitals }
import ./panel { Panel }
import ./stamps { Stamps }
import ./thumbnail { Thumbnail }

fn today() -> time.Date { time.date(Clock.now() + 1m * Window.utc_offset_minutes()) }

pub view AtlasDialog(on.close) {
  var daily = atlas.of_the_day(today())
  live finished = atlas.rivers.count(river => game.progress.was_finished(river.id))

  <Panel title="Atlas" is_wide={true} on.close={on.close()}>
    <div class="fresh">
      <Card river={@daily} on.open={on.close()}/>
      <div class="uncharted">
        <h3>"Uncharted waters"</h3>
        <p>
          "A new one each time: short, middling, long, or a delta with several mouths. "
          "Its address will take a friend there."
        </p>
        <div class="row">
          for kind in Kind.all {
            <button
              on.click={
                navigation.open_uncharted(kind)
                on.close()
              }
            >
              "New {kind.name}"
            </button>
          }
        </div>
      </div>
    </div>
    <h3>"Named rivers " <small>"{@finished} of {atlas.rivers.size} surveyed"</small></h3>
    <div class="named">
      for river in atlas.rivers { <Card river={river} on.open={on.close()}/> }
    </div>
    <OtherRivers daily={@daily} on.open={on.close()}/>
  </Panel>
}

// Each card's river has to be made and laid out again, and a daily player has hundreds.
const cards_at_a_time = 8

// The player's games on uncharted rivers and on other days' rivers, which nothing else leads to.
view OtherRivers(daily: River, on.open) {
  var shown = cards_at_a_time
  live ids = game.progress.played_ids()
    .filter(id => id != daily.id and not atlas.rivers.any(named => named.id == id))
  live rivers = @ids[..min(@shown, @ids.size)].filter_map(id => atlas.find(id))

  if @ids.size > 0 {
    <h3>"Your other rivers"</h3>
    <div class="others">
      for river in @rivers { <Card river={river} on.open={on.open()}/> }
    </div>
    if @shown < @ids.size {
      <button on.click={@shown += cards_at_a_time}>"Show earlier ones"</button>
    }
  }
}

view Card(river: River, on.open) {
  live valley = game.progress.restore(river.id, river.chart.letters)
  live tally = river.tally(game.progress)

  <a
    href="?river={river.id}"
    aria-current={if river.id == game.river.id { "page" } else { "false" }}
    on.click={on.open()}
  >
    <Thumbnail valley={@valley}/>
    <strong>{river.name}</strong>
    <span class="standing">{standing(@valley)}</span>
    if @tally.count() is some(count) { <span class="count">{count}</span> }
    if game.progress.was_finished(river.id) { <Stamps tally={@tally}/> }
  </a>
}

fn standing(valley: Valley) -> Text {
  if valley.is_finished() {
    "Drained to {capitals(text_of(valley.river))}"
  } else if valley.lakes.is_empty() {
    "{valley.tiles.size} letters"
  } else {
    "{valley.river.size} of {valley.tiles.size} letters left"
  }
}
