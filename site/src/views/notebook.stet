// The foot of the page, where the surveyor comments.
import icons { Icon }
import widgets/dialog
import ../rules/sharing { can_share }
import ../state/game
import ../state/links
import ../state/navigation
import ../state/surveyor
import ./report_dialog { ReportDialog }
import ./signs { Surveyor }
import ./tiles { focus_river }

pub view Notebook() {
  task show_first_line {
    restart on surveyor.note

    Window.scroll("note", 0, 0)
  }

  <footer>
    <svg class="portrait" viewBox="-20 -71 40 40" aria-hidden="true"><Surveyor/></svg>
    <div id="note" class="note" role="status">
      <p class="heading">{surveyor.note.heading}</p>
      <p class="detail">{surveyor.note.detail}</p>
    </div>
    <div class="actions" class.four-buttons={@has_four_buttons}><Actions/></div>
  </footer>
}

// Whether Actions draws four buttons, which need a tighter row than two or three do.
live has_four_buttons = game.chosen_lake is none
  and if game.valley.is_finished() { game.tally.missing().size > 0 } else { can_share(game.valley) }

view Actions() {
  // It comes first, so that the others stay at the right when it comes and goes.
  if can_share(game.valley) {
    <button on.click={await links.share()}><Icon name={icons.share_2}/>"Share"</button>
  }
  if game.chosen_lake is some(lake) {
    <button
      on.click={
        game.let_go()
        focus_river()
      }
    >
      "Leave it"
    </button>
    <button
      class="primary"
      autofocus
      on.click={
        game.let_in(lake)
        focus_river()
      }
    >
      <Icon name={icons.waves}/>"Let it back in"
    </button>
  } else if game.valley.is_finished() {
    <FinishedActions/>
  } else {
    <HintButton/>
    <button disabled={game.valley.lakes.is_empty()} on.click={game.undo()}>
      <Icon name={icons.undo_2}/>"Undo"
    </button>
    <button disabled={game.valley.lakes.is_empty()} on.click={await ask_to_start_over()}>
      <Icon name={icons.rotate_ccw}/>"Start over"
    </button>
  }
}

view HintButton() {
  <button on.click={game.ask_for_hint()}><Icon name={icons.flag_triangle_right}/>"Hint"</button>
}

view FinishedActions() {
  var shows_report = false

  if game.tally.missing().is_empty() {
    <button on.click={await ask_to_start_over()}>
      <Icon name={icons.rotate_ccw}/>"Start over"
    </button>
  } else {
    <HintButton/>
    <button on.click={await find_another()}>
      <Icon name={icons.rotate_ccw}/>"Find another"
    </button>
  }
  <button on.click={@shows_report = true}><Icon name={icons.clipboard_list}/>"Report"</button>
  <button class="primary" on.click={navigation.move_on()}>
    "Next river"<Icon name={icons.arrow_right}/>
  </button>
  if @shows_report { <ReportDialog on.close={@shows_report = false}/> }
}

fn agrees_to_start_over() -> Bool {
  detail = "The signs will be taken down without comment."
  await dialog.confirm("Let every lake back in?", detail: detail, accept: "Let them in")
}

fn ask_to_start_over() {
  if await agrees_to_start_over() { game.start_over() }
}

fn find_another() {
  if game.is_reconsidering and not await agrees_to_start_over() { return }
  game.start_over()
  focus_river()
}
