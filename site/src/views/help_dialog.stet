// How to play, and the keyboard shortcuts.
import widgets/shortcuts { Command }
import ./panel { Panel }

pub type Shortcut = hint | undo

pub const commands: List<Command<Shortcut>> = [
  Command { id: Shortcut.hint, label: "Ask for a hint", keys: "h" },
  Command { id: Shortcut.undo, label: "Let the last lake back in", keys: "mod+z" },
]

pub view HelpDialog(on.close) {
  <Panel title="Notice to visitors" on.close={on.close()}>
    <p class="example">"SH" <mark>"ALL"</mark> "OW → SHOW"</p>
    <p>
      <strong>"Pinch off a word. "</strong>
      "Drag from its first letter to its last, tap each end, or squeeze the ends with two fingers. "
      "Words have 3 to 8 letters, and read downstream. The banks close up behind them."
    </p>
    <p>
      <strong>"Leave one word of 3 to 5 letters. "</strong>
      "Every river can be finished with everyday words. Rarer ones are accepted, and so are "
      "ruinous ones. The order matters."
    </p>
    <p>
      <strong>"Regret is provided for. "</strong>
      "Choose any lake to let it back in. A lake that was pinched around it later goes back too."
    </p>
    <p>
      <strong>"Second opinions are permitted. "</strong>
      "Once you have a lake, Share copies a link to the river as you have it, for a friend to go "
      "on from. If you open one and have other lakes on that river, you're asked which to keep."
    </p>
    <p>
      <strong>"There may be several mouths. "</strong>
      "A mouth is an everyday word that the river can be finished as, using only everyday words. "
      "Any other ending is a backwater. If there are several mouths, choose the count at the top "
      "to see what you have. Once you have an ending, hints lead to the mouths that are missing."
    </p>
    <p>
      <strong>"A delta has three to six. "</strong>
      "The Atlas has a new one whenever you like. Find every mouth, and it's stamped Exhausted."
    </p>
    <p>
      <strong>"By keyboard, "</strong>
      "Tab to the river, follow it with the arrows, and press Enter on each end. Escape lets go."
    </p>
    <shortcuts.Sheet commands={commands}/>
  </Panel>
}
