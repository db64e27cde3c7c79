// The report on a finished river, to read or to send to someone.
import icons { Icon }
import ../state/address
import ../state/copier { Copier }
import ../state/game
import ../state/motion
import ../surveyor/names { lake_name }
import ../surveyor/notes { copy_refusal }
import ../surveyor/remarks { remark_on }
import ../surveyor/report
import ./endings { Endings }
import ./panel { Panel }
import ./stamps { Stamps }
import ./thumbnail { Thumbnail }

pub view ReportDialog(on.close) {
  var notice = ""

  fn copy_report() {
    text =
      "{report.as_text(game.river.name, game.valley, game.tally)}\n{address.link_to(game.river)}"
    answer = await Copier.write(text)
    @notice = if answer is :copied { "Copied, with a link to this river." } else { copy_refusal }
  }

  <Panel title={game.river.name} on.close={on.close()}>
    <div class="picture">
      <Thumbnail valley={game.valley}/><Stamps tally={game.tally}/>
    </div>
    <p>{report.findings(game.valley)}</p>
    <ol>
      for i, lake in game.valley.lakes key lake.first() {
        <li class="glaze-{motion.sites[i].glaze}">
          <strong>"{lake_name(lake.word())}."</strong>" {remark_on(lake.word())}"
        </li>
      }
    </ol>
    <p><strong>{report.verdict(game.valley)}</strong></p>
    <h3>{endings.title}</h3>
    <Endings/>
    <div class="row">
      <button class="primary" on.click={await copy_report()}>
        <Icon name={icons.clipboard}/>"Copy the report"
      </button>
      <span role="status">{@notice}</span>
    </div>
  </Panel>
}
