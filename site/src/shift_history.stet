// A shift's history, for its crew and its managers.
import locale
import ../../src/history { Step }
import ./shift_parts { figures, occasion }

pub view ShiftHistory(steps: List<Step>) {
  <section>
    <h2>"History"</h2>
    <ol class="list history">
      for i, step in steps key i {
        <li><div>{sentence(step)}</div> <time class="muted">{locale.date_time(step.at)}</time></li>
      }
    </ol>
  </section>
}

fn sentence(step: Step) -> Text {
  entry = "{figures(step.report)} remade, at {occasion(step.report)}"
  match step.deed {
    :entered => "{step.person} entered {entry}."
    :edited => "{step.person} changed it to {entry}."
    :resubmitted => "{step.person} stood by the figures."
    :sent_back(note) => "{step.person} sent it back: “{note}”"
    :verified => "{step.person} verified it."
    :put_back => "{step.person} put back {entry}."
  }
}
