// The choice of scenario, and what to try in it.
import icons { Icon }
import widgets/tabs
import ../best_score
import ../figures { decimal }
import ../rules/challenge
import ../rules/scenario { Scenario, brief }
import ../session

pub view Scenarios() {
  <div class="scenarios">
    <tabs.Tabs
      id="scenario"
      class="choices"
      aria-label="Scenarios"
      items={Scenario.all}
      selected={session.scenario}
      on.select={session.choose(value)}
    >
      view label(choice) { {choice.title} }
    </tabs.Tabs>
    <div class="row">
      <label>
        <input
          type="checkbox"
          role="switch"
          disabled={session.scenario == :challenge}
          checked={session.shift.has_breakdowns}
          on.change={session.give(:allow_breakdowns(checked))}
        />
        "Random jams"
      </label>
      <button class="ghost" on.click={session.start_over()}>
        <Icon name={icons.rotate_ccw}/>"Start over"
      </button>
    </div>
    <tabs.Panel id="scenario" class="brief">
      {brief(session.scenario)}
      if session.scenario == :challenge {
        " "
        <strong class="target">
          "Par is {decimal(challenge.par)} bottles lost."
          if best_score.tenths_lost is some(best) { " Your best is {decimal(best)}." }
        </strong>
      }
    </tabs.Panel>
  </div>
}
