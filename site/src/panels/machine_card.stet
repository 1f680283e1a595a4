// A machine's state in words, and the supervisor's controls for it.
import icons { Icon }
import ../figures { whole_seconds }
import ../rules/forecast { lesser_slack }
import ../rules/plant { Speed, Station }
import ../rules/shift { Shift }
import ../session

pub view MachineCard(shift: Shift, station: Station) {
  live state = shift.lamps[Int(station)].state
  live is_jammed = shift.line.machine(station).jam is not none
  live can_undo = shift.can_undo(station)
  live is_her_post = shift.mechanic.post == station

  <article class="machine {station.name} tone-{@state.name}" aria-label={station.title}>
    <h2><span>{station.title}</span><strong class="state">{@state.title}</strong></h2>
    <p class="reason">
      if @is_jammed {
        <Countdown shift={session.recent_shift} station={station}/>
      } else {
        {reason(shift, station)}
      }
    </p>
    <SpeedSlider station={station} speed={shift.line.machine(station).speed}/>
    <div class="orders">
      // One button does both jobs, so that it keeps the keyboard's focus.
      <button
        class="jam"
        aria-label={
          if @can_undo { "Undo the {station.name}'s jam" } else { "Jam the {station.name}" }
        }
        disabled={@is_jammed and not @can_undo}
        on.click={session.give(if @can_undo { :undo_jam(station) } else { :jam(station) })}
      >
        <Icon name={if @can_undo { icons.undo_2 } else { icons.zap }}/>
        if @can_undo { "Undo" } else { "Jam" }
      </button>
      <button
        class="send"
        class.posted={@is_her_post}
        class.primary={@is_jammed and not @is_her_post}
        aria-label="Send mechanic to the {station.name}"
        disabled={@is_her_post}
        on.click={session.give(:send_mechanic(station))}
      >
        <Icon name={icons.wrench}/>
        if @is_her_post { {errand(shift)} } else { "Send mechanic" }
      </button>
    </div>
  </article>
}

// The race between the conveyors and the mechanic.
view Countdown(shift: Shift, station: Station) {
  live slack = lesser_slack(shift.line, station)
  live repair = shift.ticks_to_mend(station)

  <span class.late={@slack is some(ticks) and ticks < @repair}>
    match @slack {
      some(0) => "No slack left"
      some(ticks) => "{whole_seconds(ticks)} of slack"
      none => "Minutes of slack"
    }
  </span>
  " · fix takes {whole_seconds(@repair)}"
}

view SpeedSlider(station: Station, speed: Speed) {
  <div class="speed">
    <input
      type="range"
      aria-label="{station.title} speed"
      aria-valuetext="{speed.per_minute()} bottles a minute"
      min="0"
      max={Int(station.top_speed())}
      value={Int(speed)}
      on.input={session.give(:set_speed(station, Speed.all[value]))}
    />
    <span class="rate"><b>"{speed.per_minute()}"</b>"/min"</span>
  </div>
}

fn reason(shift: Shift, station: Station) -> Text {
  lamp = shift.lamps[Int(station)]
  if lamp.state == :broken { return "Just mended" }
  cause = lamp.cause else {
    is_slow = shift.line.machine(station).speed.cycle > Speed.rated.cycle
    return if is_slow { "Slower than the filler could go" } else { "Keeping up" }
  }

  if cause.is_jam() {
    "By the {cause.station.name}'s jam"
  } else {
    "Waiting on the {cause.station.name}"
  }
}

fn errand(shift: Shift) -> Text {
  mechanic = shift.mechanic
  if not mechanic.has_arrived() { return "On her way" }
  if not mechanic.is_mending(shift.line) { return "Standing by" }
  "Mending, {whole_seconds(mechanic.work_left(mechanic.post))}"
}
