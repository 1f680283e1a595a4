// Each machine's states over time, struck through wherever it was charged for the idle filler.
import ../figures { clock_time }
import ../rules/history { ticks_kept }
import ../rules/lamp { State }
import ../rules/plant { Station, ticks_per_second }
import ../rules/shift { Shift }

const minute = 60 * ticks_per_second

pub view Timeline(shift: Shift) {
  live now = shift.line.ticks()
  live width = @now.clamp(3 * minute, ticks_kept)
  live start = max(@now - @width, 0)

  <div class="timeline">
    for at, station in Station.all key at {
      <span>{station.title}</span>
      <svg
        class="strip-{station.name}"
        viewBox="{@start} 0 {@width} 26"
        preserveAspectRatio="none"
        role="img"
        aria-label="The {station.name}'s states over time"
      >
        for span in shift.past_states[at].spans key span.from {
          <rect
            class="span tone-{span.value.name}"
            x={span.from}
            width={span.to - span.from}
            height="26"
          />
        }
        for span in shift.past_culprits.spans key span.from {
          if span.value == station {
            <rect class="charged" x={span.from} y="10" width={span.to - span.from} height="6"/>
          }
        }
      </svg>
    }
    <div class="axis">
      for number in @start.ceil_div(minute)..=(@start + @width) / minute {
        <span style.left="{F64(number * minute - @start) * 100.0 / F64(@width)}%">
          {clock_time(number * minute)}
        </span>
      }
    </div>
  </div>
  <ul class="legend">
    for state in State.all {
      <li><i class="span tone-{state.name}"></i>{state.title}</li>
    }
    <li><i class="charged"></i>"Charged for the idle filler"</li>
  </ul>
}
