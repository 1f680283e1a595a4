// An arrow from the filler, over the machines that aren't to blame, to the one that is.
import ../figures { seconds }
import ../rules/losses { source_of }
import ../rules/plant { Cause }
import ./layout { bay_width, station_x }

pub view BlameArrow(cause: Cause, charged: Int) {
  live from = station_x(:filler)
  live to = station_x(cause.station)
  live bend = if @to < @from { -16.0 } else { 16.0 }
  live label_x = @from + (@to - @from).clamp(-bay_width, bay_width) / 2.0

  <g class="blame tone-{source_of(cause).kind.name}">
    if cause.station != :filler {
      <path class="route" d="M{@from}-168v-10q0-16 {@bend}-16H{@to - @bend}q{@bend} 0 {@bend} 16"/>
    }
    <path class="tip" transform="translate({@to})" d="M0-164l-10-17h20z"/>
    <rect x={@label_x - 82.0} y="-208" width="164" height="28" rx="14"/>
    <text x={@label_x} y="-188.5">"{seconds(charged)} charged"</text>
  </g>
}
