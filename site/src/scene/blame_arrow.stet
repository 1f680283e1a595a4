// An arrow from the filler, over the machines that aren't to blame, to the one that is.
import ../figures { seconds }
import ../rules/losses { source_of }
import ../rules/plant { Cause }
import ./layout { station_x }

pub view BlameArrow(cause: Cause, charged: Int) {
  live from = station_x(:filler)
  live to = station_x(cause.station)
  live bend = if @to < @from { -16.0 } else { 16.0 }
  live middle = (@from + @to) / 2.0

  <g class="blame tone-{source_of(cause).kind.name}">
    if cause.station != :filler {
      <path class="route" d="M{@from}-168v-10q0-16 {@bend}-16H{@to - @bend}q{@bend} 0 {@bend} 16"/>
    }
    <path class="tip" transform="translate({@to})" d="M0-164l-10-17h20z"/>
    <rect x={@middle - 82.0} y="-208" width="164" height="28" rx="14"/>
    <text x={@middle} y="-188.5">"{seconds(charged)} charged"</text>
  </g>
}
