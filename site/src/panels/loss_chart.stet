// The ranked chart of lost output.
import ../figures { decimal, percent }
import ../rules/line { Line }
import ../rules/losses { Source }

pub view LossChart(line: Line) {
  live ranked = losses.ranked(line)
  live total = @ranked.sum(loss => loss.tenths)

  if @ranked.is_empty() {
    <p class="empty">
      "Nothing has been lost. Jam a machine and leave it, or slow one to under 60 a minute."
    </p>
  }

  worst = @ranked.first() else return

  <ol class="losses">
    for loss in @ranked key loss.source {
      <li class="tone-{loss.source.kind.name}">
        <span class="cause">{source_name(loss.source)}</span>
        <span class="bar" style.width="{percent(loss.tenths, worst.tenths)}%"></span>
        <b class="amount">{decimal(loss.tenths)}</b>
        <span class="share">"{percent(loss.tenths, @total)}%"</span>
      </li>
    }
  </ol>
}

pub fn loss_summary(line: Line) -> Text {
  lost = losses.total(line)
  "{decimal(lost)} bottles, {percent(lost, losses.potential(line))}% of what the filler could make"
}

pub fn source_name(source: Source) -> Text {
  title = source.station.title
  match source.kind {
    :jams => "{title} jams"
    :pace if source.station == :filler => "Filler turned down"
    :pace => "{title} too slow"
    :rejects => "{title} rejects"
  }
}
