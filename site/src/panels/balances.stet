// Three sums that always come out. Each side is counted separately.
import ../figures { decimal, seconds }
import ../rules/line { Line }
import ../rules/losses

pub view Balances(line: Line) {
  <div class="balances">
    <p class="sum output">
      <Term figure={decimal(losses.potential(line))} label="could be made"/>
      <Term sign="=" figure={line.packed.with_commas()} label="packed"/>
      <Term sign="+" figure={line.past_filler().with_commas()} label="filled, on the way"/>
      <Term sign="+" figure={decimal(losses.total(line))} label="lost"/>
    </p>
    <p class="sum bottles">
      <Term figure={line.fed.with_commas()} label="fed in"/>
      <Term sign="=" figure={line.packed.with_commas()} label="packed"/>
      <Term sign="+" figure={line.on_line().with_commas()} label="on the line"/>
      <Term sign="+" figure={line.rejected().with_commas()} label="rejected"/>
    </p>
    <p class="sum idle">
      <Term figure={seconds(line.idle)} label="filler idle"/>
      <Term sign="=" figure={seconds(losses.idle_for(line, :jams))} label="jams"/>
      <Term sign="+" figure={seconds(losses.idle_for(line, :pace))} label="slow machines"/>
    </p>
  </div>
}

view Term(figure: Str, label: Str, sign: Str = "") {
  if not sign.is_empty() { <span class="sign">" {sign} "</span> }
  <span class="term"><b>{figure}</b>" {label}"</span>
}
