import test_tabs { BrowserTab, css, open_tab, wait }
import ../helpers { open_clean_line, play, text }

with test_tabs

// The figures that match, in tenths.
fn figures(tab: BrowserTab, selector: Str) -> List<Int> {
  tab.texts(css(selector)).map(figure => {
    digits = figure.replace(" s", "").replace(",", "").replace(".", "")
    number = digits.to_int() else panic("it isn't a figure")
    if figure.has('.') { number } else { number * 10 }
  })
}

test "whatever is pressed, the sums on the page come out, and agree with the chart and the drawing" {
  set_time_limit(120s)
  tab = open_tab("/")
  tab.set_frame_rate(4)
  for _ in 0..15 {
    tab.run_random_steps(4)
    wait(5s)
    for sum in ["output", "bottles", "idle"] {
      terms = figures(tab, ".sum.{sum} b")
      expect terms[0] == terms[1..].sum()
    }

    expect figures(tab, ".panel .amount").sum() == figures(tab, ".sum.output b")[3]
    expect tab.count(css(".belt .bottle, .cabinet .bottle")) * 10
      == figures(tab, ".sum.bottles b")[2]
  }
}

test "idle time is split between jams and slow machines" {
  tab = open_clean_line()
  tab.click("Jam the filler")
  play(tab, 10)

  // At half speed, the rinser uses up its 14 s of slack over 14 bottles. The filler gets to the
  // 15th after 35 s, and from then on waits for one second in every two.
  tab.type("Rinser speed", "0")
  play(tab, 55)
  expect text(tab, ".sum.idle") == "16.0 s filler idle = 6.0 s jams + 10.0 s slow machines"
  expect tab.texts(css(".losses .cause")) == ["Rinser too slow", "Filler jams"]
}
