import test_tabs { css }
import ../helpers { open_clean_line, play, text }

with test_tabs

test "a jam that the conveyors absorb leaves the chart empty" {
  tab = open_clean_line()
  tab.click("Jam the packer")
  tab.click("Send mechanic to the packer")
  play(tab, 40)
  expect tab.count(css(".losses li")) == 0 and tab.has_text(css("main"), "Nothing has been lost.")
  expect text(tab, ".sum.idle") == "0.0 s filler idle = 0.0 s jams + 0.0 s slow machines"
}

test "the chart ranks the causes, and agrees with the sums beside it" {
  tab = open_clean_line()

  // The mechanic is at the filler, so its jam costs the 6 s of the repair.
  tab.click("Jam the filler")
  play(tab, 6)

  // In 31 s at half speed, 15 more bottles leave the filler, and each took a second too long.
  tab.type("Filler speed", "0")
  tab.type("Labeler speed", "6")
  play(tab, 31)
  expect tab.texts(css(".losses .cause"))
    == ["Filler turned down", "Filler jams", "Labeler rejects"]
  expect tab.texts(css(".losses .amount")) == ["15.0", "6.0", "1.0"]
  expect tab.texts(css(".losses .share")) == ["68%", "27%", "5%"]
  expect tab.attribute(css(".losses .tone-jams .bar"), "style") == "width: 40%;"
  expect tab.is_visible("22.0 bottles, 33% of what the filler could make")

  // Of the 45 filled, the last 10 are on their way. There are 22 more in the filler or before it.
  expect text(tab, ".sum.output")
    == "66.0 could be made = 34 packed + 10 filled, on the way + 22.0 lost"
  expect text(tab, ".sum.bottles") == "67 fed in = 34 packed + 32 on the line + 1 rejected"
  expect text(tab, ".sum.idle") == "6.0 s filler idle = 6.0 s jams + 0.0 s slow machines"
  expect tab.count(css(".belt .bottle, .cabinet .bottle")) == 32
  expect tab.texts(css(".scene .count")) == ["67", "34"] and text(tab, ".rejects") == "1 rejected"
}
