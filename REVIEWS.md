# Reviews

## 2027-01-08, at 30e712d

I drove the built page in Chromium. Sixty random shifts of jams, undos, speeds, errands and changes of tab (4,200 steps) agreed with a throwaway port of the rules on the chart, the sums, the log, the buttons, every replay's rows and "Together". That checks the page and its build, and not whether the rules are fair. By hand I tried overlapping jams beside a bottleneck, Undo while paused, repeated and over a random jam, the keys and the focus, the end of the five minutes, a four-hour shift, leaving or starting over during a replay, a replay with no network, a best score that's damaged, changed elsewhere or can't be saved, and widths from 320 to 1400 px.

Each case starts from "Start over", paused. "Send" is to send the mechanic to that machine.

### Bugs, worst first

**1. A jam's card shows slack to spare while that very jam is being charged.** It happens when the bottleneck is jammed too.

- **Input:** "Nothing's broken". At 2:10, jam the capper and send. At 2:13, jam the labeler. Play to 2:17.
- **Right answer:** "No slack left" on the capper, in red. README.md says that slack is "the time left to mend it before the jam itself is charged", and the help says the same. She chooses where to send the mechanic by it.
- **What it did:** the card reads "20 s of slack · fix takes 4 s", with no warning, while the banner blames the capper's jam and the log has it at "3.2 so far". The mechanic finishes well inside that slack, and the jam costs 6.7 bottles.
- **It can stay wrong for good.** On "Clean line", set the rinser to 40 at 0:30, jam the packer at 0:40, and the rinser at 1:30. At 2:40 the packer still shows "20 s of slack", and has been charged 70.0.

**2. The banner misleads around an undo.** No figure is wrong.

- **Input:** "Clean line". At 0:30, send to the packer and jam the filler. Pause at 0:40, undo, and jam the filler again. **Right answer:** the filler has a jam, as its button and the log say. **What it did:** the banner says "The filler's jam has been undone." until the line runs.
- **Input:** "Nothing's broken". Jam the rinser at 2:10, and undo at 2:38. Play to 2:42. **Right answer:** README.md says that while a covered jam has the filler stopped, "the banner names both machines". **What it did:** the labeler is being charged, but the banner only says "The rinser's jam has been undone. The gap that it left is still starving the filler."

**3. "Start over" keeps the log's order.**

- **Input:** "A bad morning". Press the log's "At" heading, and then "Start over".
- **Right answer:** the latest jam first, as when the tab opens. README.md lists the log's order among what a tab keeps, and says that "Start over" begins afresh.
- **What it did:** the log still runs 0:24, 0:50, 1:25, 1:28.

### For the owner to decide

README.md allows each of these, but they could mislead a supervisor.

1. **Should an undone jam still steer the replays?** The ticket says "The mistake is forgotten". On "Clean line", jam the packer at 0:30 and the filler at 0:31, undo the packer at 0:45, and replay at 2:00. The log has only the filler's jam, which the mechanic mended on the spot. Yet "Mechanic sent at once" reads "Does worse", −21.5 (−21), since the replay walks her to the undone jam. Without the slip it's 0.0.
2. **Should an undone jam stay on its machine's record?** On "Clean line", jam the capper at 0:30 and undo at 1:30. At 4:00 the chart leads with "Capper jams" 46.0, the log is empty, and a replay says "Nothing had jammed". Jam it again then, and send. At 5:00 the one logged jam is "Absorbed", yet "No capper jams" gains 43.0.
3. **Should the report quote a gain that the shift can't give?** Leave the "Five-minute shift" alone, and 235.0 are lost. "Mechanic sent at once" gains 211.0, which would leave 24.0. But par is that very play, and loses 66.5, since a line that runs wears into more jams. The report's "would have gained the most: 228.0" has the same flaw, and no caveat beside it.
4. **Should a jam in the bottleneck be free while another jam stands before it?** In "Nothing's broken", jam the capper at 2:10 and the labeler at 2:15. Send to the labeler at 2:45, and the capper at 3:02. At 5:02 the labeler's 46.7 s jam is "Idle anyway", and the capper's is charged 46.7. Yet "No capper jams" gains 0.0 (0), and "No labeler jams" 6.0 (+6).
5. **Should a jam that costs bottles be called "Absorbed"?** README.md's two cases are as it says. With the packer at 50, an absorbed jam leaves 18 fewer packed, and a covered one leaves 3 fewer once the labeler is sped up.
6. **Is the log good enough on a small phone?** At 360 px, with a cost of four figures, its last column is clipped by 4 px until the table is scrolled sideways. At 320 px, 44 px of it is hidden.

## 2027-01-08, second review, at 4897f16

I drove the built page in Chromium, on what the first review didn't compare. In 101 random shifts (105,000 ticks), I checked the banner, the arrow, the filler's lamp and each card's slack against the charge in every tick. By hand I tried the log's pages and sorting, the keys inside the help and on each kind of control, the "Random jams" switch across tabs, a two-hour shift with 301 jams, "Replay the shift" pressed 16 times running, all twelve fixes ticked in quick succession, the timeline past five minutes, taps on a running line, the report on a phone held sideways, a processor slowed fourfold, printing and forced colors. I found no wrong sum, panic or lost data.

Each case starts from "Start over", paused. The first review's findings aren't repeated, and the code hasn't changed since.

### Bugs, worst first

**1. A jam also shows slack while it's being charged when the bottleneck has no jam.** A second jam after the bottleneck is enough. This is the first review's bug 1 with another input, and README.md's warning ("while the bottleneck is jammed too") doesn't take it in.

- **Input:** "Nothing's broken". Jam the packer at 2:10, and the capper at 2:30. Play to 3:30.
- **Right answer:** "No slack left" on the capper, in red. README.md says that slack is "the time left to mend it before the jam itself is charged".
- **What it did:** the capper reads "18 s of slack · fix takes 11 s", with no warning, while the banner blames it and the log has it at "55.2 so far". The only red warning is on the packer, which has been charged nothing.
- **The filler does it too.** Jam the packer at 2:10, and the filler at 2:33. At 2:37 the filler reads "45 s of slack · fix takes 2 s", under a banner that says "every second counts". It's mended on time, and costs 4.2 bottles.

**2. The log can't be put back to five rows a page.** No figure is wrong.

- **Input:** "Clean line". Jam the filler twelve times, 7 s apart. Set "Rows per page" to 10, and open that list again.
- **Right answer:** 5 is still a choice, as it was a moment ago.
- **What it did:** the list has only 10, 25, 50 and 100. Neither a change of tab nor "Start over" brings 5 back, and a reload throws away every tab's shift.

### For the owner to decide

1. **Should having no jams ever read "Does worse"?** On "Clean line", jam the packer at 2:10 and send, and replay at 2:30. "No packer jams" is last, at −1.0 (+17), with the red badge. The jam has only put off a reject, and at 4:30 the row is 0.0. With the packer set to 120 at 0:30, jammed at 1:00 and left, a replay at 1:40 says that "No packer jams" and both mechanic fixes do worse, though they pack 33 to 38 more. README.md allows it, but it reads as advice to leave the machine broken.
2. **Should a jam on a slowed line be charged a whole bottle a second?** On "Clean line", set the filler to 30, jam it, and send to the rinser. Send to the filler at 1:30. At 4:00 the log says "68.5 bottles", and "Filler jams" is 49% of the chart, yet without the jam only 34 more are packed. A jam in the slow labeler of "Nothing's broken" is the same: jammed at 2:10 and sent to at 3:10, it's charged 76.2 and costs 51 by 5:00. This follows from "an idle second is one bottle lost", but it inflates jams against speed, and README.md's list of where a charge differs from the cost leaves it out.
3. **Should the charts work on paper and in high contrast?** Printed with the browser's usual settings, or shown in forced colors, "Lost output, by cause" has no bars, and the timeline's key has no colors, so its strips can't be read. The figures are all still there.
