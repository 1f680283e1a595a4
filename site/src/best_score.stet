// The best five-minute shift that has been played in this browser.
import json { Json }
import storage

data Best { tenths_lost: Size? = none }
Best is Json

live saved = storage.slot("best-shift", Best {})
pub live tenths_lost = @saved.value.tenths_lost

pub fn record(lost: Size) {
  @saved.change(best => best.tenths_lost = min(best.tenths_lost else lost, lost))
}
