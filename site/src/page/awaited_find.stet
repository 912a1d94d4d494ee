// A link's find, from when the link is opened until the day's sky shows it.
import ../dome/progress { full_exposure }
import ../dome/spot { Spot }
import ../guide/link_find { Find }
import ../guide/reading { Reading }
import ../light/weather { Weather }
import ./alone
import ./day
import ./gaze
import ./selection

data Sent { weather: Weather, find: Find }

var sent: Sent? = none

// A find means nothing under another sky.
live find: Find? = if @sent?.weather == day.weather { @sent?.find } else { none }
pub live spot: Spot? = @find?.spot()

// A find never takes the place of something that the viewer has selected.
tested claim if @find is not none { selection.current is none and alone.filter is none }

task drop_stale {
  run while @sent is not none and @find is none

  drop()
}

// Ends the selection. If there's a find, it's selected once the day's sky shows it.
pub fn begin(wanted: Find?) {
  selection.clear()
  @sent = wanted.map(it => Sent { weather: day.weather, find: it })
}

pub fn drop() { @sent = none }

// A find waits for the sender's verdict, but has to make do with that of the finished sky.
pub fn receive(reading: Reading) {
  wanted = @find else return
  if reading.weather != day.weather or reading.spot != @spot or reading.is_in_doubt() { return }
  if not wanted.is_seen_in(reading.strands) and reading.rays < full_exposure { return }
  selection.show(reading.selection())
  if wanted.row_in(reading.strands) is some(row) { selection.take_row(row) }
  gaze.keep_in_view(reading.spot)
}
