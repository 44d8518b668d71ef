// Readings laid out as the working for a verdict, which "Why?" and the report both show.
import ./rules/sums { find_sums }
import ./rules/tape { Reading }
import ./sum_bars { Comparison }
import ./visit

// The readings whose tapes are lit, and any sums that they make.
pub view Working(readings: [Reading]) {
  <ol class="lengths">
    for index, reading in readings key index { <li><Length reading={reading}/></li> }
  </ol>
  <ol>
    for sum in find_sums(visit.game.sketch(), readings) { <Comparison sum={sum}/> }
  </ol>
}

pub view Length(reading: Reading) {
  <span>
    {reading.run.title(visit.game.sketch())}
    if not visit.game.readings.has(reading) { " " <i class="untaken">"not taken"</i> }
  </span>
  " " <b>"{reading.feet} ft"</b>
}
