// Keeps the strip's figures up to date. They're solved in a worker, so that the music has no gap.
import worker
import ../rules/forecast { Forecast, Outlook, Round }
import ./playhead
import ./studio

pub var known = Forecast()

pub live playhead_outlook = Outlook.of(playhead.beats)

live round = Round {
  music: studio.music,
  starting_level: playhead.level_at_round_start,
  place_index: playhead.place_index,
  left: @playhead_outlook.tank_after,
}

pub live is_behind = not @known.is_current(@round)

// An edit doesn't stop the worker, or a long drag would never get an answer.
task catch_up {
  run while @is_behind

  while @is_behind {
    (last, wanted) = (@known, @round)
    @known = await worker.run(() => last.updated(wanted)) else last.updated(wanted)
  }
}
