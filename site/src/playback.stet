// The minute of the service that the picture shows.
import ./plan

const time_to_play = 16s

var chosen_minute = 0
pub var is_playing = false

pub live length = plan.counter.service.length()
pub live minute = min(@chosen_minute, @length)

pub fn go_to(target: Int) { (@chosen_minute, @is_playing) = (max(target, 0), false) }

pub fn toggle() {
  if @minute == @length { @chosen_minute = 0 }
  @is_playing = not @is_playing
}

task play {
  run while @is_playing

  while @minute < @length {
    await sleep(time_to_play / @length)
    @chosen_minute = @minute + 1
  }

  @is_playing = false
}

task rewind {
  restart on plan.counter_index

  go_to(0)
}
