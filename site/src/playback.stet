// The time that the map shows. It runs smoothly up to the game's time, or to an earlier one if a
// finished day is wound back.

const ticks_a_second = 1.1

// `now` is the game's time.
pub helper new(now: Int) {
  var wound_to: Int? = none
  pub live wanted_time = @wound_to else now
  pub var shown_time = F64(now)

  pub fn skip_to_now() {
    watch.stop()
    @wound_to = none
    @shown_time = F64(now)
  }

  pub fn wind_to(time: Int) {
    watch.stop()
    @wound_to = time
    @shown_time = F64(time)
  }

  pub live is_watching = watch.running

  pub fn watch_or_pause() {
    if watch.running { watch.stop() } else { watch() }
  }

  action watch() {
    skip if running

    if @wanted_time == now { (@wound_to, @shown_time) = (0, 0.0) }
    while @wanted_time < now {
      @wound_to = @wanted_time + 1
      await sleep(800ms)
    }
  }

  task run_trains {
    run while @shown_time != F64(@wanted_time)

    is_still = Window.matches_media("(prefers-reduced-motion: reduce)")
    var last_frame = await Window.next_frame()
    loop {
      frame = await Window.next_frame()
      goal = F64(@wanted_time)

      // The map hurries when it has fallen several ticks behind.
      speed = ticks_a_second * max(1.0, goal - @shown_time)
      step = speed * (frame - last_frame) / 1000.0
      @shown_time = if is_still { goal } else { min(goal, @shown_time + step) }
      last_frame = frame
    }
  }
}
