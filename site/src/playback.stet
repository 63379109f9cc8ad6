// Playing the film of a finished game. It only decides when the verdict is shown, and not what it
// is.
import ./film { Film }
import ./play

// Time to see how the last crossing went, and to see each step when nothing is to move.
const pause = 1600ms
const step_ms = 1500.0

pub live reel: Film? = if play.game.is_over() { Film(play.game.braid) } else { none }
pub live length = @reel?.length() else 1.0

// The film runs from `time` toward `goal`, which may be behind it.
pub var time = 0.0
var goal = 0.0

// Whether it was a step button that set the goal.
var is_stepping = false

pub live is_moving = @time != @goal
pub live is_at_end = @time == @length

// This stays true once the end has been seen, even if the film is wound back.
pub var is_revealed = false

// The film starts by itself, unless someone has taken the controls by then.
pub var is_waiting = true

task start {
  restart on play.game

  (@time, @goal, @is_revealed, @is_waiting) = (0.0, 0.0, false, true)
  if not play.game.is_over() { return }
  await sleep(pause)
  if @is_waiting { head_for(@length) }
}

task run {
  run while @is_moving

  var last_frame = await Window.next_frame()
  loop {
    if prefers_stills() {
      // A caption says what's about to happen, so it has to be read before the step is made.
      await sleep(pause)
      advance(1.0)
    } else {
      // A hidden tab gets no frames, so the gap is limited.
      now = await Window.next_frame()
      advance(min(now - last_frame, 250.0) / step_ms)
      last_frame = now
    }
  }
}

fn prefers_stills() -> Bool { Window.matches_media("(prefers-reduced-motion: reduce)") }

fn advance(distance: F64) {
  @time = @goal.clamp(@time - distance, @time + distance)
  if @is_at_end { @is_revealed = true }
}

fn head_for(moment: F64) {
  @goal = moment.clamp(0.0, @length)
  (@is_waiting, @is_stepping) = (false, false)
}

pub fn jump_to(moment: F64) {
  head_for(moment)
  advance(@length)
}

pub fn play_or_pause() {
  if @is_moving { return head_for(@time) }
  if @is_at_end { @time = 0.0 }
  head_for(@length)
}

// A press counts from where the last one is heading, even if the film hasn't got there yet.
live step_origin = if @is_stepping { @goal } else { @time }

pub fn step_forward() { step_to(@step_origin.floor() + 1.0) }

pub fn step_back() { step_to(@step_origin.ceil() - 1.0) }

// With stills there's no move to watch, so it only waits if the first caption hasn't been shown.
fn step_to(moment: F64) {
  if prefers_stills() and not @is_waiting { jump_to(moment) } else { head_for(moment) }
  @is_stepping = true
}
