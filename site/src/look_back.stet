// Look back's state: whether it's open, and which turn is picked. The finished game stays as it is,
// and review.stet judges its turns.
import ./play
import ./playback
import ./review { Review }

// It's only worked out when it's asked for, so that it takes no time from play or the film.
pub var opened: Review? = none
pub var picked = 0

pub live is_open = @opened is not none
pub live can_open = play.game.is_over() and playback.is_revealed
pub live judged = @opened?.turns.get(@picked)

// The position that the players' cards and the fraction panel show.
pub live game_shown = @judged?.before else play.game

task close_with_its_game {
  restart on play.round

  @opened = none
}

pub fn open() {
  if not @can_open { return }

  // The film may have been wound back, and it's the verdict that's returned to.
  playback.jump_to(playback.length)
  found = Review(play.round)
  @picked = found.lost_at else 0
  @opened = found
}

pub fn close() {
  @opened = none
  Window.focus("look-back")
}

// The list may have been scrolled a long way. It goes back to the top of the page, and then down
// only as far as a short screen needs to show the cord.
pub fn play_from_here() {
  play.practice_before(@picked)
  Window.scroll("html", 0, 0)
  Window.scroll_into_view("stage")
}

pub fn has_turn(at: Int) -> Bool { @opened?.turns.get(at) is not none }

// A step past either end leaves it where it is.
pub fn pick(at: Int) {
  if has_turn(at) { @picked = at }
}
