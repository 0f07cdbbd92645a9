// Decides how far a line may move, from plain facts about its club.
import ./records { Allowance, Pass }

pub const pass_length = 72h

pub data Pace {
  line: Int,
  chapter_count: Int,
  stragglers_allowed: Allowance,
  finished: List<Int>,  // the last chapter that each reader has finished
  passes: List<Pass>,
}

pub type Obstacle = already_open | no_such_chapter | held_by_pass | too_few_ready

// A pass that seems to start in the future still holds, in case the clock has been set back.
pub fn is_holding(pass: Pass, now: Moment) -> Bool { now < pass.used_at + pass_length }

// Returns why the line can't move to the end of this chapter, or none if it can.
pub fn Pace.obstacle(self, chapter: Int, now: Moment) -> Obstacle? {
  // The rules would all hold if the line never moved, so this says exactly when it may.
  claim (result is none)
    == (@line < chapter <= @chapter_count
      and @passes.all(pass => now >= pass.used_at + 72h)
      and @finished.count(last => last < chapter) <= @stragglers_allowed
      and @finished.any(last => last >= chapter))

  // The line can't leave the whole club behind, and can't be stuck once they're all there.
  claim if @finished.all(last => last < chapter) { result is not none }
  claim if not @finished.is_empty() and @finished.all(last => last >= chapter) {
    result != some(:too_few_ready)
  }

  if chapter <= @line { return :already_open }
  if chapter > @chapter_count { return :no_such_chapter }
  if @passes.any(pass => is_holding(pass, now)) { return :held_by_pass }
  if @readers_missing(chapter) > 0 { return :too_few_ready }
  none
}

// Returns how many more readers have to finish a chapter before it can be opened.
pub fn Pace.readers_missing(self, chapter: Int) -> Int {
  behind = @finished.count(last => last < chapter)
  least = if @finished.any(last => last >= chapter) { 0 } else { 1 }
  max(behind - @stragglers_allowed, least)
}
