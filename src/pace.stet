// Decides how far a line may move, from plain facts about its club.
import ./records { Allowance }

// `finished` has the last chapter that each reader has finished.
pub data Pace { line: Int, chapter_count: Int, stragglers_allowed: Allowance, finished: List<Int> }

pub type Obstacle = already_open | no_such_chapter | too_few_ready

// Returns why the line can't move to the end of this chapter, or none if it can.
pub fn Pace.obstacle(self, chapter: Int) -> Obstacle? {
  // The rules would all hold if the line never moved, so this says exactly when it may.
  claim (result is none)
    == (@line < chapter <= @chapter_count
      and @finished.count(last => last < chapter) <= @stragglers_allowed
      and @finished.any(last => last >= chapter))

  // The line can't leave the whole club behind, and can't be stuck once they're all there.
  claim if @finished.all(last => last < chapter) { result is not none }
  claim if not @finished.is_empty() and @finished.all(last => last >= chapter) {
    result != some(:too_few_ready)
  }

  if chapter <= @line { return :already_open }
  if chapter > @chapter_count { return :no_such_chapter }
  if @readers_missing(chapter) > 0 { return :too_few_ready }
  none
}

// Returns how many more readers have to finish a chapter before it can be opened.
pub fn Pace.readers_missing(self, chapter: Int) -> Int {
  behind = @finished.count(last => last < chapter)
  least = if @finished.any(last => last >= chapter) { 0 } else { 1 }
  max(behind - @stragglers_allowed, least)
}
