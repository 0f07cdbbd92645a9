// Decides how far a line may move, from plain facts about its club.
import ./due_times
import ./records { Allowance, Pass, Schedule }

pub const pass_length = 72h

pub data Pace {
  line: Int,
  chapter_count: Int,
  stragglers_allowed: Allowance,
  finished: List<Int>,  // the last chapter that each reader has finished
  passes: List<Pass>,
  schedule: Schedule,
}

pub type Obstacle = already_open | no_such_chapter | held_by_pass | too_few_ready | not_due

// A pass that seems to start in the future still holds, in case the clock has been set back.
pub fn is_holding(pass: Pass, now: Moment) -> Bool { now < pass.used_at + pass_length }

// Returns why the line can't move to the end of this chapter, or none if it can.
pub fn Pace.obstacle(self, chapter: Int, now: Moment) -> Obstacle? {
  // The rules would all hold if the line never moved, so this says exactly when it may.
  claim (result is none)
    == (@line < chapter <= @chapter_count
      and @passes.all(pass => now >= pass.used_at + 72h)
      and @finished.count(last => last < chapter) <= @stragglers_allowed
      and @finished.any(last => last >= chapter)
      and (every opened in @line + 1..=chapter {
        not due_times.is_early(@schedule, opened, now) or @finished.all(last => last >= opened)
      }))

  // The line can't leave the whole club behind, and can't be stuck once they're all there.
  claim if @finished.all(last => last < chapter) { result is not none }
  claim if not @finished.is_empty() and @finished.all(last => last >= chapter) {
    result != some(:too_few_ready) and result != some(:not_due)
  }

  if chapter <= @line { return :already_open }
  if chapter > @chapter_count { return :no_such_chapter }
  if @passes.any(pass => is_holding(pass, now)) { return :held_by_pass }
  if @readers_missing(chapter) > 0 { return :too_few_ready }
  if @waiting_until(chapter, now) is not none { return :not_due }
  none
}

// Returns the time before which the schedule refuses a move to this chapter, or none if it doesn't.
pub fn Pace.waiting_until(self, chapter: Int, now: Moment) -> Moment? {
  claim (result is none) == every opened in @line + 1..=chapter {
    not due_times.is_early(@schedule, opened, now) or @finished.all(last => last >= opened)
  }

  // Of the chapters that the move opens, this one is due last, and the fewest have finished it.
  last_dated = min(chapter, (try @schedule.last()).chapter)
  due_at = try due_times.of(@schedule, last_dated)
  prove due_times.is_early(@schedule, last_dated, now) == (now < due_at)
  if @line < last_dated and now < due_at and @finished.any(last => last < last_dated) {
    due_at
  } else {
    none
  }
}

// Returns how many more readers have to finish a chapter before it can be opened.
pub fn Pace.readers_missing(self, chapter: Int) -> Int {
  behind = @finished.count(last => last < chapter)
  least = if @finished.any(last => last >= chapter) { 0 } else { 1 }
  max(behind - @stragglers_allowed, least)
}
