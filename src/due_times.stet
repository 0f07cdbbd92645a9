// When each chapter is due, and how that may change.
import ./records { Chapter, Checkpoint, Schedule }

// This is as long as a pass, so a reader who is caught out has time to use theirs.
pub const least_notice = 72h

// Returns none for a chapter that's undated.
pub fn of(schedule: [Checkpoint], chapter: Int) -> Moment? {
  schedule.first_where(checkpoint => checkpoint.chapter >= chapter)?.due_at
}

// Whether a chapter has a due time that's still to come. Only claims use this.
pub spec fn is_early(schedule: [Checkpoint], chapter: Int, now: Moment) -> Bool {
  schedule.any(checkpoint => checkpoint.chapter >= chapter)
    and schedule.all(checkpoint => checkpoint.chapter < chapter or now < checkpoint.due_at)
}

// Returns the checkpoints that a line hasn't reached.
pub fn beyond(schedule: Schedule, line: Int) -> Schedule {
  schedule.filter(checkpoint => checkpoint.chapter > line)
}

// Returns the schedule of a book that now ends here. Its chapters keep their due times.
pub fn up_to(schedule: Schedule, last_chapter: Chapter) -> Schedule {
  var kept = schedule.filter(checkpoint => checkpoint.chapter < last_chapter)
  if of(schedule, last_chapter) is some(due_at) {
    kept.push(Checkpoint { chapter: last_chapter, due_at })
  }

  kept
}

pub type Unfairness = too_soon | undated_early

// Returns why a chapter's due time can't be changed like this, or none if it can. Dating a chapter
// that had no time only ever holds the line back.
pub fn unfairness(was: Moment?, wanted: Moment?, now: Moment) -> Unfairness? {
  old_time = try was
  match wanted {
    none => if now < old_time { :undated_early } else { none }
    some(time) => if time < old_time and time < now + least_notice { :too_soon } else { none }
  }
}
