// The steps on which the server is compared with the plain model.
import server/scenarios
import ./model { DaysAhead, Length, Number, Person }
import ./model_driver { play_steps, Step }

with scenarios

// ## Generated

type Steps = List<Step> where 20 <= it.size <= 30

test "the server agrees with a plain model" (steps: Steps) {
  set_time_limit(5m)
  play_steps(steps)
}

// Steps of every kind seldom add up to a takeover, so these are only about who is host.
type Turn =
  | ask(Person)
  | take_over(Person)
  | decline(Person)
  | make_host(Person)
  | leave_and_rejoin(Person)
  | week_passes

type Turns = List<Turn> where 8 <= it.size <= 12

test "the server agrees with the model about who is host" (turns: Turns) {
  set_time_limit(5m)
  opening: List<Step> = [:by_person(:bo, :ask), :week_passes, :by_person(:cy, :ask), :week_passes]
  play_steps(opening + turns.flat_map(turn => steps_of(turn)))
}

table steps_of(turn: Turn) -> List<Step> {
  :ask(person)              => [:by_person(person, :ask)]
  :take_over(person)        => [:by_person(person, :take_over)]
  :decline(person)          => [:by_host(:decline(person))]
  :make_host(person)        => [:by_host(:make_host(person))]
  :leave_and_rejoin(person) => [:by_person(person, :leave), :by_person(person, :join)]
  :week_passes              => [:week_passes]
}

// Nor do they often meet a checkpoint, so these start with two, and are only about those.
type Plan =
  | set(Number, DaysAhead)
  | drop(Number)
  | read(Person, Number)
  | move_line(Number)
  | set_length(Length)
  | two_days_pass

type Plans = List<Plan> where 12 <= it.size <= 18

test "the server agrees with the model about the schedule and its emails" (plans: Plans) {
  set_time_limit(5m)
  opening: List<Step> = [:by_host(:set_checkpoint(1, 3)), :by_host(:set_checkpoint(3, 6))]
  play_steps(opening + plans.flat_map(plan => steps_for(plan)) + [:week_passes])
}

table steps_for(plan: Plan) -> List<Step> {
  :set(chapter, ahead)   => [:by_host(:set_checkpoint(chapter, ahead))]
  :drop(chapter)         => [:by_host(:drop_checkpoint(chapter))]
  :read(person, chapter) => [:by_person(person, :place_bookmark(chapter))]
  :move_line(chapter)    => [:by_host(:move_line(chapter))]
  :set_length(length)    => [:by_host(:set_length(length))]
  :two_days_pass         => [:day_passes, :day_passes]
}

// Nor do they often cut off a comment, so these start with one on each of the last two chapters.
type Revision =
  | set_length(Length)
  | write(Person, Number)
  | open_through(Number)
  | leave_and_rejoin(Person)

type Revisions = List<Revision> where 6 <= it.size <= 10

test "the server agrees with the model about comments past the end" (revisions: Revisions) {
  set_time_limit(5m)
  opening: List<Step> = [
    :by_person(:ann, :place_bookmark(2)),
    :by_person(:bo, :write(3)),
    :by_person(:cy, :write(4)),
    :by_host(:set_length(2)),
  ]

  play_steps(opening + revisions.flat_map(revision => steps_in(revision)) + [:restart])
}

table steps_in(revision: Revision) -> List<Step> {
  :set_length(length)       => [:by_host(:set_length(length))]
  :write(person, chapter)   => [:by_person(person, :write(chapter))]
  :open_through(chapter)    => [:by_host(:allow(2)), :by_host(:place_bookmark(chapter)), :by_host(:move_line(chapter))]
  :leave_and_rejoin(person) => [:by_person(person, :leave), :by_person(person, :join)]
}

// ## Written by hand

test "a pass and a sealed comment outlast their reader's removal, and a change of host" {
  play_steps([
    :by_person(:cy, :write(2)),
    :by_person(:cy, :use_pass),
    :by_host(:remove(:cy)),
    :by_host(:make_host(:bo)),
    :by_person(:ann, :leave),
    :day_passes,
    :day_passes,
    :by_host(:move_line(2)),
    :day_passes,
    :by_host(:move_line(2)),
    :by_person(:cy, :join),
    :by_person(:cy, :use_pass),
  ])
}

test "quiet readers hold the line, and can do all that they could" {
  play_steps([
    :week_passes,
    :by_person(:bo, :write(2)),
    :week_passes,
    :day_passes,
    :by_host(:move_line(3)),
    :by_host(:move_line(2)),
    :by_person(:bo, :ask),
    :by_host(:make_host(:cy)),
    :by_person(:cy, :use_pass),
  ])
}

test "a bookmark stops a book being shortened only while its reader is in the club" {
  play_steps([
    :by_person(:cy, :place_bookmark(4)),
    :by_host(:set_length(3)),
    :by_person(:cy, :leave),
    :by_host(:set_length(3)),
    :by_person(:cy, :join),
    :by_host(:allow(2)),
    :by_host(:move_line(4)),
    :by_host(:move_line(3)),
  ])
}
