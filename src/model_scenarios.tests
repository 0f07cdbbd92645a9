// The steps on which the server is compared with the plain model.
import server/scenarios
import ./model { DaysAhead, Length, Number, Person }
import ./model_driver { play_steps, Step }

with scenarios

// ## Generated from every kind of step

type Steps = List<Step> where 20 <= it.size <= 30

test "the server agrees with a plain model" (steps: Steps) {
  set_time_limit(5m)
  play_steps(steps)
}

// ## Generated about one subject

// Steps of every kind seldom add up to a takeover, meet a checkpoint or leave a comment past the
// end. So each of these tests opens with steps that get close, and then draws from a few episodes.
type Episode =
  | ask(Person)
  | take_over(Person)
  | decline(Person)
  | make_host(Person)
  | rejoin(Person)
  | set_checkpoint(Number, DaysAhead)
  | drop_checkpoint(Number)
  | read(Person, Number)
  | write(Person, Number)
  | move_line(Number)
  | force_line(Number)
  | set_length(Length)
  | two_days_pass
  | week_passes

table steps_of(episode: Episode) -> List<Step> {
  :ask(person)                    => [:by_person(person, :ask)]
  :take_over(person)              => [:by_person(person, :take_over)]
  :decline(person)                => [:by_host(:decline(person))]
  :make_host(person)              => [:by_host(:make_host(person))]
  :rejoin(person)                 => [:by_person(person, :leave), :by_person(person, :join)]
  :set_checkpoint(chapter, ahead) => [:by_host(:set_checkpoint(chapter, ahead))]
  :drop_checkpoint(chapter)       => [:by_host(:drop_checkpoint(chapter))]
  :read(person, chapter)          => [:by_person(person, :place_bookmark(chapter))]
  :write(person, chapter)         => [:by_person(person, :write(chapter))]
  :move_line(chapter)             => [:by_host(:move_line(chapter))]
  :force_line(chapter)            => clearing_the_way(chapter) + [:by_host(:move_line(chapter))]
  :set_length(length)             => [:by_host(:set_length(length))]
  :two_days_pass                  => [:day_passes, :day_passes]
  :week_passes                    => [:week_passes]
}

// The host finishes the chapter, and allows both of the others to be left behind.
fn clearing_the_way(chapter: Number) -> List<Step> {
  [:by_host(:allow(2)), :by_host(:place_bookmark(chapter))]
}

type HostEpisode = Episode
  where it is :ask(_) | :take_over(_) | :decline(_) | :make_host(_) | :rejoin(_) | :week_passes

type HostEpisodes = List<HostEpisode> where 8 <= it.size <= 12

test "the server agrees with the model about who is host" (episodes: HostEpisodes) {
  set_time_limit(5m)
  opening: List<Step> = [:by_person(:bo, :ask), :week_passes, :by_person(:cy, :ask), :week_passes]
  play_steps(opening + episodes.flat_map(it => steps_of(it)))
}

type ScheduleEpisode = Episode
  where it is :set_checkpoint(_, _)
    | :drop_checkpoint(_)
    | :read(_, _)
    | :move_line(_)
    | :set_length(_)
    | :two_days_pass

type ScheduleEpisodes = List<ScheduleEpisode> where 12 <= it.size <= 18

test "the server agrees with the model about the schedule and its emails" (
  episodes: ScheduleEpisodes,
) {
  set_time_limit(5m)
  opening: List<Step> = [:by_host(:set_checkpoint(1, 3)), :by_host(:set_checkpoint(3, 6))]
  play_steps(opening + episodes.flat_map(it => steps_of(it)) + [:week_passes])
}

type LengthEpisode = Episode where it is :set_length(_) | :write(_, _) | :force_line(_) | :rejoin(_)

type LengthEpisodes = List<LengthEpisode> where 6 <= it.size <= 10

test "the server agrees with the model about comments past the end" (episodes: LengthEpisodes) {
  set_time_limit(5m)
  opening: List<Step> = [
    :by_person(:ann, :place_bookmark(2)),
    :by_person(:bo, :write(3)),
    :by_person(:cy, :write(4)),
    :by_host(:set_length(2)),
  ]

  play_steps(opening + episodes.flat_map(it => steps_of(it)) + [:restart])
}

// ## Written by hand

test "a pass and a sealed comment outlast their reader's removal, and a change of host" {
  play_steps([
    :by_person(:cy, :write(2)),
    :by_person(:cy, :use_pass),
    :by_host(:remove(:cy)),
    :by_host(:make_host(:bo)),
    :by_person(:ann, :leave),
    :day_passes,
    :day_passes,
    :by_host(:move_line(2)),
    :day_passes,
    :by_host(:move_line(2)),
    :by_person(:cy, :join),
    :by_person(:cy, :use_pass),
  ])
}

test "quiet readers hold the line, and can do all that they could" {
  play_steps([
    :week_passes,
    :by_person(:bo, :write(2)),
    :week_passes,
    :day_passes,
    :by_host(:move_line(3)),
    :by_host(:move_line(2)),
    :by_person(:bo, :ask),
    :by_host(:make_host(:cy)),
    :by_person(:cy, :use_pass),
  ])
}

test "a bookmark stops a book being shortened only while its reader is in the club" {
  play_steps([
    :by_person(:cy, :place_bookmark(4)),
    :by_host(:set_length(3)),
    :by_person(:cy, :leave),
    :by_host(:set_length(3)),
    :by_person(:cy, :join),
    :by_host(:allow(2)),
    :by_host(:move_line(4)),
    :by_host(:move_line(3)),
  ])
}
