// A plain model of one club and its book, written from NOTES.md. It calls none of the server's
// code, so that a slip there can't change both. model_driver.tests compares the two.

pub table Person | label: Str {
  ann            | "Ann"
  bo             | "Bo"
  cy             | "Cy"
}

pub type Number = Int where 0 <= it <= 4
pub type Length = Int where 2 <= it <= 4
pub type DaysAhead = Int where 0 <= it <= 6

// What someone can ask the server to do.
pub type Command =
  | place_bookmark(Number)
  | write(Number)
  | use_pass
  | leave
  | join
  | use_kept_link
  | move_line(Number)
  | allow(Number)
  | set_length(Length)
  | remove(Person)
  | make_host(Person)
  | ask
  | decline(Person)
  | take_over
  | set_checkpoint(Number, DaysAhead)
  | drop_checkpoint(Number)

pub data Remark { writer: Person, chapter: Int, text: Text, day: Int }

pub data Model {
  host: Person = :ann,
  readers: List<Person> = [:ann, :bo, :cy],
  link_holders: List<Person> = [:ann, :bo, :cy],  // who joined since the last removal
  length: Int = 4,
  line: Int = 0,
  allowance: Int = 1,
  bookmarks: List<Int> = [3, 2, 0],      // by person
  join_days: List<Int> = [0, 0, 0],      // by person
  bookmark_days: List<Int> = [0, 0, 0],  // by person
  pass_days: Map<Person, Int> = Map(),
  request_days: Map<Person, Int> = Map(),
  remarks: List<Remark> = [],
  checkpoints: Map<Int, Int> = Map(),  // Each chapter's is due just before this day begins.
  today: Int = 0,
}

pub fn Model.finished(self, person: Person) -> Int { min(@bookmarks[Int(person)], @length) }

pub fn Model.behind(self, chapter: Int) -> List<Text> {
  @readers.filter(it => @finished(it) < chapter).map(it => Text(it.label)).sorted()
}

pub fn Model.next_text(self) -> Text { "Remark {@remarks.size}" }

pub fn Model.last_active_day(self, person: Person, viewer: Person) -> Int {
  var last = max(@join_days[Int(person)], @bookmark_days[Int(person)])
  if @pass_days.get(person) is some(day) { last = max(last, day) }
  for remark in @remarks {
    if remark.writer == person and (viewer == person or remark.chapter <= @line) {
      last = max(last, remark.day)
    }
  }

  last
}

pub fn Model.can_reach(self, chapter: Int) -> Bool {
  @line < chapter <= @length
    and @pass_days.all((_, day) => @today >= day + 3)
    and @behind(chapter).size <= min(@allowance, @readers.size - 1)
    and [1, 2, 3, 4].all(it => {
      it <= @line or it > chapter or @behind(it).is_empty() or not @is_early(it)
    })
}

fn due_day(checkpoints: Map<Int, Int>, chapter: Int) -> Int? {
  for later in chapter..=4 {
    if checkpoints.get(later) is some(day) { return day }
  }

  none
}

fn Model.is_early(self, chapter: Int) -> Bool {
  due_day(@checkpoints, chapter) is some(day) and @today < day
}

pub fn Model.chapter_warned_of(self, person: Person) -> Int? {
  dated = @checkpoints.keys()
  chapter = dated.filter(it => it > @finished(person)).min() else try dated.max()
  if @today + 3 < @checkpoints[chapter] { chapter } else { none }
}

// Returns the checkpoints as the command would leave them.
pub fn Model.wanted(self, command: Command) -> Map<Int, Int> {
  var wanted = copy @checkpoints
  if command is :set_checkpoint(chapter, ahead) { wanted[chapter] = @today + ahead }
  if command is :drop_checkpoint(chapter) { wanted.retain((it, _) => it != chapter) }
  wanted
}

fn Model.may_schedule(self, wanted: Map<Int, Int>) -> Bool {
  for chapter, day in wanted {
    if chapter <= @line or chapter > @length { return false }
    if day <= @today and not @checkpoints.values().has(day) { return false }
    if wanted.any((other, other_day) => other < chapter and other_day >= day) { return false }
  }

  for chapter in @line + 1..=@length {
    was = due_day(@checkpoints, chapter) else continue
    is_fair = match due_day(wanted, chapter) {
      none => was <= @today
      some(day) => day >= was or day > @today + 3
    }

    if not is_fair { return false }
  }

  true
}

// Returns the emails about checkpoints that go out meanwhile.
pub fn Model.let_days_go(edit self, count: Int) -> List<Text> {
  var letters = List<Text>()
  for _ in 0..count {
    @today += 1
    for chapter, day in @checkpoints {
      if day == @today { letters.push("{@host.label}: Chapter {chapter} is due") }
      if day != @today + 2 { continue }
      for name in @behind(chapter) { letters.push("{name}: Chapter {chapter} is due soon") }
    }
  }

  letters
}

pub fn Model.allows(self, person: Person, command: Command) -> Bool {
  if not @readers.has(person) and command is not (:join | :use_kept_link) { return false }
  is_host = person == @host
  match command {
    :place_bookmark(chapter) | :write(chapter) => chapter <= @length
    :use_pass => not @pass_days.has(person) and @line < @length and @finished(person) < @length
    :leave => not is_host
    :join => true
    :use_kept_link => @link_holders.has(person)
    :move_line(chapter) => is_host and @can_reach(chapter)
    :allow(_) => is_host
    :set_length(length) if length >= @length => is_host
    :set_length(length) =>
      is_host and length >= @line and @readers.all(it => @finished(it) <= length)
    :remove(other) => is_host and other != person
    :make_host(other) => is_host and @readers.has(other)
    :ask => not is_host
    :decline(_) => is_host
    :take_over => @request_days.get(person) is some(day) and @today >= day + 14
    :set_checkpoint(_, _) | :drop_checkpoint(_) => is_host and @may_schedule(@wanted(command))
  }
}

pub fn Model.apply(edit self, person: Person, command: Command) {
  old_host = copy @host
  match command {
    :place_bookmark(chapter) => {
      @bookmarks[Int(person)] = chapter
      @bookmark_days[Int(person)] = @today
    }
    :write(chapter) =>
      @remarks.push(Remark { writer: person, chapter, text: @next_text(), day: @today })
    :use_pass => @pass_days[person] = @today
    :leave => @readers.retain(it => it != person)
    :join | :use_kept_link => {
      if not @readers.has(person) {
        @readers.push(person)
        @join_days[Int(person)] = @today
      }

      @link_holders.push(person)
    }
    :move_line(chapter) => @line = chapter
    :allow(count) => @allowance = count
    :set_length(length) => {
      if due_day(@checkpoints, length) is some(day) { @checkpoints[length] = day }
      @length = length
    }
    :remove(other) => {
      @readers.retain(it => it != other)
      @link_holders.clear()
    }
    :make_host(other) => @host = other
    :ask => if not @request_days.has(person) { @request_days[person] = @today }
    :decline(other) => @request_days.retain((asker, _) => asker != other)
    :take_over => @host = person
    :set_checkpoint(_, _) | :drop_checkpoint(_) => @checkpoints = @wanted(command)
  }

  (line, length) = (copy @line, copy @length)
  @checkpoints.retain((chapter, _) => line < chapter <= length)

  readers = copy @readers
  is_same_host = @host == old_host
  @request_days.retain((asker, _) => is_same_host and readers.has(asker))
}
