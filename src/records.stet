// The rows that the server saves. A form shows the message that follows each `where`.
import server/store
import ./name_matching { likeness }

// ## Clubs

pub type ClubName = Text
  where not it.is_blank() and it.char_count() <= 80, "Enter a name of up to 80 characters."

// Anyone who has `invitation_code` can join, so only the host is shown it.
pub data Club { name: ClubName, host_id: Text, invitation_code: Text }

pub data ClubIndexes { invitation_code: store.Index<Text> }

pub ClubIndexes is store.Indexes<Text, Club> {
  fn add_keys(edit self, _id: Text, club: Club) {
    @invitation_code.add_unique(club.invitation_code)
  }
}

// `wants_mail` is whether they're emailed when a line moves, and about checkpoints.
pub data Membership { joined_at: Moment, wants_mail: Bool = true }

pub data MembershipIndexes { reader: store.Index<Text> }

pub MembershipIndexes is store.Indexes<(Text, Text), Membership> {
  fn add_keys(edit self, key: (Text, Text), _membership: Membership) { @reader.add(key.1) }
}

// There's only a row for a request that still stands.
pub data TakeoverRequest { asked_at: Moment }

// ## Names

pub data ShownNameIndexes { person: store.Index<Text>, likeness: store.Index<(Text, Text)> }

pub ShownNameIndexes is store.Indexes<(Text, Text), Text> {
  fn add_keys(edit self, key: (Text, Text), name: Text) {
    @person.add(key.1)
    @likeness.add((key.0, likeness(name)))
  }
}

// ## Books

pub type Title = Text
  where not it.is_blank() and it.char_count() <= 120, "Enter a title of up to 120 characters."

pub type Author = Text where it.char_count() <= 80, "Keep the author's name to 80 characters."

// Les Misérables has 365.
pub type ChapterCount = Int where 1 <= it <= 500, "Enter a number of chapters from 1 to 500."

// The color of a book's cover.
pub type Cloth = moss | ink | claret | ochre | plum | teal

// What the host enters about a book.
pub data BookDetails {
  title: Title,
  author: Author,
  chapter_count: ChapterCount,
  cloth: Cloth = :moss,
}

pub type Allowance = Int where it >= 0, "Enter a number of readers, or 0 for nobody."

// The club means to have read through `chapter` by `due_at`.
pub data Checkpoint { chapter: Chapter, due_at: Moment }

pub const max_checkpoints = 60

pub type Schedule = List<Checkpoint> where it.size <= max_checkpoints and is_in_order(it)

pub fn is_in_order(checkpoints: [Checkpoint]) -> Bool {
  claim result == every j in 0..checkpoints.size {
    every i in 0..j {
      checkpoints[i].chapter < checkpoints[j].chapter
        and checkpoints[i].due_at < checkpoints[j].due_at
    }
  }

  for j in 0..checkpoints.size {
    for i in 0..j {
      (earlier, later) = (checkpoints[i], checkpoints[j])
      if earlier.chapter >= later.chapter or earlier.due_at >= later.due_at { return false }
    }
  }

  true
}

// Comments on chapters up to `line` are open, and the rest are sealed.
pub data Book {
  club_id: Text,
  details: BookDetails,
  line: Chapter = 0,
  line_moved_at: Moment? = none,
  stragglers_allowed: Allowance = 0,
  schedule: Schedule = [],
}
  where line <= details.chapter_count
    and schedule.all(checkpoint => line < checkpoint.chapter <= details.chapter_count)

pub data BookIndexes { club: store.Index<Text> }

pub BookIndexes is store.Indexes<Text, Book> {
  fn add_keys(edit self, _id: Text, book: Book) { @club.add(book.club_id) }
}

// ## Emails about checkpoints

pub const reminder_lead = 48h

// What has become of a checkpoint's reminders. An alarm rings for them if they're waiting, and then
// once more when the checkpoint falls due.
pub type Alarm = reminders_waiting | reminders_queued | no_reminders

pub data AlarmIndexes { rings: store.Due }

pub AlarmIndexes is store.Indexes<(Text, Moment), Alarm> {
  fn add_keys(edit self, key: (Text, Moment), alarm: Alarm) {
    @rings.add(if alarm is :reminders_waiting { key.1 - reminder_lead } else { key.1 })
  }
}

// ## Reading

// Chapter 0 is the place before the book begins.
pub type Chapter = Int where 0 <= it <= 500, "The book has no such chapter."

// `chapter` is the last one that its reader has finished.
pub data Bookmark { chapter: Chapter, moved_at: Moment }

// There's only a row for a pass that has been used.
pub data Pass { used_at: Moment }

// ## Comments

pub type CommentText = Text
  where not it.is_blank() and it.char_count() <= 4_000, "Write a comment of up to 4,000 characters."

// A comment is saved as a private row, whose owner is its writer.
pub data Comment {
  chapter: Chapter,
  text: CommentText,
  written_at: Moment,
  is_edited: Bool = false,
  thread_id: Text? = none,  // for a reply, the id of the comment that began its thread
}

// ## The daily limit

// That's enough to comment on every chapter of Les Misérables.
pub const daily_limit = 500

// How often someone has written in the 24 hours that began at `since`.
pub data Tally { since: Moment, count: Int } where 1 <= count <= daily_limit
