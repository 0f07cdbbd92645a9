// Proves that replies don't depend on someone else's sealed comment. Each public function swaps
// such a comment for any other, or for none, makes the same call with and without the swap, and
// compares the replies or refusals. Nothing calls this code.
import calls { Edit, Seen }
import server/backend { Tx, User }
import server/private_rows { Private }
import ./access { seen_by, visible_comments }
import ./activity { Deed, was_active }
import ./books { BookDetails }
import ./chapters
import ./comments
import ./records { Comment, CommentText }
import ./state { State }
import ./unread

pub data Swap { book_id: Text, id: Text, replacement: Private<Comment>? }

// This doesn't call access.stet, or a mistake there would change the rule along with the code.
fn is_hidden(db: State, user: User, book_id: Str, row: Private<Comment>) -> Bool {
  row.owner != user.id
    and row.read(private_rows.read_as(row.owner)) is some(comment)
    and db.books.get(book_id) is some(book)
    and comment.chapter > book.line
}

// Returns none unless the comment and any replacement should both be hidden from the user.
// `book_id` is the book that they'll ask about, which needn't be the swap's.
fn swapped(db: State, user: User, swap: Swap, book_id: Str) -> State? {
  claim if result is some(other)
      and visible_comments(db, user, book_id) returns shown
      and visible_comments(other, user, book_id) returns other_shown {
    identical(shown, other_shown)
  }

  saved = try db.comments.get((swap.book_id, swap.id))
  if not is_hidden(db, user, swap.book_id, saved) { return none }
  var other = copy db
  if swap.replacement is some(replacement) {
    if not is_hidden(db, user, swap.book_id, replacement) { return none }
    other.comments.put((swap.book_id, swap.id), replacement)
  } else {
    other.comments.remove((swap.book_id, swap.id))
  }

  // The keys that show the user anything are the same, in the same order, and show the same things.
  keys = db.comments.keys_in(:under(book_id))
  other_keys = other.comments.keys_in(:under(book_id))
  proof same_results(keys, other_keys, key => seen_by(db, user.id, book_id, key.1))
  proof map_same(
    other_keys,
    key => seen_by(db, user.id, book_id, key.1),
    key => seen_by(other, user.id, book_id, key.1),
  )
  other
}

type CommentKey = (Text, Text)

// Leaving out keys that give no result changes nothing.
proof fn same_results<T: Exact>(keys: [CommentKey], fewer: [CommentKey], f: fn(CommentKey) -> T?) {
  require keys.strictly_sorted((a, b) => a < b), fewer.strictly_sorted((a, b) => a < b)
  require every key in fewer { keys.has(key) }
  require every key in keys { fewer.has(key) or f(key) is none }
  claim identical(keys.filter_map(f), fewer.filter_map(f))

  if keys.size == 0 { return }
  end_alike = fewer.size > 0 and fewer[fewer.size - 1] == keys[keys.size - 1]
  same_results(keys[..keys.size - 1], if end_alike { fewer[..fewer.size - 1] } else { fewer }, f)
}

type Outcome<T, E> = replied(T) | refused(E)

fn outcome<T, E>(call: fn() -> T fails E) -> Outcome<T, E> {
  :replied(call() catch refusal { return :refused(refusal) })
}

// ## Queries

pub fn book_tells_nothing(db: State, user: User, swap: Swap, book_id: Text) -> ProofOnly<Bool>
    fails nothing {
  claim result

  other = swapped(db, user, swap, book_id) else return proof_only(true)
  first = outcome(() => books.one(user, db, book_id))
  second = outcome(() => books.one(user, other, book_id))
  proof_only(identical(first, second))
}

pub fn conversation_tells_nothing(
  db: State,
  user: User,
  swap: Swap,
  book_id: Text,
  chapter: Int,
) -> ProofOnly<Bool> fails nothing {
  claim result

  other = swapped(db, user, swap, book_id) else return proof_only(true)

  // These are the other tables that a post is made from.
  prove identical(other.hearts, db.hearts)
    and identical(other.shown_names, db.shown_names)
    and identical(other.read_marks, db.read_marks)

  first = outcome(() => chapters.conversation(user, db, book_id, chapter))
  second = outcome(() => chapters.conversation(user, other, book_id, chapter))
  proof_only(identical(first, second))
}

pub fn contents_tell_nothing(db: State, user: User, swap: Swap, book_id: Text) -> ProofOnly<Bool>
    fails nothing {
  claim result

  other = swapped(db, user, swap, book_id) else return proof_only(true)

  // These are the other tables that the list is made from.
  prove identical(other.books, db.books)
    and identical(other.memberships, db.memberships)
    and identical(other.shown_names, db.shown_names)
    and identical(other.read_marks, db.read_marks)

  first = outcome(() => chapters.contents(user, db, book_id))
  second = outcome(() => chapters.contents(user, other, book_id))
  proof_only(identical(first, second))
}

pub fn activity_tells_nothing(db: State, user: User, swap: Swap, club_id: Text) -> ProofOnly<Bool>
    fails nothing {
  claim result

  other = swapped(db, user, swap, swap.book_id) else return proof_only(true)
  prove every deed: Deed {
    was_active(db, user.id, club_id, deed) == was_active(other, user.id, club_id, deed)
  }

  first = outcome(() => activity.for_club(user, db, club_id))
  second = outcome(() => activity.for_club(user, other, club_id))
  if first is :replied(shown) and second is :replied(other_shown) {
    prove shown.size == other_shown.size
    prove every i in 0..shown.size { shown[i].reader_id == other_shown[i].reader_id }
    prove every i in 0..shown.size { shown[i].last_active_at == other_shown[i].last_active_at }
  }

  proof_only(identical(first, second))
}

// ## Mutations

fn correct(take db: State, user: User, book_id: Text, details: Edit<BookDetails>) -> BookDetails {
  // allow(lost-edit): Only the reply is compared.
  books.correct(user, edit db, book_id, details)
}

pub fn correcting_tells_nothing(
  db: State,
  user: User,
  swap: Swap,
  book_id: Text,
  details: Edit<BookDetails>,
) -> ProofOnly<Bool> fails nothing {
  claim result

  other = swapped(db, user, swap, book_id) else return proof_only(true)
  first = outcome(() => correct(copy db, user, book_id, details))
  second = outcome(() => correct(copy other, user, book_id, details))
  proof_only(identical(first, second))
}

// Each mutation that takes a comment's id, with its other arguments. Add a case for a new one.
pub type Action =
  | reply(CommentText)
  | rewrite(Edit<CommentText>)
  | delete(Seen<CommentText>)
  | set_heart(Bool)
  | mark_read

// Returns the reply, for the one mutation that has any.
fn act(
  take db: State,
  edit tx: Tx,
  user: User,
  book_id: Text,
  id: Text,
  action: Action,
) -> CommentText? {
  // allow(lost-edit): Only the reply is compared.
  match action {
    :reply(text) => comments.reply(user, edit db, edit tx, book_id, id, text)
    :rewrite(change) => return comments.rewrite(user, edit db, edit tx, book_id, id, change)
    :delete(seen) => comments.delete(user, edit db, book_id, id, seen)
    :set_heart(is_given) => comments.set_heart(user, edit db, edit tx, book_id, id, is_given)
    :mark_read => unread.mark_read(user, edit db, book_id, id)
  }

  none
}

pub fn acting_tells_nothing(
  db: State,
  user: User,
  swap: Swap,
  book_id: Text,
  id: Text,
  action: Action,
  edit tx: Tx,
) -> ProofOnly<Bool> fails nothing {
  claim result

  other = swapped(db, user, swap, book_id) else return proof_only(true)
  first = outcome(() => act(copy db, edit tx, user, book_id, id, action))
  second = outcome(() => act(copy other, edit tx, user, book_id, id, action))
  proof_only(identical(first, second))
}
