// Proves that replies don't depend on what someone else's sealed comment says, who wrote it or
// which chapter it's on. Each public function swaps such a comment for any other, makes the same
// call with and without the swap, and compares the replies or refusals. Nothing calls this code.
import calls { Edit, Seen }
import server/backend { Tx, User }
import server/private_rows { Private }
import ./access { seen_by, sealed_count, visible_comments }
import ./books { BookDetails }
import ./chapters
import ./comments
import ./records { Comment, CommentText }
import ./state { State }
import ./unread

pub data Swap { book_id: Text, id: Text, replacement: Private<Comment> }

// This doesn't call access.stet, or a mistake there would change the rule along with the code.
fn is_hidden(db: State, user: User, book_id: Str, row: Private<Comment>) -> Bool {
  row.owner != user.id
    and row.read(private_rows.read_as(row.owner)) is some(comment)
    and db.books.get(book_id) is some(book)
    and comment.chapter > book.line
}

// Returns none unless the comment and its replacement should both be hidden from the user.
// `book_id` is the book that they'll ask about, which needn't be the swap's.
fn swapped(db: State, user: User, swap: Swap, book_id: Str) -> State? {
  claim if result is some(other)
      and visible_comments(db, user, book_id) returns shown
      and visible_comments(other, user, book_id) returns other_shown {
    identical(shown, other_shown)
  }

  claim if result is some(other)
      and sealed_count(db, user, book_id) returns total
      and sealed_count(other, user, book_id) returns other_total {
    total == other_total
  }

  saved = try db.comments.get((swap.book_id, swap.id))
  if not is_hidden(db, user, swap.book_id, saved) { return none }
  if not is_hidden(db, user, swap.book_id, swap.replacement) { return none }
  var other = copy db
  other.comments.put((swap.book_id, swap.id), swap.replacement)

  // The book has the same keys, in the same order, and each one shows the user the same thing.
  keys = db.comments.keys_in(:under(book_id))
  other_keys = other.comments.keys_in(:under(book_id))
  proof same_members_sorted(keys, other_keys, (a, b) => a < b)
  proof map_same(
    keys,
    key => seen_by(db, user.id, book_id, key.1),
    key => seen_by(other, user.id, book_id, key.1),
  )
  other
}

type Outcome<T, E> = replied(T) | refused(E)

fn outcome<T, E>(call: fn() -> T fails E) -> Outcome<T, E> {
  :replied(call() catch refusal { return :refused(refusal) })
}

// ## Queries

pub fn book_tells_nothing(db: State, user: User, swap: Swap, book_id: Text) -> ProofOnly<Bool>
    fails nothing {
  claim result

  other = swapped(db, user, swap, book_id) else return proof_only(true)
  first = outcome(() => books.one(user, db, book_id))
  second = outcome(() => books.one(user, other, book_id))
  proof_only(identical(first, second))
}

pub fn conversation_tells_nothing(
  db: State,
  user: User,
  swap: Swap,
  book_id: Text,
  chapter: Int,
) -> ProofOnly<Bool> fails nothing {
  claim result

  other = swapped(db, user, swap, book_id) else return proof_only(true)

  // These are the other tables that a post is made from.
  prove identical(other.hearts, db.hearts)
    and identical(other.names, db.names)
    and identical(other.read_marks, db.read_marks)

  first = outcome(() => chapters.conversation(user, db, book_id, chapter))
  second = outcome(() => chapters.conversation(user, other, book_id, chapter))
  proof_only(identical(first, second))
}

pub fn contents_tell_nothing(db: State, user: User, swap: Swap, book_id: Text) -> ProofOnly<Bool>
    fails nothing {
  claim result

  other = swapped(db, user, swap, book_id) else return proof_only(true)
  total = outcome(() => sealed_count(db, user, book_id))
  other_total = outcome(() => sealed_count(other, user, book_id))
  prove identical(total, other_total)

  first = outcome(() => chapters.contents(user, db, book_id))
  second = outcome(() => chapters.contents(user, other, book_id))
  proof_only(identical(first, second))
}

// ## Mutations

fn correct(take db: State, user: User, book_id: Text, details: Edit<BookDetails>) -> BookDetails {
  // allow(lost-edit): Only the reply is compared.
  books.correct(user, edit db, book_id, details)
}

// So the host can't find a sealed comment by trying shorter and shorter lengths.
pub fn correcting_tells_nothing(
  db: State,
  user: User,
  swap: Swap,
  book_id: Text,
  details: Edit<BookDetails>,
) -> ProofOnly<Bool> fails nothing {
  claim result

  other = swapped(db, user, swap, book_id) else return proof_only(true)
  total = outcome(() => sealed_count(db, user, book_id))
  other_total = outcome(() => sealed_count(other, user, book_id))
  prove identical(total, other_total)

  first = outcome(() => correct(copy db, user, book_id, details))
  second = outcome(() => correct(copy other, user, book_id, details))
  proof_only(identical(first, second))
}

// Each mutation that takes a comment's id, with its other arguments. Add a case for a new one.
pub type Action =
  | reply(CommentText)
  | rewrite(Edit<CommentText>)
  | delete(Seen<CommentText>)
  | set_heart(Bool)
  | mark_read

// Returns the reply, for the one mutation that has any.
fn act(
  take db: State,
  edit tx: Tx,
  user: User,
  book_id: Text,
  id: Text,
  action: Action,
) -> CommentText? {
  // allow(lost-edit): Only the reply is compared.
  match action {
    :reply(text) => comments.reply(user, edit db, edit tx, book_id, id, text)
    :rewrite(change) => return comments.rewrite(user, edit db, book_id, id, change)
    :delete(seen) => comments.delete(user, edit db, book_id, id, seen)
    :set_heart(is_given) => comments.set_heart(user, edit db, edit tx, book_id, id, is_given)
    :mark_read => unread.mark_read(user, edit db, book_id, id)
  }

  none
}

pub fn acting_tells_nothing(
  db: State,
  user: User,
  swap: Swap,
  book_id: Text,
  id: Text,
  action: Action,
  edit tx: Tx,
) -> ProofOnly<Bool> fails nothing {
  claim result

  other = swapped(db, user, swap, book_id) else return proof_only(true)
  first = outcome(() => act(copy db, edit tx, user, book_id, id, action))
  second = outcome(() => act(copy other, edit tx, user, book_id, id, action))
  proof_only(identical(first, second))
}
