// The books that a club reads.
import calls { Edit }
import server/backend { Tx, User }
import ./access
import ./records { Book }
import ./state { State }

pub type BookDetails = records.BookDetails
pub type Cloth = records.Cloth

pub data BookView {
  key id: Text,
  club_id: Text,
  club_name: Text,
  details: BookDetails,
  is_host: Bool,
}

export query one(user: User, db: State, id: Text) -> BookView {
  view_of(db, user, id, access.book(db, user, id))
}

pub fn view_of(db: State, user: User, id: Str, book: Book) -> BookView {
  BookView {
    id,
    club_id: book.club_id,
    club_name: access.club(db, user, book.club_id).name,
    details: book.details,
    is_host: access.is_host(db, user, book.club_id),
  }
}

export mutation add(
  user: User,
  edit db: State,
  edit tx: Tx,
  club_id: Text,
  details: BookDetails,
) -> Text {
  _ = access.hosted_club(db, user, club_id)
  id = tx.new_id()
  db.books.insert(id, Book { club_id, details })
  id
}

export mutation correct(
  user: User,
  edit db: State,
  id: Text,
  details: Edit<BookDetails>,
) -> BookDetails {
  book = access.hosted_book(db, user, id)
  corrected = details.over(book.details)
  db.books.put(id, Book { ..book, details: corrected })
  corrected
}
