# Notes

## Open questions
- **May others know that sealed comments exist?** A reader is only told how many of their own are sealed. A total for the book would be something to look forward to, but gives away the writer in a club of two, and the chapter when one is left.
- **May a host learn that a book has a sealed comment, by trying to shorten it?** They can, since that's refused. In those same two cases, it tells them who has written, or on which chapter. The alternatives are never to shorten a book, or to leave comments past its end sealed for good.
- **Can a pass end early, once its reader has caught up?** The brief says three days, so it can't.
- **What if the host allows as many stragglers as there are readers?** By the brief, the line could then run to the end of an unread book. Here a chapter also needs one reader who has finished it.
- **Should the bookmark of someone who has left stop a book from being shortened?** It doesn't, since nobody in the club could correct it. If they come back, a bookmark past the book's end counts as being at its last chapter.
- **May two readers share a name?** They may, so a reader can rename themselves as another, and their comments then look like that person's. The alternative is to refuse or mark a name that's already in one of their clubs.
- **Should the host approve each newcomer?** Anyone who has the link can join, so a reader can bring in a second account and hold the line with its pass too. The host can only stop more of them, by replacing the link.
- **Who takes over if a host is disabled, or never comes back?** Nobody, so that club's line stops and its sealed comments never open. The alternative is to let an admin or the readers choose a new host.
- **Is 500 the right daily limit, and should anyone be able to join the site?** The brief gives no limit. At 500, one account can save about 8 MB of comments a day, so many accounts could still fill the server. Moves aren't limited, and each one emails the club.

## Rules that must always hold
The line
- The line never moves backward.
- The line never moves during a pass.
- The line never advances past more unfinished readers than the host allowed.
- The line never opens a chapter that nobody has finished.
- Only the host moves the line. It never moves by itself.

Passes and bookmarks
- Nobody gets a second pass for a book, even by leaving the club and coming back.
- A pass holds the line for 72 hours from when it's used. Nobody can cut it short, even by removing its reader.
- Nobody can use your pass or move your bookmark but you, and only while you're in the book's club.

Comments
- Nobody but its writer can see a sealed comment, or is told who wrote it or which chapter it's on. That includes the host, the site's admins, and readers who have read that far. The one exception is the open question about shortening a book.
- Nobody can write under your account or change your words.
- A comment stays on the chapter that it was written for, and that chapter stays within its book, where the line can reach it.
- Only someone who is in a book's club can write, edit or delete a comment on it.

Clubs and books
- A book stays in its club. It can't be deleted, and nor can a club that has one.
- A club is never handed to someone whose account is disabled.

The daily limit
- One account can add a club, a book or a comment, or edit a comment, 500 times in a day. Its day is the 24 hours from the first of those. Nothing else counts, so the limit never stops a pass, a bookmark, a move or a deletion.

Who may do what
- **A visitor** can only create an account or sign in.
- **Anyone with an account** can start a club, and is then its host. They see nothing of a club that they aren't in, unless they hold its invitation link.
- **A reader** sees their club's books, everyone's bookmarks and passes, the open comments and their own sealed ones. They move their bookmark, use their pass, write, edit and delete their own comments, and can leave.
- **The host** is a reader too. Only they invite and remove readers, add and edit books, choose how many stragglers are allowed, and hand the club to another reader. They can remove an open comment.
- **The site's staff and admins** manage accounts. That gives them no rights in any club.

## Other rules
- The line stands after a chapter: at 4, the comments on chapters 1 to 4 are open. Each book has its own, which starts before chapter 1.
- A straggler is anyone now in the club, the host included, who hasn't finished the chapter being opened. A newcomer has finished none.
- A reader can move their bookmark back, to correct it. The line stays where it is.
- The newest book is the one that's shown as being read. Earlier ones go on working, under the same rules.
- Removing a reader replaces the invitation link, even if they've just left. Leaving doesn't replace it. The host has to hand the club over before they can leave.
- A new book allows no stragglers. The host can change that at any time, and everyone sees the number.
- Passes that overlap run side by side, and don't add up. A reader needn't be behind to use theirs, but can't once they've finished the book or every chapter is open.
- There's a place for talk before chapter 1, which is always open. A reader can write about any chapter, finished or not.
- The host can correct a book's length, but can't shorten it past the line or the bookmark of anyone in the club, or while it has any sealed comment.
- Someone who leaves or is removed loses sight of the club. Their comments stay, and their sealed ones open with the line.
- When the line moves, everyone but the host is emailed, unless they've turned that off on the club's screen. If it moves again before that email has gone, they're only sent the later one.
- A reader who hasn't finished an open chapter is warned before its comments are shown, and can look anyway.
- A reply is on the same chapter as its comment, and stays if that's deleted. A comment is marked as edited only if it changes after it has opened.
