# Notes

## Open questions
None.

## Rules that must always hold
The line
- The line never moves backward.
- The line never moves during a pass.
- The line never advances past more unfinished readers than the host allowed.
- The line never opens a chapter that nobody has finished, however many stragglers are allowed.
- The line never opens a chapter before it's due, unless everyone in the club has finished it. That goes for every chapter that a move opens.
- Only the host moves the line. It never moves by itself.

The schedule
- A book has up to 60 checkpoints, each a sealed chapter and a time. Chapters and times both strictly increase, and a new or changed time is in the future.
- A chapter is due at the first checkpoint at or after it. Chapters past the last one are undated.
- While a sealed chapter is in the book, its due time is never brought forward to less than 72 hours away, or taken away before it comes.
- Only the host changes the schedule. It never moves the line by itself, or allows a move that would be refused without it.
- A checkpoint leaves the schedule when the line reaches it. A pass or a new host shifts no dates, and nor does a change in the book's length, for the chapters that remain.
- A reminder never goes after its checkpoint is due. No email goes for a checkpoint that has left the schedule, for a time that was replaced, or to someone who has left, is disabled, or has turned the club's mail off.

Passes and bookmarks
- No account gets a second pass for a book, even by leaving the club and coming back. Passes go by account, so someone with two accounts has two.
- A pass holds the line for 72 hours from when it's used. It never ends early, even if its reader catches up or is removed.
- Nobody can use your pass or move your bookmark but you, and only while you're in the book's club.

Comments
- Nobody but its writer can see a sealed comment, or is told who wrote it or which chapter it's on. That includes the host, the site's admins, and readers who have read that far.
- Someone else's sealed comment makes no difference to anything that you're told, even as host.
- Nobody can write under your account or change your words.
- A comment stays on the chapter that it was written for. Correcting a book's length never loses, moves or opens one.
- Nothing new is written past a book's end, not even a reply.
- Only you can give your heart or take it away, unless its comment is deleted.
- Only someone who is in a book's club can write, edit or delete a comment on it.

Activity
- Only people in a club see its readers' activity, and nothing done in another club affects it.
- Until it opens, a sealed comment, reply or heart counts as activity only for its writer.
- Being quiet changes nothing about what anyone may do, or when the line may move. No email is sent about it.

Clubs and books
- A book stays in its club. It can't be deleted, and nor can a club that has one.
- A club is never handed to someone whose account is disabled.

Names
- No two people are shown under matching names in one club, counting those who have left. Names match if they differ only in capitals, spacing or characters that aren't meant to be seen.
- How you're shown in a club changes only when you change your name while you're in it, or rejoin with a different one. It's the same wherever that club names you.
- Nobody can change how a club names them while they're out of it.
- No reader's name, club's name, title or author changes the order of the words around it, on screen or in an email. Hebrew and Arabic still read from right to left.
- No name is refused. If you join with, or change to, one that matches how someone else is shown there, you get the lowest number from 2 that makes you match nobody, as in "Ann (2)".

Taking over
- Only its host can change a club. The one exception is a takeover, which changes only who is host.
- A club changes host only by its host's handover, or to a reader whose request has stood for 336 hours (14 days). It never happens by itself, and a disabled host gets the same wait.
- Each reader has one request at most, and only they can make it. Asking while it stands changes nothing and sends nothing.
- A request ends only when the host declines it, its reader leaves or is removed, or the club gets a new host, which ends them all. Asking afresh starts a new wait.

The daily limit
- One account can add a club, a book or a comment, edit a comment, save a change to a schedule, or make a new request to take over, 500 times in a day. Its day is the 24 hours from the first of those. Nothing else counts, so the limit never stops a pass, a bookmark, a move of the line, a takeover, or deleting a comment or a club.

Who may do what
- **A visitor** can only create an account, which anyone may do, or sign in.
- **Anyone with an account** can start a club, and is then its host. They see nothing of a club that they aren't in, unless they hold its invitation link, which admits them without approval.
- **A reader** sees their club's books and schedules, everyone's bookmarks and passes, when each reader was last active, the open comments and their own sealed ones, and who has asked to take over and when that falls due. They move their bookmark, use their pass, write, edit and delete their own comments, and can ask to take over or leave.
- **The host** is a reader too. Only they invite and remove readers, add and edit books, change their schedules, choose how many stragglers are allowed, decline a request to take over, and hand the club to another reader. They can remove an open comment.
- **The site's staff and admins** manage accounts. That gives them no rights in any club.

## Other rules
- The line stands after a chapter: at 4, the comments on chapters 1 to 4 are open. Each book has its own, which starts before chapter 1.
- A straggler is anyone now in the club, the host included, who hasn't finished the chapter being opened. A newcomer has finished none.
- A reader can move their bookmark back, to correct it. The line stays where it is.
- The newest book is the one that's shown as being read. Earlier ones go on working, under the same rules.
- Removing a reader replaces the invitation link, even if they've just left. Leaving doesn't replace it. The host has to hand the club over before they can leave.
- The host is emailed about each new request to take over, even if they've turned the club's mail off or their account is disabled. If the request ends before that email has gone, it isn't sent.
- The host can decline a request until its reader has taken over, even after it falls due. After a takeover the old host stays as a reader, and the invitation link stays the same.
- Spacing counts for nothing in a name, so "Jo Ann" matches "Joann". Accents do count. A name that gets a number is shown without its nonprinting characters, which README.md defines.
- Where names that an earlier release saved now match, the one with no nonprinting characters stays as it's shown, and the rest get numbers as the server starts. If they all have some, the first stays. Anyone who has left counts as first, and readers go by the order of joining.
- A name, a title or an author is saved as it was typed, but shown without the characters that force a direction, and with a space for each line break. It runs the way that its first letter does. A reader's number is part of their name, so it follows a Hebrew one on the left.
- Saving the same name again changes nothing. Someone who rejoins with exactly the name that they went with is shown as they were, number and all, whatever they were called in between.
- In a club that was saved before names were numbered, they go by the order of joining. For someone who had left, or left and come back, that's taken from their first open comment, heart, pass or bookmark. If all that they left is sealed, they're numbered when it opens or they rejoin, since a number would give it away.
- Someone who left under an earlier release counts as having gone with the name that they had at the upgrade.
- A new book allows no stragglers. The host can change that at any time, and everyone sees the number.
- Passes that overlap run side by side, and don't add up. A reader needn't be behind to use theirs, but can't once they've finished the book or every chapter is open.
- There's a place for talk before chapter 1, which is always open. A reader can write about any chapter, finished or not.
- The host can correct a book's length, but can't shorten it past the line or the bookmark of anyone in the club. The bookmark of someone who has left doesn't stop that, and if they come back, one that's past the end counts as being at the last chapter.
- A comment that's past the end of a shortened book stays sealed. Its writer finds it under "Past the end" on the book's screen, and can edit or delete it. Deleting their last one on a chapter takes them back to that screen. If the book regains the chapter, it's an ordinary sealed comment again.
- Someone who leaves or is removed loses sight of the club. Their comments stay, and their sealed ones open with the line.
- When the line moves, everyone but the host is emailed, unless they've turned that off on the club's screen. If it moves again before that email has gone, they're only sent the later one.
- The host saves a whole schedule at once, in any order, and that counts as one change, even if it only removes checkpoints or puts them later. Saving it as it stands changes nothing and doesn't count.
- Giving an undated chapter a time isn't bringing it forward, so any time in the future will do. A checkpoint that has fallen due stays until the line reaches it or the host changes it, and is still the next checkpoint.
- 48 hours before a checkpoint, each reader who hasn't finished its chapter gets one reminder, the host included. A time that's set with less than 48 hours to go gets none, and nor does someone who joins after the reminders.
- When a checkpoint falls due, the host gets one email, saying whether the line can move to it, and if not, why.
- Both emails go by how things stand when they're sent, including who is host. If the server was down, they go when it starts. They belong to the checkpoint's time, so changing only its chapter doesn't send them again.
- Before using their pass, a reader sees when it would end. They're warned if that's before the first checkpoint whose chapter they haven't finished is due, or the last one if they've finished them all. The warning gives its chapter and time, and they can use the pass anyway.
- A screen that's left open shows within a minute that a checkpoint, or a request to take over, has fallen due, or that a reader has become quiet.
- While the line is waiting for a date, its card says that stragglers can be left behind only once a chapter is due.
- A reader was last active at the latest of these, in any of the club's books: joining or starting the club, moving a bookmark either way, using a pass, writing a comment or a reply, and giving a heart. A deleted comment, or a heart that's gone, doesn't count.
- When a sealed comment opens, it counts as activity from when it was written. Saving a bookmark where it already is counts as moving it, as it does on the track.
- A reader who was last active 336 hours (14 days) ago or more is marked "Quiet". That goes by the clock of the device that shows it, as "Active 3 days ago" does.
- For its first minute, a reader's activity, or a move of the line or a bookmark, is "just now".
- A reader who hasn't finished an open chapter is warned before its comments are shown, and can look anyway.
- A reply is on the same chapter as its comment, and stays if that's deleted. A comment is marked as edited only if it changes after it has opened.
