# Notes

## Open questions
None.

## Rules that must always hold
Who may do what
- **A visitor** can only create an account, which anyone may do, or sign in.
- **Anyone with an account** can start a club, and is then its host. They see nothing of a club that they aren't in, unless they hold its invitation link, which admits them without approval.
- **A reader** sees their club's books and schedules, everyone's bookmarks, passes and activity, and who has asked to take over and when that falls due. They can ask to take over, or leave.
- **Nobody can act for you.** Only you can move your bookmark, use your pass, write or edit your comments, give your heart or take it back, or ask to take over, and only while you're in the club. The same goes for deleting your comments, except that the host can delete an open one. A comment's hearts go with it.
- **Only the host** changes a club or its books. They invite and remove readers, add and correct books, change schedules, choose how many stragglers are allowed, move the line, decline requests and hand the club over. The one exception is a takeover, which changes only who is host. The host is a reader too.
- **The site's staff and admins** manage accounts. That gives them no rights in any club.

The line
- The line never moves backward, during a pass, or by itself.
- It never advances past more unfinished readers than the host allowed.
- It never opens a chapter that nobody has finished, however many stragglers are allowed.
- It never opens a chapter before that's due, unless everyone in the club has finished it. That goes for every chapter that a move opens.

Passes
- No account gets a second pass for a book, even by leaving the club and coming back.
- A pass holds the line for 72 hours from when it's used. It never ends early, even if its reader catches up or is removed.

Comments
- A club's readers see its open comments and their own sealed ones. Someone else's sealed comment makes no difference to anything that you're told, even if you're the host or an admin, or have read that far.
- A comment stays on the chapter that it was written for. If a shorter book leaves it past the end, it stays sealed, and its writer can still edit or delete it. Nothing new is written there, not even a reply. If the book regains the chapter, it's an ordinary sealed comment again.

The schedule
- A book has up to 60 checkpoints, each a sealed chapter and a time. Chapters and times both strictly increase, and a new or changed time is in the future.
- A chapter is due at the first checkpoint at or after it. Chapters past the last one are undated.
- While a sealed chapter is in the book, its due time is never brought forward to less than 72 hours away, or taken away before it comes. Only a change to the schedule shifts it.
- A checkpoint leaves the schedule when the line reaches it.
- A reminder never goes after its checkpoint is due. No email goes for a checkpoint that has left the schedule, for a time that was replaced, or to someone who has left, is disabled, or has turned the club's mail off.

Clubs and their hosts
- A book stays in its club. It can't be deleted, and nor can a club that has one.
- A club changes host only by its host's handover, or when a reader takes over whose request has stood for 336 hours (14 days). A disabled host gets the same wait, and a disabled account never becomes host.
- Each reader has one request at most. Asking while it stands changes nothing and sends nothing.
- A request ends only when the host declines it, its reader leaves or is removed, or the club gets a new host, which ends them all. Asking afresh starts a new wait.

Names
- No two people are shown under matching names in one club, counting those who have left. No name is refused: if you join with, or change to, one that matches someone else's there, you get the lowest number from 2 that makes you match nobody, as in "Ann (2)".
- A club shows you the same way everywhere. That changes only when you change your name while you're in it, when you rejoin with a name that isn't exactly the one that you went with, or when the server numbers an earlier release's matching names. Otherwise you keep it, number and all, whatever you were called while you were out.
- No reader's name, club's name, title or author changes the order of the words around it, on screen or in an email.

Activity
- Nothing that's done in another club counts as activity. Until it opens, a sealed comment, reply or heart counts only for its writer.
- "Quiet" is only a label, on which no permission, move of the line or email depends.

The daily limit
- One account can add a club, a book or a comment, edit a comment, save a change to a schedule, or make a new request to take over, 500 times in a day. Its day is the 24 hours from the first of those. The limit stops nothing else.

## Other rules
The line and passes
- The line stands after a chapter: at 4, the comments on chapters 1 to 4 are open. It starts before chapter 1, where there's a place for talk that's always open.
- A straggler is anyone now in the club, the host included, who hasn't finished the chapter being opened. A newcomer has finished none.
- The host can change how many stragglers are allowed at any time, and everyone sees the number. While the line waits for a date, its card says that they can be left behind only once a chapter is due.
- When the line moves, everyone but the host is emailed, unless they've turned that off on the club's screen. If it moves again before that email has gone, they're only sent the later one.
- Passes that overlap run side by side, and don't add up. A reader needn't be behind to use theirs. They see first when it would end, and can use it despite any warning, which gives its checkpoint's chapter and time.

Books and comments
- The newest book is shown as the one being read. Earlier ones work in the same way.
- A reader can move their bookmark back, to correct it.
- A reader who hasn't finished an open chapter is warned before its comments are shown, and can look anyway.
- A reply stays if its comment is deleted. A comment is marked as edited only if it changes after it has opened.
- A writer finds their comments beyond a shortened book's end under "Past the end", on the book's screen. Deleting their last one on such a chapter takes them back to that screen.

The schedule
- The host saves a whole schedule at once, and that counts as one change, even if it only removes checkpoints or puts them later. Saving it as it stands doesn't count.
- Giving an undated chapter a time isn't bringing it forward, so any time in the future will do. A checkpoint that has fallen due is still the next one, until the line reaches it or the host changes it.
- 48 hours before a checkpoint, each reader who hasn't finished its chapter gets one reminder, the host included. A time that's set with less than 48 hours to go gets none, and nor does someone who joins after the reminders.
- When a checkpoint falls due, the host gets one email, saying whether the line can move to it, and if not, why.
- Both emails go by how things stand when they're sent, including who is host. If the server was down, they go when it starts. They belong to the checkpoint's time, so changing only its chapter doesn't send them again.

Leaving, rejoining and taking over
- Removing a reader replaces the invitation link, even if they've just left. Leaving and taking over don't replace it. The host has to hand the club over before they can leave.
- Someone who goes leaves their comments, and their sealed ones open with the line. Their bookmark doesn't stop the book from being shortened. If they rejoin, one that's past the end counts as being at the last chapter, and the club's mail is on for them again.
- The host is emailed about each new request to take over, even if they've turned the club's mail off or their account is disabled. If the request ends before that email has gone, it isn't sent.
- The host can decline a request even after it falls due. After a takeover, the old host stays as a reader.

Names
- Spacing counts for nothing in a name, so "Jo Ann" matches "Joann". Saving your name as it stands isn't a change.
- A name that gets a number is shown without its nonprinting characters. Those are the ones that README.md doesn't count as seen, apart from spaces and what Unicode lists as ignorable.
- A name, a title or an author is saved as it was typed, but shown without the characters that force a direction, and with a space for each line break. It runs the way that its first letter does. A reader's number is part of their name, so it follows a Hebrew one on the left.

Names that an earlier release saved
- In a club from before names were numbered, people go by the order of joining. For someone who had left, or left and come back, that's taken from their first open comment, heart, pass or bookmark. If all that they left is sealed, they're numbered when it opens or they rejoin, since a number would give it away.
- Someone who had left counts as having gone with the name that they had at the upgrade.
- Where saved names now match, the one with no nonprinting characters stays as it's shown, and the rest get numbers. If they all have some, the first stays. Anyone who has left counts as first, and readers go by the order of joining.

Activity and times
- A reader was last active at the latest of these, in any of the club's books: joining or starting the club, saving a bookmark (even where it already is), using a pass, writing a comment or a reply, and giving a heart. A deleted comment, or a heart that's gone, doesn't count. A sealed comment that opens counts from when it was written.
- A reader is marked "Quiet" once that's 336 hours (14 days) ago. For its first minute, their activity, or a move of the line or a bookmark, is "just now".
- A screen that's left open shows within a minute that a checkpoint or a request has fallen due, or that a reader has become quiet.
