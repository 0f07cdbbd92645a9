# Reviews

## 2027-01-08, of commit 3d918f8
One bug was found, in names. I found no way to break the line's three rules, or to read someone else's sealed comment.

### Bug: an invisible character lets a reader pass as someone else
- **Input.** Ann hosts a club, and Bo is in it. On "Your account", Bo saves the name "Ann" followed by U+FFFC, which can be pasted. Each writes a comment under "Before we begin".
- **Right answer.** Bo is shown as "Ann (2)". NOTES.md says that no two people in a club are shown under matching names, and that characters that can't be seen count for nothing. README.md says so too. "Ann" followed by U+200B does get its number.
- **What it did.** Bo got no number. In Chromium, both comments are signed "Ann", at exactly the same width, and the club's list has two readers called "Ann". Only the colors of their avatars differ. U+FFF9 and U+FFFB do the same, and so does U+2800, which is drawn as a blank. Joining under such a name works as well as changing to one.

### Known gaps, for the owner to decide
README.md or NOTES.md names each of these, so they aren't counted as bugs. I tried each, and each could hurt a reader.
1. **A host can learn who wrote a sealed comment, and on which chapter.** Ann and Bo are the whole club, and the line and both bookmarks are at 11 of 12. Shortening the book to 11 is accepted until Bo writes on chapter 12, and is then refused because of "sealed comments". A club of two gives away the writer, and a last sealed chapter gives away the chapter. The words stay secret.
2. **A host can drop due times with no notice.** Chapter 4 is due on day 7 and chapter 8 on day 14, one straggler is allowed, and nobody is past chapter 2. On day 0 Ann shortens the book to 2 and puts it back to 12. Once she and Bo have finished chapter 8, she opens it that same day, leaving Cy behind. A typo in the book's length would lose those dates too.
3. **Anyone with the link can keep holding the line.** 71 hours into Cy's pass, a new account joins and uses its own. The host removes that account, and the line is still held after Cy's pass has ended. Replacing the link stops further ones.
4. **A look-alike letter gets no number.** "Ann" with a Cyrillic А looks just like the host's name, so mending the bug above won't by itself stop someone from passing as her.
5. **A reader can flood the host with email that can't be turned off.** Asking to take over, leaving and rejoining, 20 times in 40 seconds, sent 20 emails. The daily limit allows 500. Replacing the link stops it.
6. **Someone who writes only sealed comments looks quiet.** Bo wrote one on day 14, and Ann's screen still marked him "Quiet". A host might remove him for that. This is the open question in NOTES.md.

### What else was tried
These ran on the built server, with Chromium and a local mail relay, or in scenes. None showed a bug.
- **Strangers.** A visitor, another account and an admin were refused by each of the 11 queries that I tried on a club and its book. A reader's open chapter got no traffic when someone else wrote a sealed comment.
- **Repeats, races and a restart.** A double click finished one chapter. A comment that was sent again after `kill -9` was saved once, and the club, its activity and its pass came back the same. In 100 races of a pass against a move, exactly one was saved each time.
- **Changes during a change.** The line moved while the schedule's form was open, and while a comment was being edited, and a comment was deleted during a reply to it. Each time the typing was kept or quoted.
- **Odd input.** Due times in the years 27, 9999, 10000 and beyond, and at both changes of the clocks. Chapters that aren't in the book, or aren't numbers. An allowance of 2^63 - 1. Markup, control characters and line breaks in names and titles, and through to the emails. Joining with an address that's been invited.
- **Size.** The daily limit stopped at 500. With about 1,000 comments of 4,000 characters on one chapter, each query that I timed took under 20 ms. The screen drew 900 plain ones in 2 seconds, and took 19 when half were full of emoji.

One blemish: a name of 100 letters with no space makes the book's screen scroll sideways on a phone, while that reader's pass holds the line. A title of 120 does that to a chapter's screen. Ordinary long titles fit.
