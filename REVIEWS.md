# Reviews

## 2027-01-08, of commit 3d918f8
One bug was found, in names. I found no way to break the line's three rules, or to read someone else's sealed comment.

### Bug: an invisible character lets a reader pass as someone else
- **Input.** Ann hosts a club, and Bo is in it. On "Your account", Bo saves the name "Ann" followed by U+FFFC, which can be pasted. Each writes a comment under "Before we begin".
- **Right answer.** Bo is shown as "Ann (2)". NOTES.md says that no two people in a club are shown under matching names, and that characters that can't be seen count for nothing. README.md says so too. "Ann" followed by U+200B does get its number.
- **What it did.** Bo got no number. In Chromium, both comments are signed "Ann", at exactly the same width, and the club's list has two readers called "Ann". Only the colors of their avatars differ. U+FFF9 and U+FFFB do the same, and so does U+2800, which is drawn as a blank. Joining under such a name works as well as changing to one.

### Known gaps, for the owner to decide
README.md or NOTES.md names each of these, so they aren't counted as bugs. I tried each, and each could hurt a reader.
1. **A host can learn who wrote a sealed comment, and on which chapter.** Ann and Bo are the whole club, and the line and both bookmarks are at 11 of 12. Shortening the book to 11 is accepted until Bo writes on chapter 12, and is then refused because of "sealed comments". A club of two gives away the writer, and a last sealed chapter gives away the chapter. The words stay secret.
2. **A host can drop due times with no notice.** Chapter 4 is due on day 7 and chapter 8 on day 14, one straggler is allowed, and nobody is past chapter 2. On day 0 Ann shortens the book to 2 and puts it back to 12. Once she and Bo have finished chapter 8, she opens it that same day, leaving Cy behind. A typo in the book's length would lose those dates too.
3. **Anyone with the link can keep holding the line.** 71 hours into Cy's pass, a new account joins and uses its own. The host removes that account, and the line is still held after Cy's pass has ended. Replacing the link stops further ones.
4. **A look-alike letter gets no number.** "Ann" with a Cyrillic А looks just like the host's name, so mending the bug above won't by itself stop someone from passing as her.
5. **A reader can flood the host with email that can't be turned off.** Asking to take over, leaving and rejoining, 20 times in 40 seconds, sent 20 emails. The daily limit allows 500. Replacing the link stops it.
6. **Someone who writes only sealed comments looks quiet.** Bo wrote one on day 14, and Ann's screen still marked him "Quiet". A host might remove him for that. This is the open question in NOTES.md.

### What else was tried
These ran on the built server, with Chromium and a local mail relay, or in scenes. None showed a bug.
- **Strangers.** A visitor, another account and an admin were refused by each of the 11 queries that I tried on a club and its book. A reader's open chapter got no traffic when someone else wrote a sealed comment.
- **Repeats, races and a restart.** A double click finished one chapter. A comment that was sent again after `kill -9` was saved once, and the club, its activity and its pass came back the same. In 100 races of a pass against a move, exactly one was saved each time.
- **Changes during a change.** The line moved while the schedule's form was open, and while a comment was being edited, and a comment was deleted during a reply to it. Each time the typing was kept or quoted.
- **Odd input.** Due times in the years 27, 9999, 10000 and beyond, and at both changes of the clocks. Chapters that aren't in the book, or aren't numbers. An allowance of 2^63 - 1. Markup, control characters and line breaks in names and titles, and through to the emails. Joining with an address that's been invited.
- **Size.** The daily limit stopped at 500. With about 1,000 comments of 4,000 characters on one chapter, each query that I timed took under 20 ms. The screen drew 900 plain ones in 2 seconds, and took 19 when half were full of emoji.

One blemish: a name of 100 letters with no space makes the book's screen scroll sideways on a phone, while that reader's pass holds the line. A title of 120 does that to a chapter's screen. Ordinary long titles fit.

## 2027-01-08, a second review, of commit 2d6e4d6
This one looked where the first didn't, and found one small bug. I too found no way to break the line's three rules, to read someone else's sealed comment, or to lose saved work. The code hasn't changed since the first review, so its bug is still open.

### Bug: one reader's name can turn other people's names and the app's own words backward
- **Input.** Ann hosts Bo and Cy, and allows two stragglers. On "Your account", Bo saves the name "Bo" followed by U+202E, the right-to-left override, which can be pasted. Ann alone finishes chapter 3, and presses "Open chapters 1–3".
- **Right answer.** She's asked "Bo and Cy will be left behind. The line can't be moved back." A reader's name shouldn't change how anything else reads, least of all the question before a move that can't be undone. README.md's limits allow a name that itself runs backward, but not this.
- **What it did.** Chromium drew `Boeb t'nac enil ehT .dniheb tfel eb lliw yC dna .kcab devom`. On the track he's plain "Bo". When such a reader uses their pass, the notice of who holds the line, and until when, is reversed too: 3:11 PM was drawn as `MP 11:3`. The character also goes as it is into the host's email about a takeover, which I didn't open in a mail program.

### More known gaps, for the owner to decide
NOTES.md allows each of these, so they aren't counted as bugs. I tried each.
1. **A removed reader can still put words in front of the club.** Ann removes Bo, and he then renames himself with an insult and a spoiler. That becomes the name on his old comments, and on the heart that he gave Ann's. She can delete his comments, but can only be rid of the heart by deleting her own.
2. **A removed reader can't take back a sealed comment.** Bo's attempt to delete his was refused, and it later opened to the club under his name. Someone who leaves is warned of that first, but someone who is removed gets no chance.
3. **A wrong length can become permanent.** Ann enters 120 chapters for 12. Bo writes on chapter 100, and is removed. With the line at 12, she's still refused a correction, and nobody in the club can delete his comment. Opening it would put the line past 12 for good.
4. **An overdue checkpoint hides the warning about wasting a pass.** Chapter 4 has fallen due and everyone has finished it, but Ann hasn't opened it yet. Chapter 8 is due in a week. Cy uses her pass with no warning, since chapter 4 is still "the next checkpoint". It holds up the chapters that she has read, and ends four days before chapter 8 is due.

### What else was tried
These ran on the built server, with Chromium and a local mail relay. None showed a bug.
- **A shared browser, and accounts.** After a sign-out, neither Back, a second tab nor the next person's sign-in showed a sealed comment or its draft. Changing a password or disabling an account hid an open screen. An admin couldn't invite an address that has an account, and staff couldn't invite again or withdraw an invited admin. Setting ADMIN_EMAIL to a reader's address didn't promote them.
- **Unsent typing.** It was kept or quoted after a change of chapter, a reload, a slow post, and the spoiler warning's coming down over an edit. That warning came back for each chapter, and after Back.
- **Two changes at once.** In six clashes between the schedule's open form and another change, the save was refused and the form showed the clash. A pass that was used while the host was confirming a move stopped it. Holding Enter didn't confirm a move, and a double click declined one request and removed one checkpoint.
- **Mail.** One address that was refused, put off or left hanging didn't hold up the others, and one that was put off got its email five minutes later. By the real clock, with two `kill -9`s, each reminder and the host's notice came once.
- **Upgrades.** Data from a build of the first release, with 131 clubs and four namesakes who had left, opened and was numbered as NOTES.md says. Going back to two earlier releases was refused until I let them drop data, and upgrading again then worked.
- **Size.** With 403 readers, 100 books, 50,000 comments and a book of 500 chapters, each query that I timed took about 150 ms or less. The home, club and book screens each drew in about a second or less, and fit a phone. A move mailed the other 402 readers once each.
- **Odd input.** Markup, `</script>` and control characters in comments, comments at and over the limit, international email addresses, and German, Arabic and British browsers.

I couldn't try `stet deploy docker`, out/backup or the verifying in `stet release --verify`, which need tools that this copy of Stet doesn't have.

Two blemishes:
- An author's name in Hebrew splits the line under the title, which is drawn as "12 · NAME chapters".
- If the host postpones a checkpoint while a reader has "Use your pass?" open, that question doesn't gain the warning, and the pass is accepted. The warning does appear on the dimmed card behind it.
