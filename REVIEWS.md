# Reviews

## 2027-01-09, of 52b3f53
I found one small bug. I found no way to learn who marked a word, to lose saved work, or to get past a block, beyond the gaps listed under "For the owner".

### What I tried
All of it was on the built server, by direct calls and in Chromium, at a desktop's size and a phone's.
- **Odd words:** Yoruba tone marks, Hausa letters, ligatures, numbers, words such as "constructor", 100-letter words, and 37 ways to disguise a blocked word or phrase. Also empty and 900 KB arguments.
- **Who may do what:** a stranger and each role on the people, the ranking and the queue. A lone mark sent nothing to a researcher's open page. A second person on one browser saw none of the first one's draft.
- **At once:** 60 replies, two coordinators demoting each other (100 times), and a change of role during a post and a mark (150 times).
- **Restarts:** a reply sent again after one, and a kill while four callers were posting. Nothing was doubled or lost.
- **The page:** double clicks, withdrawing and resending an explanation, a colleague's rewording while typing, a post removed while it was being edited, drafts after Back and a sign-out, and a change of role with a dialog open.

### Bugs
1. **Sorting "Words to explain" by its Word column puts a hooked letter after every word with the plain one.** This is minor.
   - Input: a post says "baba, bush, ɓarna.", and two members mark all three words. A researcher opens "To explain" in Chromium, and presses the heading "Word".
   - Right answer: baba, ɓarna, bush. NOTES.md says that in any alphabetical list "an accented or hooked letter goes with its plain one". The word list has that order, and so do this table's ties before the press.
   - What it did: baba, bush, ɓarna. Likewise "dust" came before "ɗaki", "kwai" before "ƙarfi", and "yoruba" before "ƴaƴa".

### For the owner
These follow the rules as they're written, or are gaps that README.md or NOTES.md names. I saw each one, and each could hurt a user.
1. **A line break gets a blocked phrase past the block.** With "Pick's disease" blocked, a researcher posted it with a line break between the words, as text pasted from a PDF often has. The list of discussions showed it as "Pick's disease". An explained phrase that's broken so gets no explanation. And "a side⏎effect of a pill" was accepted and approved as the explanation of "side effect", where it reads "a side effect of a pill". Should one line break count as a space, at least in an explanation?
2. **An approval can't be undone, and is easy to make unread.** With two explanations waiting, the second's button moves to where the first's was. On a phone, two taps about half a second apart approved both, though a quicker double tap approved just one. The second word is then unblocked for good, and only a researcher can offer a new wording. Two such taps in "My words" unmarked two words.
3. **Near spellings get past a block:** "𝗽𝗹𝗮𝗰𝗲𝗯𝗼", "1️⃣placebo", "placebo1" (a pasted footnote), "placebos", "side effects", and "Pick´s disease" or "Pick`s disease". So do "side - effect", "called‘placebo’" with no space, and a word that only an invisible character parts from the next. The plurals are the likeliest.
4. **A member who only marks words shows as "Hasn't taken part yet",** so a coordinator may take a faithful reader for an absent one. This is NOTES.md's first open question.
5. **A name can be copied with a letter from another alphabet.** A panel member took the name "аda", with a Cyrillic "а", while a researcher was "ada".
6. **A member who becomes a researcher can't see or take back their marks, which still count.** One more member's mark then blocked the word.
7. **The server's log has the account and the time of each mark.** README.md warns that no researcher may read it, so someone outside the study has to run the server.
8. **A very long discussion is slow for a panel member,** since all its posts are on one page. With 100 posts of 5,000 characters, it took 3.5 s to open from the list, 14 s from its address, and 3.3 s to mark a word, on a fast machine. With 30 posts of 1,000, each took under a second.

## 2027-01-09, of 42970e3
This is a second review of the same code, which looked where the first didn't. I found three bugs. The first takes a rare character, and the other two are minor. I found no leak of who marked a word, and no loss of saved work.

### What I tried
All of it was on the built server, by direct calls and in Chromium.
- **Accounts and mail:** inviting an address that's in use, disabled or oddly written, used links, and changing a password. Also a relay that refused, deferred, stalled or was down over a restart. Good invitations still arrived, once each.
- **Upgrades:** I built three earlier releases, filled each, and opened its data with this one. Sessions, invitations, marks and a repeated reply carried over, and going back did as README.md says.
- **Damaged data:** a file cut in half, changed, emptied or removed, and a second server on one folder. Each was refused at the start. With only its last 10 bytes cut, it warned and kept every post.
- **Secrecy:** a lone mark changed nothing in a researcher's headers or first page. A researcher who signed in after a member's session had ended, or pressed Back after their sign-out, saw none of their marks.
- **The page's proved rules,** against my own reading of NOTES.md: 90 marked words and phrases over 60 random posts, before and after live edits and approvals, and 150 drafts. Every explanation, count and warning agreed.
- **The page:** marking on a slow or dead network, typing before the script has come, one draft in two tabs, a post edited during "Remove this post?", searches, odd addresses, HTML in a post, and widths from 320 pixels.
- **Not tried:** out/backup, since `stet deploy docker` needs a tool that wasn't installed.

### Bugs
1. **An invisible character in an explanation turns other people's posts backwards.**
   - Input: a member posts "The cohort gets 10 mg, not 25.", and two members mark "cohort". A researcher proposes "a group" followed by U+202E, the right-to-left override. "To check" shows just "a group", and a member approves it.
   - Right answer: "The cohort (a group) gets 10 mg, not 25.", or a refusal of the explanation. NOTES.md says that nobody "changes someone else's words", and that what's approved is what the member read.
   - What it did: the member's post reads "The cohort (a group.52 ton ,gm 01 steg (". Proposing a clean "a group" is then refused with "That's already the approved explanation." And when a colleague added the character to a waiting explanation, it stayed credited to its first writer.
2. **A name typed with a space before it goes to the top of its role on the People screen.** This is minor.
   - Input: the panel has Bisi and Tunde, and another member saves their name as " Zainab".
   - Right answer: Bisi, Tunde, Zainab. The list is alphabetical within a role, and NOTES.md says that spacing doesn't make a name different.
   - What it did: Zainab, Bisi, Tunde, with no space showing to explain it.
3. **On a narrow phone, the header's buttons don't fit.** This is minor, and the width may depend on the phone's fonts.
   - Input: any screen that needs an account, at 320 or 340 pixels wide. It's right at 360.
   - Right answer: the account's button and "Sign out" both show whole, inside the header.
   - What it did: it put one above the other. The account's button ran 9 pixels off the top of the screen, and "Sign out" crossed the header's lower edge.

### For the owner
These follow the rules as they're written, or the rules are silent. I saw each one, and each could hurt a user.
1. **A coordinator isn't told when an invitation fails.** The screen says "We've emailed them a link." as soon as one is accepted. When the relay refused an address for good, the person just stayed "Invited", and only the log said why, which a coordinator mustn't read. Disabling and enabling an invited person also ends their link, with no sign. "Get a new link" then mails them nothing, so they have to be invited again.
2. **Nobody can take a word off the word list, even someone's name.** A member posted "My mother Funke Adebayo has dementia", two members marked the name, and the post was removed. The name stayed on everyone's word list. The list of discussions also went on naming the removed post's author, though the discussion itself doesn't.
3. **A web or email address counts as words.** With "placebo" explained, readers saw "https://example.org/placebo (a dummy pill)/form" and "placebo (a dummy pill)@example.org", which won't work if they're copied. With "cohort" blocked, a researcher couldn't post "https://example.org/cohort/form", and an address can't be reworded.
4. **The character in bug 1 also makes exact look-alikes,** which README.md's limits allow. A researcher took the name U+202E "imeK", which shows as a colleague's "Kemi". They then posted "obecalp" after one, which shows as the blocked "placebo".
5. **A researcher who joins the panel can edit a blocked word into an old post,** which still has its "Researcher" badge.
