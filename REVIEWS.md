# Reviews

## 2027-01-09, of 52b3f53
I found one small bug. I found no way to learn who marked a word, to lose saved work, or to get past a block, beyond the gaps listed under "For the owner".

### What I tried
All of it was on the built server, by direct calls and in Chromium, at a desktop's size and a phone's.
- **Odd words:** Yoruba tone marks, Hausa letters, ligatures, numbers, words such as "constructor", 100-letter words, and 37 ways to disguise a blocked word or phrase. Also empty and 900 KB arguments.
- **Who may do what:** a stranger and each role on the people, the ranking and the queue. A lone mark sent nothing to a researcher's open page. A second person on one browser saw none of the first one's draft.
- **At once:** 60 replies, two coordinators demoting each other (100 times), and a change of role during a post and a mark (150 times).
- **Restarts:** a reply sent again after one, and a kill while four callers were posting. Nothing was doubled or lost.
- **The page:** double clicks, withdrawing and resending an explanation, a colleague's rewording while typing, a post removed while it was being edited, drafts after Back and a sign-out, and a change of role with a dialog open.

### Bugs
1. **Sorting "Words to explain" by its Word column puts a hooked letter after every word with the plain one.** This is minor.
   - Input: a post says "baba, bush, ɓarna.", and two members mark all three words. A researcher opens "To explain" in Chromium, and presses the heading "Word".
   - Right answer: baba, ɓarna, bush. NOTES.md says that in any alphabetical list "an accented or hooked letter goes with its plain one". The word list has that order, and so do this table's ties before the press.
   - What it did: baba, bush, ɓarna. Likewise "dust" came before "ɗaki", "kwai" before "ƙarfi", and "yoruba" before "ƴaƴa".

### For the owner
These follow the rules as they're written, or are gaps that README.md or NOTES.md names. I saw each one, and each could hurt a user.
1. **A line break gets a blocked phrase past the block.** With "Pick's disease" blocked, a researcher posted it with a line break between the words, as text pasted from a PDF often has. The list of discussions showed it as "Pick's disease". An explained phrase that's broken so gets no explanation. And "a side⏎effect of a pill" was accepted and approved as the explanation of "side effect", where it reads "a side effect of a pill". Should one line break count as a space, at least in an explanation?
2. **An approval can't be undone, and is easy to make unread.** With two explanations waiting, the second's button moves to where the first's was. On a phone, two taps about half a second apart approved both, though a quicker double tap approved just one. The second word is then unblocked for good, and only a researcher can offer a new wording. Two such taps in "My words" unmarked two words.
3. **Near spellings get past a block:** "𝗽𝗹𝗮𝗰𝗲𝗯𝗼", "1️⃣placebo", "placebo1" (a pasted footnote), "placebos", "side effects", and "Pick´s disease" or "Pick`s disease". So do "side - effect", "called‘placebo’" with no space, and a word that only an invisible character parts from the next. The plurals are the likeliest.
4. **A member who only marks words shows as "Hasn't taken part yet",** so a coordinator may take a faithful reader for an absent one. This is NOTES.md's first open question.
5. **A name can be copied with a letter from another alphabet.** A panel member took the name "аda", with a Cyrillic "а", while a researcher was "ada".
6. **A member who becomes a researcher can't see or take back their marks, which still count.** One more member's mark then blocked the word.
7. **The server's log has the account and the time of each mark.** README.md warns that no researcher may read it, so someone outside the study has to run the server.
8. **A very long discussion is slow for a panel member,** since all its posts are on one page. With 100 posts of 5,000 characters, it took 3.5 s to open from the list, 14 s from its address, and 3.3 s to mark a word, on a fast machine. With 30 posts of 1,000, each took under a second.
