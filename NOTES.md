# Notes

## Open questions
None.

## Rules that must always hold

### Who may do what
Only people whom a coordinator has invited can read anything.

| | Panel member | Researcher | Coordinator |
|-|-|-|-|
| Read discussions and explanations, start a discussion, reply | yes | yes | yes |
| Edit or remove their own post | yes | yes | yes |
| Mark a word, see their own marks, take one back | yes | | |
| Approve an explanation, or send it back | yes | | |
| See the ranking, write an explanation | | yes | yes |
| Remove anyone's post, invite people, give roles | | | yes |
| See when people last took part, and who is "Quiet" | | | yes |

A coordinator is a researcher too, so every rule about researchers binds them.

### Marks
- Nobody is shown who else marked a word, or how many did. Nor are they shown who approved an explanation or sent it back, since that's often someone who marked it.
- A lone mark is hidden from researchers, so the "unexplained words" that are ranked are the blocked ones.
- No researcher may read the server's log or its data, which show who marked a word.
- Only a panel member can mark a word, and only in their own name.
- One person marking a word twice counts once, whichever post it's in and however it's capitalised.
- A word is blocked as soon as two people have marked it, and never sooner.

### Blocking
- A researcher can't post a blocked word, in a title, a message or a reply. An edit counts as a new post, so it has to take out any blocked words.
- Blocking matches whole words, whatever their capitals.
- A blocked word stays blocked until a panel member approves an explanation of it.

### Words that end in 's
- A word's block and explanation apply to that word and its 's form, and to nothing else.
- A word that ends in 's is marked, blocked, listed and explained with its 's, and matches only itself, whatever its capitals or apostrophe. So marks on "Pick's" and on "pick" don't add up, and two marks block "Down's" even if "down" is explained.
- A plain word covers its 's form. "Placebo's" counts as a use of "placebo", is refused while "placebo" is blocked, and can't be in its explanation.
- An 's form shows the plain word's explanation, unless it has ever been blocked itself. Then it shows only its own.
- Proposing for "pick" doesn't bar someone from checking "Pick's", nor the other way round.

### Phrases
Every rule about words, here and below, holds for phrases too, except as follows.
- A phrase is two to four words in a row. Between each two there are only spaces and line breaks, however many, or one hyphen or en dash alone. Invisible characters make no difference. Anything else ends it, including a title's end, or a hyphen with a line break beside it.
- No line break lets a researcher save a blocked phrase, or an explanation with its own phrase. Line breaks count as spaces in old texts too.
- A tab is a space there, as is any other kind of space or line break, and a no-break hyphen is a hyphen. An em dash, a minus sign, any other control character or a blank Braille cell ends a phrase.
- It matches the same whole words in the same order, whatever their capitals, and whether spaces, line breaks or hyphens join them.
- The rules about 's apply to its last word. The others must match exactly, so "Pick's disease" isn't "pick disease". Once "side effect's" is blocked itself, it shows only its own explanation, and hides nothing until it has one.
- A phrase is blocked just when two people have marked that same phrase. Marks on its words, or on a longer or shorter phrase, don't count.
- Nothing that anyone is shown or offered gives away who marked a phrase, or another's lone mark.
- A phrase's block and explanation never apply to its words on their own, so its explanation may use them unless they're blocked.
- No researcher saves a post or an explanation that has a blocked word or phrase, whatever surrounds or overlaps it. It still looks blocked inside an explained phrase.
- Proposing for a phrase bars someone from checking that phrase alone.
- Words and phrases share one ranking. Every use counts, in older posts too, even inside or overlapping another.
- A phrase's explanation follows its last word. A word or phrase that lies wholly inside a longer explained phrase shows no explanation there, though a tap still reaches it. A phrase that's only marked or blocked hides nothing, and phrases that partly overlap each show their own.

### Addresses
- An address is a whole stretch between spaces or line breaks that has "://" or "www." in it, whatever the capitals, or an "@" between two letters or digits. Invisible characters make no difference, and a letter may have accents.
- It has no words, in old texts too. So nothing in it is marked, blocked, counted or explained, and it ends a phrase.
- It shows whole and as typed, in excerpts and previews too.
- A mark or a block stays even if its word is only in addresses, and so has no uses.

### Explanations
- Only a researcher writes an explanation, and only a panel member approves it.
- Anyone who has ever proposed an explanation of a word can't approve or send back any explanation of it, and isn't offered one to check, even after a change of role. What an earlier release saved goes by the authors that it records.
- An explanation can't contain its own word, or another that is still blocked. That's checked when it's written, and again when it's approved.
- Only a word that has been blocked can be explained.
- Only a panel member sends an explanation back. Only a researcher sends it again or withdraws it.
- What's approved is exactly the text that the panel member read.
- For two seconds after "To check" or "My words" changes, for whatever reason, no tap there approves or unmarks anything. A button that isn't ready looks so.
- An approved explanation appears beside its word everywhere, in old posts too, except inside another that's being shown that way, or in a place that holds only plain text. One that isn't approved never does.

### Posts
- Nobody posts from someone else's account, or changes someone else's words.
- A removed post stays removed.

### Direction of writing
- Nothing that one person writes changes the order of another's words. No explanation or name changes the order of the text around it.
- Invisible characters that set the direction of writing have no effect on how a name, title, message, explanation or listed word shows, in old ones too. They aren't refused, and a text box may still obey them.
- Arabic letters still read from right to left.

### Taking part
- Only a coordinator is shown or sent when someone last took part, or whether they're "Quiet".
- Nothing that one person does changes another's time.
- A person's time never goes back, even if the server's clock does, and is never earlier than their latest post, even a removed one.
- Marking a word, taking a mark back, and approving or sending back an explanation never change anyone's time, since that would show who did it.

### Names
- Nobody posts in someone else's name. So a rename or an invitation is refused if another account has that name, even an invited or disabled one.
- Capitals, spacing, invisible characters and how an accent or an apostrophe was typed don't make a name different. So "Adeola" is "Ade Ola", and "Sa’id" is "Sa'id".
- Accounts that already share a name keep it.

### What's saved
- A title, message, explanation or name of only spaces and invisible characters is refused, as an empty one is.
- All that an earlier release saved still opens, including shared names and invisible writing. Its marks, blocks and explanations stay with the plain word, and are listed without an 's.

## Other rules that a user would notice
- Panel members may use blocked words, as when they ask about one.
- A word is a run of letters and digits, with any apostrophes inside it. Any of ' ’ ‘ ʼ is an apostrophe there, and a quote around a word. "Placebos" is another word than "placebo", and "Pick's's" is the same as "Pick's".
- Accents and tone marks count, since they tell Yoruba and Igbo words apart. Invisible characters don't.
- Only a word that's in a post can be marked, and only if it has at most 100 characters besides its 's.
- A member who taps a word can take in the words before or after it in that place, and sees the phrase before marking it. That takes no dragging or typing, and "Mark words" leads to the same by keyboard. A word alone still takes two taps.
- Tapping any word of a phrase that's blocked, explained or marked by that reader shows how the phrase stands. The longest comes first, and the others and the word itself are listed under it.
- A phrase that's marked, blocked or explained looks like one unit, and wraps on a phone. Its excerpts show it whole, and an excerpt or a preview runs on to finish an explained phrase at its edge.
- An address takes one word's place in an excerpt or a preview, and a space parts it from the "…" at an edge.
- Taking a mark back doesn't lift a block. Nor does removing the post, or the marker's leaving the panel.
- Marking a word that has its own approved explanation keeps it in "My words", and doesn't block it again.
- The ranking counts every use in every title and post, by anyone. Ties go in alphabetical order.
- In any alphabetical list of words or people, an accented or hooked letter goes with its plain one. Phrases go word by word, so "side effect" comes before "sideline".
- A word has one proposed explanation at a time, which any researcher may rewrite or withdraw. It's credited to whoever last changed how it reads, but sending a colleague's wording again still counts as proposing it.
- An explanation is sent back with one of a few set reasons, since a note could give its writer away. It can't be approved until a researcher sends it again.
- "To check" and "My words" are ready as soon as they open. They wait two seconds when any word is blocked or explained, too, since that can move a row, and "To check" waits when a card's "Not clear yet" form opens or closes. That button waits along with the one that approves.
- A new wording for an explained word needs approval too, and the old one stays until then.
- An approved explanation stays when one of its words is blocked later, and researchers are asked to reword it.
- The places that hold only plain text, and so show no explanation, are the browser tab's title, a text box, a word's own button or heading, and the question before a withdrawal.
- The People screen warns the coordinator while the panel has fewer than four active members. A smaller panel can still mark words.
- The People screen shows when each person last took part, written as a post's time is. That's when they last posted, edited or removed a post, or wrote or withdrew an explanation. Reading, signing in, renaming and managing accounts don't count, nor does anything that's refused or changes nothing.
- Sending an explanation again, exactly as it stands, counts as taking part only if it had been sent back.
- A member who only marks words and checks explanations can be "Quiet", and the People screen says that those don't count.
- The time lasts through a restart, a rename, a change of role and being disabled. In a forum that an earlier release saved, it starts from when the person's latest post was written.
- A panel member whose time is 30 days ago or more, at 24 hours a day, is "Quiet" unless they're disabled. Other roles, and people with no time, never are. The badge is up to date when the screen is opened.
- In a dialog, the button that takes a mark back says "Unmark this phrase" or "Unmark this word".
- Unsent writing stays on its writer's device, even through a sign-out, so that it can wait for a word to be explained.
- A removed post leaves a gap that says so, and its replies stay. A discussion with nothing left in it isn't listed.
- A word is listed under its commonest spelling, such as "MRI", in the first 20 posts that had it when it was blocked. A plain word's spelling comes from its 's form only if those have no other. A phrase is listed with one space for each run of spaces and line breaks, though its post keeps them.
- An 's form that has its own explanation is still refused while its plain word is blocked.
- From 320 pixels wide up, the account's button and "Sign out" show whole inside the header. The app's name takes two lines if it has to.
- Discussions are listed by their latest post, 20 to a page.
- People can change their own name, and their old posts then show the new one. The name that they gave up is then free, as is a withdrawn invitation's.
- A coordinator whom the server's settings add is named "Study coordinator", or if that's taken, "Study coordinator 2" and so on.
- Control characters and the blank Braille cell don't count as writing, any more than spaces do. An old post's invisible title or message has to be replaced when it's edited.
- An explanation's text box opens without any direction characters that it was saved with.
- Beside a word, an explanation is on one line, and any of the control characters U+001C to U+001F in it shows as "�". So does one in a name that's in a sentence.
- A title has up to 120 characters, a post 5,000 and an explanation 200.
