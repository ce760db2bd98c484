# Notes

## Rules that must always hold

### Who may do what
Only people whom a coordinator has invited can read anything. A request to join is always refused.

| | Panel member | Researcher | Coordinator |
|-|-|-|-|
| Read discussions and explanations, start a discussion, reply | yes | yes | yes |
| Edit or remove their own post | yes | yes | yes |
| Mark a word in their own name, see their own marks, take one back | yes | | |
| Approve an explanation, or send it back | yes | | |
| See the ranking, and write, resend or withdraw an explanation | | yes | yes |
| Remove anyone's post, invite people, give roles | | | yes |
| Be shown or sent when people last took part, and who is "Quiet" | | | yes |

A coordinator is a researcher too, so every rule about researchers binds them.

### Marks
- Nothing that anyone is shown or offered gives away who else marked a word, how many did, or another's lone mark. So the "unexplained words" that are ranked are the blocked ones.
- Nobody is shown who approved an explanation or sent it back, since that's often someone who marked it.
- No researcher may read the server's log or its data, which show who marked a word.
- A word is blocked as soon as two people have marked it, and never sooner. One person marking it twice counts once, whichever post it's in and however it's capitalised.

### Blocking
- A researcher can't post a blocked word, in a title, a message or a reply, whatever surrounds or overlaps it. An edit counts as a new post, so it has to take out any blocked words.
- Blocking matches whole words, whatever their capitals.
- A blocked word stays blocked until a panel member approves an explanation of it. Taking a mark back doesn't lift the block. A mark or a block also stays when its marker leaves the panel, or when no post uses its word any more.

### Words that end in 's
- A word's block and explanation apply to that word and its 's form, and to nothing else. So "placebo's" counts as a use of "placebo", and can't be in its explanation. It's refused while "placebo" is blocked, even if it has an explanation of its own.
- A word that ends in 's is marked, blocked, listed and explained with its 's, and matches only itself, whatever its capitals or apostrophe. So marks on "Pick's" and on "pick" don't add up, and two marks block "Down's" even if "down" is explained.
- An 's form shows the plain word's explanation, unless it has ever been blocked itself. Then it shows only its own.

### Phrases
Every rule about words, here and below, holds for phrases too, except as follows.
- A phrase is two to four words in a row. Between each two there are only spaces, tabs and line breaks, of any kind and number, or else one hyphen, no-break hyphen or en dash alone. Invisible characters make no difference. Anything else ends it, including a title's end, a hyphen beside a space or a line break, an em dash, a minus sign, any other control character and a blank Braille cell.
- It matches the same whole words in the same order, whatever their capitals and whichever of those joins them, in a post and in an explanation.
- The rules about 's apply to its last word. The others must match exactly, so "Pick's disease" isn't "pick disease".
- A phrase has its own marks, block and explanation. Marks on its words, or on a longer or shorter phrase, don't count toward it. Its block and explanation never apply to its words on their own, so its explanation may use them unless they're blocked.
- A phrase's explanation follows its last word. A word or phrase that lies wholly inside a longer explained phrase shows no explanation there, though a tap reaches it, and it looks blocked if it is. A phrase with no explanation to show hides nothing, and phrases that partly overlap each show their own.
- Words and phrases share one ranking. It counts every use in every title and post, by anyone, even a use inside or overlapping another.

### Addresses
- An address is a whole stretch between spaces or line breaks that has "://" or "www." in it, whatever the capitals, or an "@" between two letters or digits. Invisible characters make no difference, and a letter may have accents.
- It has no words. So nothing in it is marked, blocked, counted or explained, and it ends a phrase.
- It shows whole and as typed. In an excerpt or a preview it takes one word's place, and a space parts it from the "…" at an edge.

### Explanations
- Only a word that has been blocked can be explained.
- An explanation can't contain its own word, or another that is still blocked. That's checked when it's written, and again when it's approved.
- Anyone who has ever proposed an explanation of a word can't approve or send back any explanation of it, and isn't offered one to check, even after a change of role. That's for the very word or phrase, so proposing for "pick" doesn't bar them from "Pick's", nor the other way round. What an earlier release saved goes by the authors that it records.
- What's approved is exactly the text that the panel member read.
- For two seconds after "To check" or "My words" changes, for whatever reason, no tap there approves or unmarks anything. A button that isn't ready looks so.
- An approved explanation appears beside its word everywhere, except inside another that's being shown that way, or in a place that holds only plain text. Those places are the browser tab's title, a text box, a word's own button or heading, and the question before a withdrawal. One that isn't approved never appears beside its word.

### Posts and names
- Nobody posts from someone else's account, or changes someone else's words.
- A removed post stays removed.
- Nobody posts in someone else's name. So a rename or an invitation is refused if another account has that name, even an invited or disabled one. Accounts that already share a name keep it.
- Capitals, spacing, invisible characters and how an accent or an apostrophe was typed don't make a name different. So "Adeola" is "Ade Ola", and "Sa’id" is "Sa'id".
- A title, message, explanation or name of only spaces, invisible characters, control characters and blank Braille cells is refused, as an empty one is. An old post's invisible title or message has to be replaced when it's edited.

### Direction of writing
- Nothing that one person writes changes the order of another's words. No explanation or name changes the order of the text around it.
- The letters alone decide which way writing runs, so Arabic reads from right to left. Invisible characters that set a direction are accepted, but have no effect on how a name, title, message, explanation or listed word shows outside a text box.

### Taking part
- A person last took part when they last posted, edited or removed a post, or wrote or withdrew an explanation. Nothing else counts, nor does anything that's refused or changes nothing, such as resending an unchanged explanation that wasn't sent back. Marking, unmarking, approving and sending back must never count, since the time would show who did them.
- Nothing that one person does changes another's time.
- A person's time never goes back, even if the server's clock does, and lasts through a restart, a rename, a change of role and being disabled. It's never earlier than their latest post, even a removed one, and in a forum that saved no times it starts from that post.

### What's saved
- All that an earlier release saved still opens, including shared names and invisible writing. Old texts are read and shown by the same rules as new ones.
- Marks, blocks and explanations from before 's forms had their own stay with the plain word, and are listed without an 's.

## Other rules that a user would notice

### Words and marking
- A word is a run of letters and digits, with any apostrophes inside it. Any of ' ’ ‘ ʼ is an apostrophe there, and a quote around a word. "Pick's's" is the same as "Pick's".
- Accents and tone marks count, since they tell Yoruba and Igbo words apart. Invisible characters don't.
- Panel members may use blocked words, as when they ask about one.
- Only a word that's in a post can be marked, and only if it has at most 100 characters besides its 's.
- Marking a word takes two taps. In between, a member can take in the words before or after it in that place, and sees the phrase before marking it. That takes no dragging or typing, and "Mark words" leads to the same by keyboard.
- Tapping any word of a phrase that's blocked, explained or marked by that reader shows how the phrase stands. The longest comes first, and the others and the word itself are listed under it.
- In a dialog, the button that takes a mark back says "Unmark this phrase" or "Unmark this word".
- Marking a word that has its own approved explanation keeps it in "My words", and doesn't block it again.
- A phrase that's marked, blocked or explained looks like one unit, and wraps on a phone. Its excerpts show it whole, and an excerpt or a preview runs on to finish an explained phrase at its edge.

### Lists
- Words that tie in the ranking go in alphabetical order. In any alphabetical list of words or people, an accented or hooked letter goes with its plain one. Phrases go word by word, so "side effect" comes before "sideline". This rule has two known faults, which are in [README.md's limits](README.md#limits).
- A word is listed under its commonest spelling, such as "MRI", in the first 20 posts that had it when it was blocked. A plain word's spelling comes from its 's form only if those have no other. A phrase is listed with one space for each run of spaces and line breaks, though its post keeps them.
- A word's screen has up to five excerpts, from the newest discussions first.
- Discussions are listed by their latest post, 20 to a page.
- "To check" and "My words" are ready as soon as they open. They wait two seconds when any word is blocked or explained, too, since that can move a row, and "To check" waits when a card's "Not clear yet" form opens or closes. That button waits along with the one that approves.

### Writing
- A name has up to 100 characters, a title 120, a post 5,000 and an explanation 200.
- Unsent writing stays on its writer's device, even through a sign-out, so that it can wait for a word to be explained.
- A removed post leaves a gap that says so, and its replies stay. A discussion with nothing left in it isn't listed.
- A word has one proposed explanation at a time, which any researcher may rewrite or withdraw. It's credited to whoever last changed how it reads, but sending a colleague's wording again still counts as proposing it.
- An explanation is sent back with one of a few set reasons, since a note could give its writer away. It can't be approved until a researcher sends it again.
- An approved explanation stays until a new wording is approved. That's so even if one of its words is blocked later, and researchers are then asked to reword it.
- An explanation's text box opens without any direction characters that it was saved with.
- In the middle of other text, an explanation or a name is on one line, and any of the control characters U+001C to U+001F in it shows as "�".

### People
- People can change their own name, and their old posts then show the new one. The name that they gave up is then free, as is a withdrawn invitation's.
- A coordinator whom the server's settings add is named "Study coordinator", or if that's taken, "Study coordinator 2" and so on.
- The People screen warns the coordinator while the panel has fewer than four active members.
- The People screen writes when each person last took part as a post's time is written, and says that marking words and checking explanations don't count.
- The 30 days after which a panel member is "Quiet" have 24 hours each, and someone with no time is never "Quiet". The badge is up to date when the screen is opened.
- From 320 pixels wide up, the account's button and "Sign out" show whole inside the header. The app's name takes two lines if it has to.
