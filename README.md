# Words We Don't Know

A forum where the researchers on a Nigerian dementia study talk with their advisory panel. Panel members tap any word that they don't know, and their names aren't shown. Once two have marked a word, researchers can't post it until the panel approves an explanation, which then appears beside the word everywhere. A member can also take in the words beside the one they tapped, to mark a phrase such as "side effect". The People screen shows a coordinator when each person last took part, and which members have gone quiet. NOTES.md has the rules, and the questions that the brief left open.

    ADMIN_EMAIL=you@example.com ADMIN_PASSWORD=a-long-password stet run --watch

Open http://127.0.0.1:8081 and sign in with those. You're the coordinator, and invite everyone else on the People screen. `stet run` prints each invitation's link in place of mailing it. To see a word blocked, invite two panel members. `stet run --watch` and `stet test` need Node 22.15 or later.

## What's proved
`stet prove` shows what follows, for every input. What's said of a word holds for a phrase too, which has its own marks, block and explanation. A coordinator counts as a researcher.

All of it has these limits:
- It trusts Stet's store and sign-in, including who is calling and in what role. It says nothing of a request that crashes.
- Reading text is only tested. That's where a word starts and ends, what's an address, what can join two words, and that capitals, spaces, line breaks and hyphens make no difference. It's also when two names or two explanations count as the same, and when a text is invisible.
- It's about the server, and the page's helpers where they're named. What the screens show is only tested, including that an explanation appears beside its word.

**No change can break these rules** (src/rules.stet), and the store checks them again each time. They don't cover what an earlier release saved.
- Only a panel member marks a word, and only in their own name. A word is blocked by the second person's mark, and never sooner.
- A word stays blocked until a panel member approves an explanation that a researcher has proposed.
- Nobody approves or sends back an explanation of a word if they've ever proposed one for it. For an earlier release's explanations, that goes by the authors that it recorded.
- No researcher saves a post or an edit that has a blocked word in its title or its message.
- When an explanation is written, and again when it's approved, it has neither its own word nor a blocked one.
- Only a word that has been blocked is explained. Older data is checked for this too, when a build first starts on it.
- Only a panel member sends an explanation back. Only a researcher sends it again or withdraws it, and if it reads the same, it keeps its author.
- Nobody posts from another's account or changes another's post, except that a coordinator can remove one. A removed post stays removed.
- Only a coordinator sets someone else's name. Nobody takes a name that another account has, though those who already share one may keep it.
- Nobody saves a new name, title, message or explanation that's invisible.

**Blocking goes by whole words** (share/words.stet). A word is matched by itself and its 's form, and by nothing else. Every run of two to four joined words is a phrase, whatever surrounds or overlaps it.

**A valid request is accepted and saved,** as long as it's sent from a screen that's up to date. That's proved of:
- marking a word that's in a post, and taking the mark back
- starting a discussion, replying and editing
- writing, withdrawing, approving and sending back an explanation. What's approved is the text that the member's page says it showed.
- saving a name that's visible, and is free or already theirs. That a rename or an invitation saves the name that was typed is only tested.

**Readers get the right blocks and explanations.**
- Each reader is sent exactly the blocked words and the approved explanations. A panel member is also sent all of their own marks, and nobody else's.
- A panel member's queue has exactly the explanations that they could approve.
- The ranking that's sent has each blocked word once and no others, with the right number of posts. The highest count of uses comes first, and ties are alphabetical. Counting the uses is only tested, and the screen's sorting by a column isn't proved.
- The page's check of a draft post finds a blocked word just when the server would refuse the post for one.
- The page's helpers pick a word's own explanation, or for an 's form that has never been blocked, its plain word's. They put it at the word's end, unless the word is wholly inside a longer explained phrase. Finding the words and phrases at each place is only tested.

**When someone last took part is worked out correctly.**
- It's the time of their latest post, even a removed one or an earlier release's, or of their last recorded change if that's later. That edits, removals and explanations are recorded is only tested.
- Nobody changes another's time, and no time goes back, even if the clock does. A panel member's only moves when they write, edit or remove a post.
- The rule for "Quiet" picks just the panel members who aren't disabled, and whose time is 30 days ago or more.
- Only the list of people looks these times up. That only a coordinator can get that list, and that each row has the right time and badge, are only tested.

**The forum's replies don't give away who marked a word** (src/secrecy.stet), beyond showing which words are blocked or explained.
- The discussions, the ranking, the word list, a word's screen and the review queue are sent the same whoever has marked what, apart from a panel member's own marks. That the spellings of those marks give nothing away is only tested.
- Posting, marking and explaining get the same answers too, including refusals. Apart from the marks themselves, they save the same, except that a mark may block its word.
- Whichever panel member approves an explanation or sends it back, the forum's words and posts end up the same.
- Marking, taking a mark back, approving and sending back don't change when anyone last took part.

That leaves out the requests about accounts and people, which are only tested, and any request that's added later. It also leaves out what someone could guess from timing or a small panel, or read in the server's log and data. "Who has to be trusted" has more on those.

## What's only tested
- **Finding the words and addresses in a text, and what joins words,** and matching them whatever their capitals, spaces, line breaks or hyphens. share/words.tests compares that with a plain reading of NOTES.md, on generated text, on every short text of tricky characters, and on every character.
- **Whether two explanations read the same,** which is when they differ only in spacing, invisible characters or how an accent was typed.
- **Whether two names are the same, and whether a text shows as nothing.** The rules and the code share those two helpers.
- **That an earlier release's data opens,** with its marks, blocks and explanations under the plain word. src/upgrade.tests starts on forums that four of them saved.
- **Each word's count of uses,** and that a title and its message are joined properly for counting and marking. src/model.tests runs random calls on the server and on a plain model, with changes of role and a restart. It compares what's accepted, the words, the queue with its order and authors, the ranking, and each person's time.
- That removing a post succeeds when it should. The list of discussions, the excerpts, a word's usual spelling, and how far each explanation is said to have got.
- That the exports about accounts and people give away no marks or decisions, and that no other export gives away a person's time. src/access.tests plays each scene twice, with different people, and compares all that outsiders are sent.
- Accounts and invitations, lost replies, restarts, and people acting at once. Each race is tried in about ten orders.
- What the page shows and offers, including that explanations appear beside their words, that a phrase can be marked by touch or by keyboard, and that a form keeps its writing while a word is explained. share/reading.tests compares how overlapping phrases look with a plain reading of NOTES.md.
- **That nobody's writing reorders another's.** src/direction.tests looks for direction characters on each role's screens, and measures where Chromium draws an English and an Arabic post, with each control character in their explanations. No other browser has been tried.
- **That a tap can't approve or unmark what has just moved.** src/second_tap.tests tries each kind of change to the two lists. The page does the waiting, and the server doesn't check it.
- That the header fits from 320 pixels up, in Chromium.
- **Speed.** With 2,000 of the longest posts and 300 blocked phrases, slow/full_forum.py found that the built server ranks, lists the people, takes a mark and takes a post in about 0.1 s or less each. It takes two minutes, so `stet test` doesn't run it.

## Who has to be trusted
- **Whoever runs the server** can tell who marked a word, from its data files, and who marked something and when, from its log. So no researcher may read either, and the app can't enforce that.
- **Coordinators** choose who is on the panel, so could put a second account of their own there. They can also demote or disable each other.
- A block shows at once, so a researcher who knows that just one person is reading could guess who made the second mark. In a panel of two, a block shows that both marked the word, and the app only warns of that.

## Limits
Blocking is a reminder among colleagues, and there are ways past it.
- Plurals, ´ or \` as an apostrophe, and "side - effect" get past a block. So do a misspelling, styled letters as in "𝗽𝗹𝗮𝗰𝗲𝗯𝗼", a letter from another alphabet, and a word that touches a digit as in "1️⃣placebo".
- A web or email address runs from one space or line break to the next, so a word that touches one gets past its block, as in "placebo:https://example.org". So does one that only looks like part of an address, as in "placebo@home".
- A line break counts as a space, so two lines of a list can make a phrase. With "side effect" blocked, a line that ends in "side" can't be followed by one that starts with "effect".

Accounts and roles have these gaps.
- A coordinator isn't told when an invitation's mail is refused. Disabling an invited person ends their link, so they have to be invited again.
- A member who becomes a researcher can't take back their marks, which still count.
- A researcher who joins the panel can edit a blocked word into a post with the "Researcher" badge.
- A name isn't refused for only looking like another, as with a letter from another alphabet.

Removing a post doesn't remove every trace of it.
- Nobody can take a word off the word list, even a name from a removed post.
- The list of discussions still names a removed first post's author.

A few things show in the wrong order.
- Alphabetical order has two known faults. Pressing "Word" on the ranking gives baba, bush, ɓarna, where ɓarna should be second. And on the People screen, a name that starts with a space comes first in its role.
- Text boxes obey invisible direction characters. So do Stet's notices that quote your own typing back to you, as when you've changed a post or your name in another tab.
- Among Arabic words, an explanation of "10" parts "10.5" into two numbers, which then run from right to left like the words around them.

A large forum costs time and memory.
- A very long discussion is slow to open, since all its posts are on one page. With 100 posts of 5,000 characters, a panel member waited 3.5 s to open it from the list, and 14 s from its address.
- The server keeps an index of every phrase in every post in memory, and builds it at each start. With 2,000 of the longest posts, it took 280 MB and 3 s to start, or 680 MB and 7 to 9 s if every word was one character and hardly any phrase was repeated.

One old word doesn't survive an upgrade. If a word with "ŉ" was blocked before saved/0002, it stays in the ranking, but stops no post, and can't be explained or unmarked.

## The code
- src/ is the server. Start with state.stet (the data), rules.stet (what every change must keep) and access.stet (who may do what).
- share/ is used by both sides, and site/ is the page, which starts in site/src/app.stet.
- `stet test` runs the .tests files. With `--scripts`, it also opens the built server's page in Chromium.

The page uses Stet's look, and its data table, pagination, dialogs, menus, toasts, avatars and icons. It leaves tooltips and hover cards, since an explanation has to show without hovering, on a phone too. The people and the word list are plain lists and not data tables, since there's nothing in them to sort or compare.

## Putting it online
Stet's pages are experimental.

For a hosting service, run `stet release --verify --target x86_64-linux-gnu` and then `stet deploy docker`, which adds a Dockerfile and out/backup. Ship everything in out/, and give it these settings. `stet doc DEPLOY BACKUPS` has the rest. A release from before saved/0003 won't start on data that a later one has written, so back it up before that upgrade. The one from just before phrases starts on the next one's data, but a phrase then stops no post. No release from before saved/0006 starts once someone has edited or removed a post, or written or withdrawn an explanation, so back up before that upgrade too.
- HOST=0.0.0.0 serves other machines, and PORT is 8080 by default. HOSTS lists the names that people call it by, separated by commas, such as notes.example.com or a router's nas.lan or nas.fritz.box. The server refuses any other, apart from an address or a local name such as localhost.
- STET_BEHIND_PROXY=https says that a proxy in front of it handles TLS. With no proxy, as on a local network, set it to `none`. Passwords and cookies then travel unencrypted.
- DATA is the folder that it saves in, which has to be on a disk that lasts. After the first start, set DATA_THERE=1, so that it won't start empty if that disk is missing. Back it up with `out/backup --from FOLDER --to NEW_FOLDER`, and never with cp.
- ADMIN_EMAIL and ADMIN_PASSWORD add a coordinator. Use the coordinator's own address, since its mail can reset the password. A coordinator is a researcher, so mustn't be whoever runs the server. If no coordinator can sign in, a new address adds another.
- SMTP is the mail relay's HOST:PORT, and SMTP_LOGIN is user:password@HOST if it needs a login. MAIL_FROM is the sender's address, and SITE_URL is where a mail's links lead. Nobody can be invited until they're set.
