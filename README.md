# Words We Don't Know

This is a forum where the researchers on a Nigerian dementia study talk over their plans with an advisory panel of local volunteers. A panel member taps any word or phrase that they don't know, and their name isn't shown. Once two members have marked it, researchers can't post it until they write an explanation that a member approves. That explanation then appears beside the word everywhere.

Researchers see the blocked words ranked by how often they're used. A coordinator is a researcher who also invites people, and sees when each of them last took part.

## Try it
You need Stet, and Node 22.15 or later. Start the forum from this folder:

    ADMIN_EMAIL=you@example.com ADMIN_PASSWORD=a-long-password stet run

You'll play three people in one browser. To change from one to another, press "Sign out".

1. **Invite people.** Open http://127.0.0.1:8080 and sign in with the email address and password above, as the coordinator. Under "People", invite Bola at bola@example.com and Dayo at dayo@example.com, both as panel members. The terminal prints each invitation's link in place of mailing it.
2. **Post.** Under "Discussions", press "Start a discussion". Give it the title "Plans" and the message "Half of you get a placebo.", and press "Post".
3. **Block a word.** Open Bola's link, choose a password such as a-long-password, and sign in as bola@example.com. Open "Plans", tap "placebo", and press "I don't know this word". Then do the same as Dayo.
4. **Explain it.** Sign in as the coordinator, open "Plans", and type the reply "The placebo is safe." A warning says that the word is blocked. Press "placebo" in that warning, write "a dummy pill", and press "Send to the panel".
5. **Approve that.** Sign in as Bola, open "To check", and press "That's clear, approve it".

The post now reads "Half of you get a placebo (a dummy pill).", and the coordinator can post the reply.

## What's proved
`stet prove` shows that the following holds for every input, and for phrases as well as words.

**No change to the forum can break these rules** (src/rules.stet).
- Only a panel member marks a word, and only in their own name. The second person's mark blocks it, and nothing does sooner.
- No researcher saves a post or an edit that has a blocked word or its 's form, whatever surrounds it.
- A word stays blocked until a panel member approves a researcher's explanation. Nobody approves or sends one back if they're recorded as ever having proposed one for that word.
- When an explanation is written, and again when it's approved, it has neither its own word nor a blocked one.
- Nobody posts from another's account or changes another's post, except that a coordinator can remove one. A removed post stays removed.
- Nobody takes another account's name, or saves new writing that's invisible.

**The answers about posts and words don't give away who marked a word** (src/secrecy.stet).
- They're the same whoever has marked what, apart from showing which words are blocked or explained, and a member's own marks.
- Whichever member approves an explanation or sends it back, the words and posts end up the same.
- Marking, unmarking, approving and sending back don't change when anyone last took part.

**The forum does what it's asked.**
- A valid request from an up-to-date screen is accepted and saved. That covers posting, editing, marking and unmarking, and writing, withdrawing, approving and sending back an explanation.
- Each reader is sent exactly the blocked words and the approved explanations. A panel member is also sent exactly their own marks, and the explanations that they could approve.
- The ranking has each blocked word once and no others, with the right number of posts. The highest count of uses comes first, and ties are alphabetical.
- The page's check of a draft post finds a blocked word just when the server would refuse the post for one.
- Someone last took part at their latest post or recorded change. That time never goes back, and nobody else can change it. The rule for "Quiet" picks just the panel members who aren't disabled, and whose time is 30 days ago or more.

The proofs trust Stet's store and sign-in, including who is calling and in what role. They say nothing of a request that crashes, or of whether an earlier release's data kept the rules.

## What's only tested
`stet test` tries the following on examples and generated inputs, but none of it is proved.
- **The proofs rely on how text is read.** Tests check where words, phrases and addresses start and end, that capitals and spacing make no difference, when two names or explanations are the same, and when a text is invisible.
- Tests check each word's count of uses, spelling, excerpts and progress, the list of discussions, every order but the ranking's own, and that removing a post succeeds. One test makes random calls to the server and to a plain model, and compares them.
- Tests check invitations, passwords and renaming, that edits, removals and explanations are recorded as taking part, and that only a coordinator gets the list of people, with the right times and badges.
- Tests check that the requests about accounts and people, and the spellings of a member's own marks, give away no secrets.
- Tests check what the screens show, such as that explanations appear beside their words, that nobody's writing reorders another's, and that a tap can't approve or unmark what has just moved. Chromium is the only browser that has been tried.
- Tests open the data of four earlier releases, restart the server, lose replies, and have people act at once. Each race is tried in about ten orders.

Speed is measured by hand. With 2,000 of the longest posts and 300 blocked phrases, slow/full_forum.py found that the server ranks, lists the people, takes a mark and takes a post in about 0.1 s or less each.

## Who has to be trusted
- **Whoever runs the server** can tell who marked a word from its data files, and who marked something and when from its log. So no researcher may read either, and the forum can't enforce that.
- **Coordinators** choose who is on the panel, so they could put a second account of their own there. They can also demote or disable each other.
- **Researchers** can sometimes guess who marked a word. A block shows at once, so one who knows that just one person is reading can tell who made the second mark. In a panel of two, a block shows that both marked the word, and the forum only warns of that.

## Limits
Blocking is a reminder among colleagues, and there are ways past it.
- Plurals, ´ or \` as an apostrophe, and "side - effect" get past a block. So do a misspelling, styled letters as in "𝗽𝗹𝗮𝗰𝗲𝗯𝗼", a letter from another alphabet, and a word that touches a digit as in "1️⃣placebo".
- A web or email address runs from one space or line break to the next, so a word that touches one gets past its block, as in "placebo:https://example.org". So does one that only looks like part of an address, as in "placebo@home".
- A line break counts as a space, so two lines of a list can make a phrase. With "side effect" blocked, a line that ends in "side" can't be followed by one that starts with "effect".

Accounts and roles have these gaps.
- A coordinator isn't told when an invitation's mail is refused. Disabling an invited person ends their link, so they have to be invited again.
- A member who becomes a researcher can't take back their marks, which still count.
- A researcher who joins the panel can edit a blocked word into a post with the "Researcher" badge.
- A name isn't refused for only looking like another, as with a letter from another alphabet.

Removing a post doesn't remove every trace of it.
- Nobody can take a word off the word list, even a name from a removed post.
- The list of discussions still names a removed first post's author.

A few things show in the wrong order.
- Alphabetical order has two known faults. Pressing "Word" on the ranking gives baba, bush, ɓarna, where ɓarna should be second. And on the People screen, a name that starts with a space comes first in its role.
- Text boxes obey invisible direction characters. So do Stet's notices that quote your own typing back to you, as when you've changed a post or your name in another tab.
- Among Arabic words, an explanation of "10" parts "10.5" into two numbers, which then run from right to left like the words around them.

A large forum costs time and memory.
- A very long discussion is slow to open, since all its posts are on one page. With 100 posts of 5,000 characters, a panel member waited 3.5 s to open it from the list, and 14 s from its address.
- The server keeps an index of every phrase in every post in memory, and builds it at each start. With 2,000 of the longest posts, it took 280 MB and 3 s to start, or 680 MB and 7 to 9 s if every word was one character and hardly any phrase was repeated.

One old word doesn't survive an upgrade. If a word with "ŉ" was blocked before saved/0002, it stays in the ranking, but stops no post, and can't be explained or unmarked.

## Putting it online
Stet's pages are experimental.

For a hosting service, run `stet release --verify --target x86_64-linux-gnu` and then `stet deploy docker`, which adds a Dockerfile and out/backup. Ship everything in out/, and give it these settings. `stet doc DEPLOY BACKUPS` has the rest.
- HOST=0.0.0.0 serves other machines, and PORT is 8080 by default. HOSTS lists the names that people call it by, separated by commas, such as notes.example.com or a router's nas.lan or nas.fritz.box. The server refuses any other, apart from an address or a local name such as localhost.
- STET_BEHIND_PROXY=https says that a proxy in front of it handles TLS. With no proxy, as on a local network, set it to `none`. Passwords and cookies then travel unencrypted.
- DATA is the folder that it saves in, which has to be on a disk that lasts. After the first start, set DATA_THERE=1, so that it won't start empty if that disk is missing. Back it up with `out/backup --from FOLDER --to NEW_FOLDER`, and never with cp.
- ADMIN_EMAIL and ADMIN_PASSWORD add a coordinator. Use the coordinator's own address, since its mail can reset the password. A coordinator is a researcher, so mustn't be whoever runs the server. If no coordinator can sign in, a new address adds another.
- SMTP is the mail relay's HOST:PORT, and SMTP_LOGIN is user:password@HOST if it needs a login. MAIL_FROM is the sender's address, and SITE_URL is where a mail's links lead. Nobody can be invited until they're set.

## Upgrading
A new release opens all that an earlier one saved, so start it on the same DATA folder. Back that up first, since going back may need the backup: a release from before saved/0006 can refuse to start on data that a later one has written.

## The code
NOTES.md has the forum's rules, and AGENTS.md says what to watch for when you change it.
- src/ is the server. Start with state.stet for the data, rules.stet for what every change must keep, and access.stet for who may do what.
- site/ is the page, which starts in site/src/app.stet.
- share/ is used by both. There, words.stet reads a text's words, keys.stet compares texts, and direction.stet makes them fit to show.
- `stet test` runs the .tests files, whose shared helpers are in src/testing. With `--scripts`, it also opens the built server's page in Chromium. It leaves out slow/full_forum.py, which takes two minutes.
- `stet run --watch` serves the forum on port 8081, and follows your edits. The links that it prints still say 8080, so change that to 8081 to open one.

The page uses Stet's look, and its data table, pagination, dialogs, menus, toasts, avatars and icons. It leaves tooltips and hover cards, since an explanation has to show without hovering, on a phone too. The people and the word list are plain lists and not data tables, since there's nothing in them to sort or compare.
