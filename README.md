# Words We Don't Know

A forum where the researchers on a Nigerian dementia study talk with their advisory panel. Panel members tap any word that they don't know, and their names aren't shown. Once two have marked a word, researchers can't post it until the panel approves an explanation, which then appears beside the word everywhere. NOTES.md has the rules, and the questions that the brief left open.

    ADMIN_EMAIL=you@example.com ADMIN_PASSWORD=a-long-password stet run --watch

Open http://127.0.0.1:8081 and sign in with those. You're the coordinator, and invite everyone else on the People screen. `stet run` prints each invitation's link in place of mailing it. To see a word blocked, invite two panel members. `stet run --watch` and `stet test` need Node 22.15 or later.

## What's proved
`stet prove` shows these for the server. They take the store and the sign-in on trust.

- Only a panel member marks a word, and only in their own name. A word is blocked by the second person's mark, and never sooner.
- A word stays blocked until a panel member approves an explanation that someone else wrote, as a researcher. What's approved is the text that the member's page sent back as read.
- No researcher saves a post or an edit that has a blocked word, and that check refuses no other post.
- When an explanation is written, and again when it's approved, it has neither its own word nor a blocked one.
- Nobody posts in another's name or changes another's post, except that a coordinator can remove one.
- The discussions, the ranking, the word list, a word's screen and the review queue send a researcher the same replies whoever has marked what, given which words are blocked or explained. The query that lists marks gives a reader none but their own.
- The ranking that's sent has all the blocked words and no others, with the highest count first.

## What's only tested
- **Finding the words in a title and a message,** and matching them whatever their capitals. The proofs above take whatever share/words.stet finds.
- Counting each word's uses, and that marking, posting and approving succeed when they should.
- That no other reply gives away who marked a word, or who approved an explanation or sent it back. src/access.tests plays each scene twice, with different people, and compares all that outsiders are sent.
- Accounts and invitations, lost replies, restarts, and people acting at once.
- Everything on the page, including that explanations appear beside their words.

## Who has to be trusted
- **Whoever runs the server** can tell who marked a word, from its data files, and who marked something and when, from its log. So that shouldn't be one of the researchers.
- **Coordinators** choose who is on the panel, so could put a second account of their own there. They can also demote or disable each other.
- A block shows at once, so a researcher who knows that just one person is reading could guess who made the second mark.
- Blocking is a reminder among colleagues. It doesn't catch a misspelling, or a look-alike letter from another alphabet.

## The code
- src/ is the server. Start with state.stet (the data), rules.stet (what every change must keep) and access.stet (who may do what).
- share/ is used by both sides, and site/ is the page, which starts in site/src/app.stet.
- `stet test` runs the .tests files. With `--scripts`, it also opens the built server's page in Chromium.

The page uses Stet's look, and its data table, pagination, dialogs, menus, toasts, avatars and icons. It leaves tooltips and hover cards, since an explanation has to show without hovering, on a phone too. The people and the word list are plain lists and not data tables, since there's nothing in them to sort or compare.

## Putting it online
Stet's pages are experimental.

For a hosting service, run `stet release --verify --target x86_64-linux-gnu` and then `stet deploy docker`, which adds a Dockerfile and out/backup. Ship everything in out/, and give it these settings. `stet doc DEPLOY BACKUPS` has the rest.
- HOST=0.0.0.0 serves other machines, and PORT is 8080 by default. HOSTS lists the names that people call it by, separated by commas, such as notes.example.com or a router's nas.lan or nas.fritz.box. The server refuses any other, apart from an address or a local name such as localhost.
- STET_BEHIND_PROXY=https says that a proxy in front of it handles TLS. With no proxy, as on a local network, set it to `none`. Passwords and cookies then travel unencrypted.
- DATA is the folder that it saves in, which has to be on a disk that lasts. After the first start, set DATA_THERE=1, so that it won't start empty if that disk is missing. Back it up with `out/backup --from FOLDER --to NEW_FOLDER`, and never with cp.
- ADMIN_EMAIL and ADMIN_PASSWORD add a coordinator. Use an address that's yours, since its mail can reset the password. If no coordinator can sign in, a new address adds another.
- SMTP is the mail relay's HOST:PORT, and SMTP_LOGIN is user:password@HOST if it needs a login. MAIL_FROM is the sender's address, and SITE_URL is where a mail's links lead. Nobody can be invited until they're set.
