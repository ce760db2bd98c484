@import "stet/look";

@palette { color: #17694a; gray: warm }

/* Many panel members are older, so the text and the spacing are a little larger than usual. */
:root {
  --font-size: 17px;
  --spacing: 4.25px;
  --radius: 10px;
  --font-heading: "Iowan Old Style", Charter, Georgia, "Noto Serif", serif;
  --gloss: light-dark(#e2f3e9, #173527);
  --gloss-text: light-dark(#14503a, #b5e6cb);
  --blocked: light-dark(#fdeec2, #493a12);
  --blocked-line: light-dark(#9a5b00, #f0b84a);
}

.sign-in { width: 100%; max-width: 24rem; margin-inline: auto }
.welcome { display: grid; grid-template-columns: repeat(auto-fit, minmax(min(100%, 20rem), 1fr)); align-content: center; align-items: center; gap: 2.5rem 4rem; max-width: 62rem; min-height: 100dvh; margin-inline: auto; padding: 2rem 1.25rem }
.welcome h1 { font-size: clamp(2rem, 5vw, 2.7rem); line-height: 1.1 }
.welcome > div > svg { width: 3rem; height: 3rem; color: var(--primary-text) }
.lead { font-size: 1.2em }
.signed-out { visibility: hidden }
.sign-in-again { width: 26rem; border: 0; background: none; box-shadow: none }
.sign-in-again[open] { display: grid; gap: 1rem }
.sign-in-again > .row { order: -1 }
.sign-in-again::backdrop { background: var(--background) }

/* The frame */
.shell > main { max-width: 54rem }
.shell form { max-width: none }
.shell form > p, .shell form > footer { margin-block: 0 }
.shell form > footer { padding-top: 0; border: 0 }
nav .count { min-width: 1.6rem; justify-content: center; padding-inline: .35rem; border-radius: 1rem; background: var(--primary); color: var(--primary-foreground); font-weight: 600 }
.role.researcher { background: light-dark(#e4ebfa, #222d49); color: light-dark(#27428a, #b9c9f5) }
.me { flex-wrap: wrap }
.me span { white-space: normal; overflow-wrap: anywhere }
.me > a { display: flex; align-items: center; gap: .6rem; color: inherit; text-decoration: none }
.me small { display: block; color: var(--muted-foreground) }

/* A phone's header has one row's height, so the buttons stay side by side and the app's name wraps. */
@media screen and (width <= 48rem) {
  .me { flex: none; flex-wrap: nowrap }
  .brand { line-height: 1.15 }
}

/* Discussions */
.byline { display: flex; flex-wrap: wrap; align-items: center; gap: .2rem .7rem; color: var(--muted-foreground); font-size: .875em }
.discussions > li { position: relative; align-items: start; flex-wrap: nowrap; padding-block: 1rem }
.discussions h2 { font-family: var(--font-heading); margin-bottom: .3rem; font-size: 1.3em; overflow-wrap: anywhere }
.discussions h2 a { color: inherit; text-decoration: none }
.discussions h2 a::after { position: absolute; inset: 0; content: "" }
.discussions h2 a:hover { text-decoration: underline }
.first-words { margin-bottom: .5rem; line-height: 1.7; overflow-wrap: anywhere }
.reminder { display: flex; flex-wrap: wrap; align-items: center; justify-content: space-between; gap: .6rem 1rem; padding-block: .8rem }
.reminder > * { margin: 0 }
textarea.long { min-height: 12rem }
.back { display: inline-flex; align-items: center; gap: .35rem; justify-self: start; font-size: .9em; text-decoration: none }
.shell h1 { overflow-wrap: anywhere }
.opening { --gap: .7rem }
.opening h1 { margin: 0; text-wrap: wrap }
.post { display: grid; gap: .75rem; scroll-margin-top: 5rem }
.post > * { margin: 0 }
.post:target { border-color: var(--primary) }
.post > header { display: flex; flex-wrap: nowrap; align-items: center; gap: .7rem }
.post strong { color: var(--foreground); font-size: 1.1em }
.body { white-space: pre-wrap; overflow-wrap: anywhere; font-size: 1.06em; line-height: 1.75 }
.post > footer { display: flex; flex-wrap: wrap; gap: .25rem; margin: -.25rem -.5rem -.5rem; padding: 0; color: var(--muted-foreground) }
.post > footer:empty { display: none }
.post.removed { border-style: dashed; background: none; box-shadow: none }

/* Words */
.blocked-warning:empty { display: contents }
.blocked-warning .stack { --gap: .4rem }
.hint, .secrecy { display: flex; align-items: center; gap: .5rem; color: var(--muted-foreground); font-size: .9em }
.hint svg, .secrecy svg { flex: none }
.tappable { cursor: pointer }
.word, .phrase, .colour-legend span { border-radius: .25em; box-decoration-break: clone; text-underline-offset: .25em }
@media (hover: hover) { .tappable:hover > .word { background: var(--accent); box-shadow: 0 0 0 .15em var(--accent) } }

/* Each state has a shape as well as a color. */
.word.marked, .phrase.marked, .as-marked { text-decoration: underline dotted .14em var(--primary-text) }
.word.blocked, .as-blocked { padding-inline: .15em; background: var(--blocked); text-decoration: underline wavy .07em var(--blocked-line) }
.word.explained, .as-explained { color: var(--primary-text); font-weight: 600; text-decoration: none }

/* A blocked phrase's line is drawn under its parts, so that it skips an explanation among them. */
.phrase .join { text-underline-offset: .25em }
.phrase.explained { color: var(--primary-text); font-weight: 600 }
.phrase.blocked { background: var(--blocked); box-shadow: 0 0 0 .1em var(--blocked) }
.phrase.blocked :is(.word, .join) { padding-inline: 0; text-decoration: underline wavy .07em var(--blocked-line) }
.gloss { padding: .12em .35em; border-radius: .35em; box-decoration-break: clone; background: var(--gloss); color: var(--gloss-text); font: 400 clamp(.85rem, .88em, 1rem) var(--font-sans); letter-spacing: 0; white-space: normal }
.meaning { font-size: 1.15em; line-height: 1.6; overflow-wrap: anywhere }

.colour-legend, .colour-legend ul { display: flex; flex-wrap: wrap; gap: .4rem 1.2rem; margin: 0; padding: 0; list-style: none }
.colour-legend { font-size: .9em }
.colour-legend p { display: flex; flex-basis: 100%; align-items: center; gap: .5rem }
.colour-legend svg { flex: none }

.word-dialog h2 { font-family: var(--font-heading); font-size: 1.9em; overflow-wrap: anywhere }
.word-dialog h2:focus { outline: none }
.neighbours { display: grid; grid-template-columns: repeat(2, minmax(0, 1fr)); gap: .5rem }
.neighbours p { grid-column: 1 / -1; margin: 0 }
.neighbours button { min-height: 2.75rem }
.neighbours .after { grid-column: 2 }
.neighbours span { overflow: hidden; text-overflow: ellipsis }
.also-here { display: grid; gap: .5rem; margin: 0; padding: 0; list-style: none }
.also-here > li { display: grid; gap: .2rem; padding: .5rem .8rem; border-radius: var(--radius); background: var(--muted) }
.also-here p { margin: 0; font-size: .9em }
.also-here .headword { height: auto; min-height: 2.75rem; max-width: 100%; text-align: start; white-space: normal }
.word-picker { width: 40rem }
.choices { display: flex; flex-wrap: wrap; gap: .5rem; max-height: 50dvh; padding: .2rem; overflow-y: auto }
.choices button { min-height: 2.75rem; max-width: 100%; overflow: hidden }
.choices button[aria-pressed=true] { background: var(--primary); color: var(--primary-foreground); text-decoration: underline dotted }

/* The ranking */
.stats { grid-template-columns: repeat(3, 1fr); column-gap: 1rem }
.stats dt { font-size: .875em }
.headword { font-family: var(--font-heading); font-size: 1.15em; font-weight: 600; overflow-wrap: anywhere }
.uses { display: flex; align-items: center; gap: .7rem; min-width: 9rem }
.uses .number { min-width: 2ch; text-align: end }
.track { flex: 1; height: .55rem }
.track > span { display: block; height: 100%; border-radius: 1rem; background: light-dark(#e0a526, #c9962e) }

/* One word */
.excerpts { display: grid; gap: 1rem; margin: 0; padding: 0; list-style: none }
.excerpt { margin: 0; padding-inline-start: 1rem; border-inline-start: 3px solid var(--border); color: inherit; line-height: 1.7; overflow-wrap: anywhere }
.excerpt > p { margin: 0 }
.excerpt > a { display: block; width: fit-content; font-size: .875em }
.eyebrow { color: var(--muted-foreground); font: 600 .8em var(--font-sans); letter-spacing: .04em; text-transform: uppercase }
.preview { overflow-wrap: anywhere; line-height: 1.7 }

/* Checking an explanation */
.review > h2 { font-family: var(--font-heading); font-size: 1.7em; overflow-wrap: anywhere }
.proposed { display: grid; gap: .3rem; padding: 1rem 1.1rem; border-radius: var(--radius); background: var(--muted) }

/* Lists of words */
.word-list { margin: 0 }
.word-list:empty, .list:empty { display: none }
.word-list > div { display: grid; grid-template-columns: 11rem 1fr; align-items: baseline; gap: .2rem 1.5rem; padding-block: .9rem }
.word-list > div + div { border-top: 1px solid var(--border) }
.word-list dt a { text-decoration: none }
.word-list dd, .my-words p { margin: 0; line-height: 1.7; overflow-wrap: anywhere }
.my-words .headword { display: block }
.my-words .status { color: var(--muted-foreground); font-size: .9em; white-space: normal }
.my-words .understood { color: var(--primary-text) }
.chips { padding: 0; list-style: none }
.chips a { display: block; padding: .3rem .8rem; border-radius: 1rem; background: var(--blocked); color: var(--foreground); overflow-wrap: anywhere }
.alert .chips a { background: var(--card) }
@media (width < 40rem) { .word-list > div { grid-template-columns: 1fr } }

/* People */
.invitation { display: grid; grid-template-columns: repeat(auto-fit, minmax(11rem, 1fr)); align-items: start; gap: 1rem }
.people > li { align-items: center; column-gap: .6rem }
.people > li > div { overflow-wrap: anywhere }
.people .row { --gap: .2rem .5rem; justify-content: start }
.took-part { font-size: .9em }
