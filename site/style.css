@import "stet/look";

/* Blue ink on warm paper, with a highlighter for the words that match. */
@palette { color: #3446b5; gray: warm }

:root {
  --font-size: 15px;
  --font-heading: "Iowan Old Style", Charter, "Bitstream Charter", Georgia, serif;
  --radius: 10px;
  --highlight: light-dark(#fde68a, #6b5410);
  --tint: color-mix(in oklab, var(--primary) 8%, var(--background));
}

main { overflow-wrap: anywhere }
.shell > main { width: 100%; max-width: 68rem }
.shell > header nav .badge { background: var(--primary); color: var(--primary-foreground) }
.brand { font-family: var(--font-heading) }
.own-name { max-width: 10rem; overflow: hidden; text-overflow: ellipsis; white-space: nowrap }
/* On a tablet, a moderator's links need the whole bar. */
@media (40rem <= width < 68rem) { .brand-name, .own-name { display: none } }
/* A moderator has six links, which need more room still. */
.shell > header:has(nav > :nth-child(6)) {
  .own-name { max-width: 6rem }
  @media (68rem <= width < 82rem) { .brand-name, .own-name { display: none } }
  @media (48rem < width < 60rem) { nav svg { display: none } nav a { min-width: 44px; padding-inline: .35rem; justify-content: center } }
  @media (width < 24rem) { nav a { font-size: 10px } }
}
.lead { font-size: 1.1rem; color: var(--muted-foreground) }
.short-form { max-width: 28rem }

/* Signing in */
.welcome { display: flex; flex-wrap: wrap; gap: 2.5rem 4rem; place-content: center; align-items: center; min-height: 100dvh; padding: 2rem 1.25rem }
.welcome > .stack { flex: 0 1 30rem }
.welcome h1 { font-size: clamp(2rem, 5vw, 2.75rem) }
.bubbles { display: grid; gap: .6rem; justify-items: start; margin: .5rem 0 0; padding: 0; list-style: none }
.bubbles li { padding: .55rem 1rem; border-radius: 1.1rem 1.1rem 1.1rem .2rem; background: var(--tint); font-family: var(--font-heading) }
.welcome li:nth-child(2) { margin-inline-start: 2.5rem; background: var(--highlight) }
.welcome li:nth-child(3) { margin-inline-start: 1rem }
.sign-in { width: 100%; max-width: 24rem }
.signed-out { visibility: hidden }
.sign-in-again { width: 26rem; border: 0; background: none; box-shadow: none }
.sign-in-again[open] { display: grid; gap: 1rem }
.sign-in-again > .row { order: -1 }
.sign-in-again::backdrop { background: var(--background) }
fieldset[name=code] { display: contents }

/* Threads and posts */
.thread-title { color: var(--foreground); font-weight: 600; text-decoration: none }
.thread-title:hover { color: var(--primary-text); text-decoration: underline }
.byline { display: flex; min-width: 0; gap: .6rem; align-items: center; color: var(--muted-foreground) }
.byline strong { color: var(--foreground) }
.signature { display: flex; flex-wrap: wrap; min-width: 0; gap: 0 .3em; align-items: center }
.author { display: flex; flex-wrap: wrap; min-width: 0; gap: .1rem .35rem; align-items: center }
/* A name stays inside one line of its own, so that it can't push a badge away or draw over one. */
.author strong { overflow: hidden; text-overflow: ellipsis; white-space: nowrap }
small .author strong { font-weight: inherit }
/* An address wraps, since its end may be all that tells it from another. */
.email { display: flex; flex-basis: 100%; gap: .3em; min-width: 0 }
.email svg { flex: none; margin-top: .2em }
.badge.moderator { background: var(--primary); color: var(--primary-foreground) }
.post-text { white-space: pre-wrap; line-height: 1.6 }
.post-blocks { display: grid; grid-template-columns: minmax(0, 1fr); gap: inherit }
.post-blocks:not(:has(*)) { display: none }
.late-layout { content-visibility: auto; contain-intrinsic-block-size: auto 12rem }
.format-hint { margin-inline-end: auto }
.format-hint + button { align-self: center }
.post-actions { --gap: .25rem; margin-inline-start: -.5rem }
.post-actions:not(:has(*)) { display: none }
.post-actions button { color: var(--muted-foreground) }
.progress { display: flex; gap: .25rem .75rem; align-items: center }
@media (width < 40rem) { .progress { flex-direction: column; align-items: end } }
.reply-count { min-width: 4.5rem; white-space: nowrap }
.progress .reply-count { text-align: end }
.thread { display: grid; gap: 2rem 3rem; align-items: start }
.thread > * { min-width: 0 }
.thread form { max-width: none }
:is(.thread, .cards) p { margin: 0 }
:is(.thread, .ask) footer { margin: 0; padding: 0; border: 0 }
.reply > .row { min-width: 0 }
.answer { border-color: var(--success) }
@media (width > 56rem) { .thread { grid-template-columns: 1fr 20rem } }
textarea { min-height: 6rem }

/* Updates */
.news { display: flex; flex-wrap: wrap; gap: 0 1rem }

/* Asking */
.ask { --gap: 1.25rem; width: 100%; max-width: 46rem; margin: 1.5rem auto 0 }
.ask h1 { font-size: clamp(1.8rem, 5vw, 2.5rem) }
.ask > h2 { margin-top: 1rem }
.ask-box { width: 100%; max-width: none; min-height: 3.25rem; font-size: 1.15rem; box-shadow: 0 6px 24px -12px color-mix(in oklab, var(--primary) 55%, transparent) }
.cards { display: grid; gap: .75rem; margin: 0; padding: 0; list-style: none }
.cards > li { display: grid; min-width: 0; gap: .6rem; margin: 0; padding: 1rem 1.25rem }
.tinted { border-color: transparent; background: var(--tint); box-shadow: none }
.tinted button:not(.primary) { border: 1px solid var(--border); background: var(--card) }
.hit-heading { display: flex; gap: 1rem; justify-content: space-between; align-items: baseline }
.hit h3 { font-size: 1.15rem }
.badge { flex: none; white-space: nowrap }
mark { padding: 0 .1em; border-radius: .2em; background: var(--highlight); color: var(--foreground) }
.hit blockquote { margin: 0; padding-inline-start: .75rem; border-inline-start: 3px solid var(--success) }

/* Wordings */
q { font-family: var(--font-heading); font-size: 1.05em; font-style: italic }
textarea.one-line { min-height: 0; resize: none }
.thanks { padding-top: .75rem; border-top: 1px solid var(--border); --gap: .5rem; flex-basis: 100% }
aside.stack { --gap: 1.75rem }
aside.stack > * { --gap: .75rem }
aside h2 { font-size: 1.05rem }
.extra-titles { margin: 0 }
.extra-titles li { display: flex; gap: .25rem; align-items: center }
.extra-titles button { flex: none; margin-block: -.25rem; margin-inline-end: -.5rem }

/* Moderating */
.queues { --column-width: 24rem; align-items: start }
.proposal { gap: .6rem }
.queues q { font-size: 1.15rem }
.queues .end { --gap: .25rem }
.flagged, .leads-to { display: flex; gap: .5rem; align-items: baseline }
.leads-to { color: var(--muted-foreground) }
.leads-to svg { flex: none; align-self: start; margin-top: .15rem }
.picker { width: 38rem }
.picker .card { --gap: .4rem; padding: .75rem 1rem }
/* Long text scrolls by itself. Otherwise the dialog would open at its buttons, past the start. */
dialog.confirm p { max-height: 60dvh; overflow-y: auto; white-space: pre-line; overflow-wrap: anywhere }
.option-title { flex: 1 }
td .thread-title { display: block; padding-block: .4rem }
.miss-bar { display: inline-flex; vertical-align: middle; gap: .5rem; align-items: center }
.miss-bar meter { width: 5rem }
.miss-bar strong { min-width: 2ch }
