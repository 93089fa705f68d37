@import "stet/look";

/* The build works out the page's colors, for light and dark, from this terracotta. */
@palette { color: #b4491f; gray: warm }

:root {
  --font-heading: "Iowan Old Style", Charter, "Palatino Linotype", Georgia, serif;
  --radius: 10px;
  --sand: light-dark(#faf5ec, #17120f);
  --private: light-dark(#5b46a8, #b7a6f5);
}

body { background: var(--sand) }
h1, h2, h3, p { overflow-wrap: anywhere }
:is(.sky, .holder, .glance, .offer, .cheer, .preview-bar) :is(h1, h2, h3, p), form > p { margin-block: 0 }
dialog { text-align: start; white-space: normal }
dialog:has(.fields) { width: 34rem }
.narrow > form { max-width: none }
.account { color: inherit; text-decoration: none }

/* Fields or cards side by side, as many as fit. */
.fields { display: grid; gap: 1rem; grid-template-columns: repeat(auto-fit, minmax(min(12.5rem, 100%), 1fr)); align-items: start }
.cards { display: grid; gap: 1rem; grid-template-columns: repeat(auto-fill, minmax(min(19rem, 100%), 1fr)) }

/* An evening sky, with the picture from dunes.stet behind its text. */
.sky { position: relative; isolation: isolate; overflow: hidden; color: #fff; background: linear-gradient(172deg, #272049, #6d2f52 48%, #c65a33 88%, #ee9a4d) }
.sky .dunes { position: absolute; z-index: -1; inset: auto 0 -1px; width: 100%; height: var(--dunes, 4.5rem) }
.sky .sun { position: absolute; z-index: -1; right: 9%; bottom: calc(var(--dunes, 4.5rem) * .4); width: var(--dunes, 4.5rem); aspect-ratio: 1; border-radius: 50%; background: #ffd38a; box-shadow: 0 0 4rem 1rem #ffb35c77 }

/* The top of a race's screens. */
.banner { display: grid; gap: .3rem; padding: 1.5rem 1.75rem 3.25rem; border-radius: calc(var(--radius) * 1.6) }
.banner h1 { font-size: clamp(1.7rem, 4vw, 2.5rem); line-height: 1.1 }
.eyebrow { font-size: .78rem; font-weight: 600; letter-spacing: .08em; text-transform: uppercase; color: #ffd9a6 }
.terms { display: flex; align-items: baseline; gap: .6rem; color: var(--muted-foreground) }
.outline { display: flex; flex-wrap: wrap; gap: 0 1.25rem }
.sections { display: flex; gap: 0 1.5rem; overflow-x: auto; box-shadow: inset 0 -1px var(--border) }
.sections a { padding: .6rem 0; white-space: nowrap; font-weight: 500; color: var(--muted-foreground); text-decoration: none; border-bottom: 2px solid transparent }
.sections a:hover { color: var(--foreground) }
.sections a[aria-current] { color: var(--foreground); border-color: var(--primary) }

/* Cards. */
.race-card { display: block; padding: 0; overflow: hidden; color: inherit; text-decoration: none }
.race-card .sky { --dunes: 2rem; padding: 1.1rem 1.25rem 3.1rem }
.race-card h2 { font-size: 1.35rem }
.welcome > .empty { align-content: start; border: 1px dashed var(--input); border-radius: var(--radius) }
.glance { display: grid; gap: .6rem; padding: 1rem 1.25rem }
.race-card:hover { border-color: var(--primary) }
.pass { display: grid; gap: .9rem; align-content: space-between }
.pass > *, .cheer > * { margin-block: 0 }
.pass.ended { background: none; border-style: dashed; box-shadow: none }
.pass > .row { --gap: .25rem }
.pass > .row > a { margin-inline-end: auto }
.holder { display: grid; grid-template-columns: auto 1fr auto; gap: .75rem; align-items: center; overflow-wrap: anywhere }
.facts { display: flex; flex-wrap: wrap; justify-content: space-between; gap: .5rem 1rem; margin: 0; padding-block: .75rem; border-block: 1px dashed var(--border) }
.facts dt { font-size: .8rem; color: var(--muted-foreground) }
.facts dd { margin: 0; font-weight: 600 }

/* An offer's address wraps, since one that was cut short could pass for another. */
.offer { flex-wrap: wrap }
.offer > div { flex: 1 1 16rem }
.offer > div * { white-space: normal }

/* So does the address under a name. */
.person { min-width: 0; color: var(--foreground); overflow-wrap: anywhere; white-space: normal }
.person > *, .cheer small { display: block }

/* A dashboard. */
.figures { display: grid; grid-template-columns: repeat(4, 1fr); gap: 1rem; margin: 0 }
.figures > div { display: grid; gap: .15rem; align-content: start; padding: 1rem 1.15rem; overflow-wrap: anywhere }
.figures dd { margin: 0 }
.figures dt, .figures .detail { font-size: .85rem; color: var(--muted-foreground) }
.figures .value { font: 600 clamp(1.3rem, 2.6vw, 1.9rem) / 1.25 var(--font-heading) }
.figures > :nth-child(4) { --muted-foreground: var(--primary-foreground); color: var(--primary-foreground); background: var(--primary); border-color: transparent }

/* The next camp has a row to itself, unless there's room for five. */
@media (width < 68rem) { .figures > :nth-child(5) { grid-column: 1 / -1 } }
@media (width >= 68rem) { .figures:has(> :nth-child(5)) { grid-template-columns: repeat(5, 1fr) } }

/* A marker's column sorts by its distance, but reads as a name. */
:is(.splits, .entries, .stages) :is(th, td):first-child { text-align: start }
:is(.splits, .entries, .stages) th:first-child * { flex-direction: row; justify-content: start }
.pace { display: inline-flex; align-items: center; gap: .6rem }
.pace .bar { width: 4.5rem }
.bar { display: block; height: .45rem; border-radius: 1rem; background: var(--muted); overflow: hidden }
.bar > span { display: block; height: 100%; border-radius: inherit; background: var(--primary) }

/* Logging times. */
@media (min-width: 60rem) {
  .log-form { grid-template-columns: 1fr 1fr 1.3fr auto; align-items: start; max-width: none }
  .log-form > hgroup, .log-form > .form-error { grid-column: 1 / -1 }
  .log-form > button { margin-top: 1.6rem }
}
.row-buttons { display: flex; justify-content: end; gap: .25rem }
.row-buttons > button { margin: 0 }
#crew-warning { max-width: none; scroll-margin-bottom: 7rem /* clear of a toast */ }
.own-entries { padding-block: .35rem }
.own-entries > p { margin-block: .5rem 1rem }

/* Private stretches. */
.stretches :is(small, strong, p) { overflow-wrap: anywhere; white-space: normal }
.stretches .alert { margin-block: .5rem 0 }
.combined { display: grid; grid-template-columns: fit-content(40%) 1fr; gap: .9rem 1.25rem; align-items: baseline; margin: 0; overflow-wrap: anywhere }
.combined dd { display: flex; flex-wrap: wrap; gap: .35rem; margin: 0 }
.preview-bar { padding: .9rem 1.1rem; border: 1px dashed var(--private); border-radius: var(--radius); background: #8a68f018 }
.preview-bar strong { color: var(--private) }
.private { padding: .15rem .55rem; border-radius: .4rem; font-size: .85rem; color: var(--private); background: #8a68f022 }

/* Cheers. */
.cheer { display: grid; gap: 1rem; align-content: space-between }
.cheer > p { font: italic 1.2rem / 1.45 var(--font-heading); white-space: pre-line }
.cheer-form, .cheer-form textarea { width: 100%; max-width: none }

/* The course. */
.course { max-width: 44rem }
.markers { display: grid; gap: .5rem }
.marker { display: grid; grid-template-columns: 1fr 6.5rem auto; gap: .5rem; align-items: start }
.marker input:not([type=checkbox]) { width: 100%; min-width: 0 }
.camp-fields { grid-column: 1 / -1; display: flex; flex-wrap: wrap; gap: .4rem 1.25rem; align-items: center; margin-bottom: .5rem }
.camp-fields > div > label { display: flex; align-items: baseline; gap: .5rem }

/* Signing in. */
.doorway { display: grid; grid-template-columns: 1.2fr 1fr; min-height: 100dvh }
.doorway > aside { --dunes: 11rem; display: grid; align-content: center; gap: 1rem; padding: 3rem 10% 14rem; font-size: 1.2rem }
.doorway .slogan { text-wrap: balance; font: 600 clamp(2rem, 4.5vw, 3.6rem) / 1.1 var(--font-heading) }
.doorway > main { place-self: center; width: min(26rem, 100%); padding: 1.5rem 1rem }
.signed-out { visibility: hidden }
.sign-in-again { width: 26rem; border: 0; background: none; box-shadow: none }
.sign-in-again[open] { display: grid; gap: 1rem }
.sign-in-again > .row { order: -1 }
.sign-in-again::backdrop { background: var(--background) }
fieldset[name=code] { display: contents }

@media (max-width: 48rem) {
  .sky { --dunes: 2.75rem }
  .banner { padding: 1.1rem 1.1rem 3.25rem }
  .sections { gap: 0 .75rem; justify-content: space-between }
  .figures { grid-template-columns: 1fr 1fr; gap: .6rem }
  .combined { grid-template-columns: 1fr; gap: .35rem }
  .combined dd + dt { margin-top: .6rem }
  .doorway { grid-template: auto 1fr / 1fr }
  .doorway > aside { --dunes: 3.5rem; padding: 2rem 1.25rem 5.5rem; font-size: 1rem }
  .doorway > main { align-self: start }
}
