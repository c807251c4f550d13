@import "stet/look";

/* Sinopia, the red earth in which a fresco is first drawn, is too close to the color of a warning.
   So the app is in ultramarine, on lime plaster, and red is kept for harm. */
@palette { color: #2f4f9e; gray: warm }

:root {
  --font-heading: "Iowan Old Style", "Palatino Linotype", Palatino, Georgia, serif;
  --radius: 0.5rem;
  --background: light-dark(#faf7f1, #1b1917);
  --grime: #3a3023;
}

h1 { font-size: 2rem; font-weight: 600 }
h2 { font: 600 1.35rem/1.25 var(--font-heading); letter-spacing: 0 }
h1, h2, h3, p { overflow-wrap: anywhere }
main > section { border-top: 1px solid var(--border) }

/* These are spaced by their gaps. */
:is(.card, .card > form, .form-dialog form, .reports > li, .entrance > aside, .alert) > * { margin-block: 0 }

/* ## The frame */

.brand { font-family: var(--font-heading); font-size: 1.25rem }

/* A square of clean color on a sooty wall, which is what a tassello is. */
.logo {
  width: 1.5rem; height: 1.5rem; flex: none;
  border: 0.35rem solid #5b4d3a; border-radius: 0.25rem; background: #6f9be0;
}

.who { height: auto; padding-block: 0.25rem; text-align: start }
.who strong, .who small { display: block; line-height: 1.2 }
.who small { color: var(--muted-foreground); font-weight: 400 }
@media (width < 64rem) { .who .wide-only { display: none } }
.form-dialog { width: 32rem }
.recipe { padding: 0.5rem 0.75rem; border-radius: var(--radius); background: var(--muted); overflow-wrap: anywhere }
.recipe p { margin: 0 }

/* ## Parts of several screens */

.cards { display: grid; gap: 1rem; grid-template-columns: repeat(auto-fill, minmax(min(21rem, 100%), 1fr)) }
.cards > .card { display: flex; flex-direction: column; gap: 0.6rem }
.cards > .card > footer { margin-top: auto }

.columns { align-items: start }
.pair { display: grid; gap: 1rem; grid-template-columns: 1fr 1fr }
.trail { display: flex; margin-bottom: 0.4rem; flex-wrap: wrap; gap: 0.4rem; color: var(--muted-foreground) }
.trail a { color: inherit }

.with-aside { display: grid; gap: 1.25rem; grid-template-columns: minmax(0, 1fr) 22rem; align-items: start }
@media (width < 60rem) { .with-aside { grid-template-columns: minmax(0, 1fr) } }

.facts { display: grid; align-items: baseline; gap: 0.5rem 1rem; grid-template-columns: auto 1fr; margin: 0 }
.facts dt { color: var(--muted-foreground); font-weight: 400 }
.facts dd { margin: 0; overflow-wrap: anywhere }

/* Text that someone has typed keeps its line breaks. */
.typed { white-space: pre-line; max-width: 46rem }

/* ## Swatches and ratings */

.swatch { display: block; flex: none; width: 2rem; height: 2rem; border-radius: 3px; overflow: hidden; box-shadow: 0 0 0 1px var(--border) }
.swatch > span { display: block; height: 100%; background: var(--grime); mask: url(./plaster.svg) }
.swatch.unrated { border: 1px dashed var(--input); box-shadow: none }
.swatch.unrated > span { background: var(--muted); mask: none }

.scale { display: grid; gap: 0.75rem; grid-template-columns: repeat(4, 1fr) }
.scale button {
  display: flex; flex-direction: column; align-items: start; justify-content: start; gap: 0.15rem;
  padding: 0.6rem; border: 1px solid var(--border); border-radius: var(--radius); text-align: start;
}
.scale button:hover { border-color: var(--input) }
.scale button[aria-pressed=true] { border-color: var(--ring); box-shadow: 0 0 0 1px var(--ring); background: var(--selected) }
.scale .swatch { width: 100%; height: 4rem; margin-bottom: 0.4rem }
.scale small { color: var(--muted-foreground) }
.rating-grid :is(th, td) { padding-inline: 0.6rem }
@media (width < 40rem) { .scale { grid-template-columns: 1fr 1fr } }

/* ## The ladder of durations */

.ladder { display: grid; gap: 0.5rem; grid-template-columns: repeat(auto-fill, minmax(min(9rem, max(7rem, 15%)), 1fr)); margin: 0; padding: 0; list-style: none }
.rung { display: flex; flex-direction: column; gap: 0.1rem; margin: 0; padding: 0.5rem; border-radius: var(--radius) }
.rung strong { font: 600 1.35rem var(--font-heading) }
.rung small, .rung .verdict, .rung a { color: var(--muted-foreground) }
.sample { position: relative; margin-bottom: 0.35rem }
.sample .swatch { width: 100%; height: 4.5rem }
.sample > svg {
  position: absolute; z-index: 1; inset: 0.35rem 0.35rem auto auto; width: 1.5rem; height: 1.5rem;
  padding: 0.25rem; border-radius: 50%; background: var(--card);
}

.rung.finding { background: var(--success-soft); box-shadow: inset 0 0 0 2px var(--success-mark) }
.rung.finding :is(.verdict, svg) { color: var(--success); font-weight: 600 }
.rung:is(.harmed, .ruled_out) { background: var(--destructive-soft) }
.rung:is(.harmed, .ruled_out) :is(.verdict, svg) { color: var(--destructive); font-weight: 600 }
.sample:is(.harmed, .ruled_out)::after {
  content: ""; position: absolute; inset: 0; border-radius: 3px;
  background: repeating-linear-gradient(135deg, #c8321f 0 2px, #ffffff80 2px 13px);
}

.votes, .dots, .patch-links { display: flex; flex-wrap: wrap; align-items: center; gap: 0 0.4rem }
.votes { margin-top: auto }
.dots { gap: 3px }
.dots:empty { display: none }
.dots i { width: 10px; height: 10px; border: 1.5px solid var(--input); border-radius: 50% }
.dots .yes { border-color: var(--success-mark); background: var(--success-mark) }
@media (width < 40rem) { .ladder { grid-template-columns: 1fr 1fr } }

/* ## Reports of harm */

.reports { display: grid; gap: 0.75rem; margin: 0; padding: 0; list-style: none }
.reports > li {
  display: grid; gap: 0.3rem; margin: 0; padding: 0.75rem 1rem;
  border-inline-start: 3px solid var(--destructive); border-radius: 3px; background: var(--destructive-soft);
}
.reports h3 { font: 600 1rem var(--font-sans); letter-spacing: 0; color: var(--destructive) }
.reports > .withdrawn { border-color: var(--input); background: var(--muted) }
.reports > .withdrawn h3 { color: var(--muted-foreground); text-decoration: line-through }
.alert.struck-out { display: grid; gap: 0.2rem }
.struck { display: block; color: var(--warning) }
tr:has(.struck) .badge.success { color: var(--muted-foreground); background: var(--secondary) }
.retraction strong { font-weight: 600 }

/* ## Treatments */

.treatment { --tone: var(--muted-foreground); display: grid; gap: 0.4rem; border-color: var(--tone); background: var(--muted) }
.treatment > footer { justify-content: start }
:is(.treatment, .standing).approved { --tone: var(--success); background: var(--success-soft) }
:is(.treatment, .standing).halted { --tone: var(--destructive); background: var(--destructive-soft) }
:is(.treatment, .standing):is(.lapsed, .unconfirmed) { --tone: var(--warning); background: var(--warning-soft) }
.crossed-out { text-decoration: line-through; text-decoration-thickness: 1px }
.standing { display: flex; align-items: center; gap: 0.4rem; color: var(--tone); font-weight: 700 }
.proposal { font: 600 1.15rem var(--font-heading) }
.sign-off form { gap: 0.75rem }
.news { display: grid; gap: 0.6rem; justify-items: start }
.caution { font-weight: 600 }

/* What the server draws is unconfirmed until the script starts. That's usually at once, and a
   warning that flashed at every load would soon be ignored. */
.starting :is(.unconfirmed, .unconfirmed + .caution) { animation: held-back 2s step-end }
@keyframes held-back { from { opacity: 0 } }

.sheet td { vertical-align: baseline }
.sheet .lines { display: grid; gap: 0.15rem; line-height: 1.4; max-width: 28rem; padding-block: 0.25rem }
.sheet .lines small { color: var(--muted-foreground) }
.sheet .lines p { max-width: 15rem; margin: 0; font-size: 0.9em; font-weight: 400 }
.sheet .standing { width: fit-content; padding: 0.1rem 0.5rem; border-radius: 0.3rem }

/* ## Cleanings */

/* The same solid red in light and dark, which nothing else in the app has. */
.alarm, .running > .urgent { background: #b3200e; color: #fff }
.alarm {
  position: sticky; top: 3.5rem; z-index: 5; display: flex; align-items: center; gap: 0.6rem; max-width: none;
  padding: 0.75rem 1rem; border-radius: var(--radius); box-shadow: 0 0 0 2px var(--background), 0 4px 14px #0005;
  font-size: 1.15rem; font-weight: 700; line-height: 1.25;
}
.alarm > svg { flex: none; width: 1.75rem; height: 1.75rem }
.alarm > span { display: -webkit-box; -webkit-box-orient: vertical; -webkit-line-clamp: 3; overflow: hidden }

/* A dialog hides the list of running cleanings, so its bar scrolls if it has too many places. */
dialog > .alarm { top: -1.5rem; margin: 0 0 1rem }
dialog > .alarm > span { display: block; max-height: 30dvh; overflow-y: auto }
dialog:has(> .alarm) { scroll-padding-top: 7rem }

.running { display: grid; gap: 0.75rem; padding: 0; list-style: none }
.running + header { margin-top: 2rem }
.running > li {
  display: flex; flex-wrap: wrap; align-items: center; gap: 0.75rem; margin: 0; padding: 1rem;
  border-radius: var(--radius); background: var(--selected);
}
.running > li > div { flex: 1 1 18rem; min-width: 0 }
.running button { min-width: 8rem; min-height: 2.75rem; background: var(--card); color: var(--foreground) }
.running :is(h2, p, a) { margin: 0; color: inherit }
.running strong { font-size: 2rem; font-weight: 800; line-height: 1.15 }
.running .reason { margin-bottom: 0.6rem }
.running :is(.reason, .due) { font-weight: 600 }

.stamp { display: inline-grid; line-height: 1.3 }

.figures { display: grid; gap: 0.75rem; margin: 0; padding: 0; list-style: none }
.figures > li { display: grid; margin: 0; padding-inline-start: 0.75rem; border-inline-start: 3px solid var(--border); overflow-wrap: anywhere }
.figures > li:last-child { border-color: var(--ring) }
.figures p { margin: 0 }

/* ## The first screen */

@media (width < 40rem) {
  .totals { display: grid; gap: 0.5rem; grid-template-columns: repeat(5, 1fr) }
  .totals:has(.unconfirmed) { grid-template-columns: repeat(3, 1fr) }
  .totals > div { display: flex; flex-direction: column; justify-content: space-between }
  .totals dt { font-size: 0.75rem; white-space: normal }
}

.area-card { position: relative; border-top-width: 0.5rem }
.area-card:hover { box-shadow: 0 2px 12px #0002 }
.area-card > header { display: flex; flex-wrap: nowrap; align-items: start; justify-content: space-between; gap: 0.75rem }
.area-card h3 { font: 600 1.2rem var(--font-heading) }
.area-card h3 a { color: inherit; text-decoration: none }
.area-card h3 a::after { content: ""; position: absolute; inset: 0 }
.area-card hgroup { flex: 1; min-width: 0 }
.area-card .badge { flex: none }
.area-card > .treatment { gap: 0; justify-content: start; margin-top: auto; padding: 0.5rem 0.75rem; border-radius: var(--radius) }
.area-card > .treatment p { margin: 0.25rem 0 0; font-size: 0.9em }

.trial-line { display: grid; gap: 0.35rem 0.75rem; grid-template-columns: 1fr auto; padding-top: 0.6rem; border-top: 1px solid var(--border) }
.chips { display: flex; flex-wrap: wrap; gap: 0.4rem; grid-column: 1 / -1 }
.chips .swatch { width: 2.25rem; height: 1.5rem }
.chips .finding { border-radius: 3px; outline: 2px solid var(--success-mark); outline-offset: 1px }

/* ## Photographs */

.thumbnails { display: grid; gap: 0.5rem; grid-template-columns: 1fr 1fr }
.thumbnails button { padding: 0 }
.thumbnails img { display: block }
.thumbnails :is(img, .awaited) { width: 100%; aspect-ratio: 4 / 3; object-fit: cover; border-radius: 3px }
.awaited { display: grid; place-items: center; color: var(--muted-foreground) }
.thumbnails .awaited { background: var(--muted) }
.viewer { width: min(60rem, 100%); max-width: 96vw }
.viewer :is(img, .awaited) { width: 100%; height: 68dvh; object-fit: contain }
.viewer > .row { margin-top: 0.75rem }

/* ## A conservator's round */

.stop { --gap: 0.5rem; border-inline-start-width: 0.5rem }

/* ## Signing in */

.entrance { display: grid; min-height: 100dvh; grid-template-columns: 1fr 1fr }
.entrance > main { justify-content: center; width: 100%; max-width: 28rem; margin: auto; padding: 2rem }
.entrance > aside {
  display: flex; flex-direction: column; justify-content: center; gap: 1.5rem;
  padding: clamp(1.5rem, 6vw, 5rem); background: #2b241b; color: #e9dfcc;
}
.entrance .brand { display: flex; align-items: center; gap: 0.6rem; color: inherit; text-decoration: none }
.motto { font-family: var(--font-heading); font-size: clamp(1.6rem, 4vw, 3rem); line-height: 1.1; color: #fff }
.cleaning-strip { display: flex; gap: 0.6rem; max-width: 26rem }
.cleaning-strip span { flex: 1; aspect-ratio: 1; border: 1px dashed #e9dfcc80; background: #3f72b0 }
.cleaning-strip span:nth-child(1) { background: #3b3a37 }
.cleaning-strip span:nth-child(2) { background: #3c4b5d }
.cleaning-strip span:nth-child(3) { background: #3d5c83 }
.cleaning-strip span:nth-child(4) { outline: 2px solid #fff; outline-offset: 2px }
.cleaning-strip span:nth-child(5) { background: repeating-linear-gradient(135deg, #c8402f 0 3px, #7d9cc4 3px 11px) }

@media (width < 48rem) {
  .entrance { grid-template: auto 1fr / 1fr }
  .entrance > aside { gap: 1rem }
  .entrance > main { margin-top: 0; padding: 1.5rem }
}

.sign-in { width: 100%; max-width: 24rem; margin-inline: auto }
.signed-out { visibility: hidden }
.sign-in-again { width: 26rem; border: 0; background: none; box-shadow: none }
.sign-in-again[open] { display: grid; gap: 1rem }
.sign-in-again > .row { order: -1 }
.sign-in-again::backdrop { background: var(--background) }
