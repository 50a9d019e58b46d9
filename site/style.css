@import "stet/look";

/* Ketchup, mustard, and the dark brown of a menu board. */
@palette { color: #d13a1a; gray: warm }

:root {
  --radius: 10px;
  --font-size: 15px;
  --mustard: #ffc531;
  --board: #2a1a14;
  --on-board: #fff6e6;
}

h1 { font-weight: 800; letter-spacing: -0.02em }
dialog { width: 28rem }

/* This link can be pressed anywhere on the positioned box that it's in. */
.covering { color: inherit; text-decoration: none }
.covering::after { content: ""; position: absolute; inset: 0 }
.covering:hover { text-decoration: underline }

.brand { display: flex; align-items: center; gap: 0.6rem; font-weight: 800; color: inherit; text-decoration: none }
.logo { display: grid; flex: none; place-items: center; width: 2rem; height: 2rem; border-radius: 0.6rem; background: var(--mustard) }
.logo svg { color: var(--board) }
.shell:not(.side) .account { margin-inline-start: auto }

/* Signing in */
.welcome { display: grid; grid-template-columns: repeat(auto-fit, minmax(min(24rem, 100%), 1fr)); min-height: 100dvh }
.welcome > section { display: grid; align-content: center; gap: 1.25rem; padding: clamp(1.5rem, 5vw, 4.5rem) }
.welcome .muted { text-align: center }
.pitch { background: var(--board); color: var(--on-board) }
.pitch > * { margin: 0 }
.pitch h1 { font-size: clamp(2rem, 4.5vw, 3.5rem); line-height: 1.05; color: var(--mustard) }
.pitch p { max-width: 30rem; font-size: 1.1rem }
.sign-in { width: 100%; max-width: 24rem; margin-inline: auto }
.signed-out { visibility: hidden }
.sign-in-again { width: 26rem; border: 0; background: none; box-shadow: none }
.sign-in-again[open] { display: grid; gap: 1rem }
.sign-in-again > .row { order: -1 }
.sign-in-again::backdrop { background: var(--background) }

/* The frame */
.brand small { overflow: hidden; font-size: 0.8rem; text-overflow: ellipsis; white-space: nowrap }
.shell.side .brand { height: auto; margin-block: 0.4rem }
.to-do { background: var(--mustard); color: var(--board); font-weight: 700 }
.refusal { display: grid; justify-items: center; gap: 1.5rem; padding: 20vh 1.5rem; text-align: center }

/* Crews */
.color-tomato { --crew: #cf3a22 }
.color-mustard { --crew: #a86f00 }
.color-pickle { --crew: #55801f }
.color-mint { --crew: #0c8577 }
.color-blueberry { --crew: #3565d0 }
.color-grape { --crew: #8348c4 }
.color-raspberry { --crew: #c72f7e }
.color-cola { --crew: #7d5540 }
.crew-mark {
  display: inline-grid; place-items: center; flex: none; width: 1.7em; height: 1.7em;
  border-radius: 0.5em; background: var(--crew); color: white; font-weight: 800; line-height: 1;
}
.crew-mark::before { content: attr(data-initial); font-size: 0.9em; text-transform: uppercase }
.crew-cards { display: grid; grid-template-columns: repeat(auto-fill, minmax(17rem, 1fr)); gap: 0.75rem; padding: 0 }
.crew-cards > li { display: flex; align-items: center; gap: 0.25rem; margin: 0; padding: 0.6rem 0.75rem }
.crew-cards strong { flex: 1; margin-inline-start: 0.4rem; overflow-wrap: anywhere }
.swatches { display: flex; flex-flow: row wrap; gap: 0.6rem }
.swatches input { appearance: none; width: 2rem; height: 2rem; border: 0; border-radius: 0.6rem; background: var(--crew) }
.swatches input:checked { box-shadow: 0 0 0 2px var(--popover), 0 0 0 4px var(--foreground) }

/* Tables */
.named { display: inline-flex; align-items: center; gap: 0.6rem }
.two-lines { display: inline-grid; line-height: 1.3 }
.two-lines small { color: var(--muted-foreground); font-weight: 400 }
td dialog { text-align: start; white-space: normal }

/* Shifts */
.report-fields { display: grid; grid-template-columns: repeat(2, minmax(0, 1fr)); gap: 1rem }
@media (min-width: 64rem) { .new-shift .report-fields { grid-template-columns: repeat(4, minmax(0, 1fr)) } }
.new-shift { max-width: none; border-top: 4px solid var(--mustard) }
.new-shift footer { align-items: center; margin: 0; padding: 0; border: 0 }
output { margin-inline-end: auto; font-weight: 600 }

/* A shift that's waiting looks like a kitchen ticket. */
.tickets { display: grid; grid-template-columns: repeat(auto-fill, minmax(min(23rem, 100%), 1fr)); gap: 1rem; padding: 0 }
.ticket { display: flex; flex-direction: column; gap: 0.85rem; margin: 0 }
.ticket > * { margin-block: 0 }
.ticket > header { display: flex; align-items: start; justify-content: space-between; gap: 1rem }
.ticket > header a { color: inherit; text-decoration: none }
.ticket > dl { display: grid; grid-template-columns: repeat(3, 1fr); padding-block: 0.75rem; border-block: 2px dashed var(--border) }
.ticket > dl > div { display: block }
.ticket dt { color: var(--muted-foreground); font-size: 0.85rem }
.ticket dd { margin: 0; font-size: 1.5rem; font-weight: 700; font-variant-numeric: tabular-nums }
.ticket .shift-buttons { justify-content: end; margin-top: auto }
.alert { max-width: none; overflow-wrap: anywhere }

/* Records */
.period { width: auto; max-width: 100% }
.record { display: inline-grid; gap: 0.3rem; width: 13.5rem; max-width: 100%; text-align: start }
.record small { color: var(--muted-foreground); font-variant-numeric: tabular-nums }
.record .record-bar { width: 100%; height: 0.45rem; border-radius: 1rem; background: color-mix(in srgb, currentColor 16%, transparent) }
.record-bar .win { fill: var(--success-mark) }
.record-bar .draw { fill: var(--mustard) }
.results > li { flex-wrap: wrap }
.results a { flex: 1 1 11rem; color: inherit; text-decoration: none }
.results a:hover strong { text-decoration: underline }
.explainer { min-width: min(18rem, 100%) }
.how { display: grid; gap: 0.9rem; padding-inline-start: 1.25rem; color: var(--muted-foreground) }
.how strong, .how ::marker { color: var(--foreground); font-weight: 700 }

/* The standings are on a menu board. */
.board { padding: 0.5rem; border-radius: 1.1rem; background: var(--board); color: var(--on-board); list-style: none }
.board > li {
  position: relative; display: grid; grid-template-columns: 1.75rem auto minmax(0, 1fr) minmax(0, 1.1fr) 7.5rem;
  align-items: center; gap: 0.5rem 1rem; margin: 0; padding: 0.9rem 1.1rem; border-radius: 0.75rem;
}
.board .own { background: #ffffff14 }
.board .place { font-size: 1.4rem; font-weight: 800; text-align: center }
.board .crew-mark { font-size: 1.5rem }
.board .who { display: grid; overflow-wrap: anywhere }
.board strong { font-size: 1.2rem }
.board small { color: #d6c3b2 }
.board .record { width: auto }
.board .record-bar { height: 0.65rem }
.board .percentage { font-size: 2rem; font-weight: 800; font-variant-numeric: tabular-nums; text-align: end }
.board b, .board .first :is(.place, .percentage) { color: var(--mustard) }
@media (max-width: 60rem) {
  .board > li { grid-template-columns: 1rem auto minmax(0, 1fr) auto; column-gap: 0.65rem; padding: 0.75rem }
  .board .crew-mark, .board strong { font-size: 1.1rem }
  .board .percentage { font-size: 1.45rem }
  .board .record { grid-area: 2 / 2 / auto / -1 }
}

/* One crew */
.score { display: flex; flex-wrap: wrap; align-items: center; justify-content: space-between; gap: 1.25rem 3rem; padding: 1.5rem }
.score p { margin: 0 }
.board.score .percentage { color: var(--mustard); font-size: 3.5rem; line-height: 1.15; text-align: start }
.score dl { display: flex; flex-wrap: wrap; gap: 1rem clamp(1.5rem, 4vw, 3rem) }
.score dl > div { display: block }
.score dt { color: #d6c3b2 }
.score dd { margin: 0; font-size: 1.75rem; font-weight: 700 }
.rivalries > li { position: relative; flex-wrap: wrap; gap: 0.6rem; padding: 1rem }
.rivalries a { flex: 1; overflow-wrap: anywhere }
.rivalries b { font-size: 1.2rem }
.rivalries .record { width: 100% }

/* One side of a match */
.side-share { display: inline-grid; gap: 0.3rem; width: min(13rem, 40vw); max-width: 100%; text-align: start }
.side-share small { display: inline; margin-inline-start: 0.3rem; color: var(--muted-foreground) }
.side-share svg { width: 100%; height: 0.45rem; border-radius: 1rem; background: var(--secondary); fill: var(--crew) }

/* Rounds */
.round-summary { display: flex; flex-wrap: wrap; align-items: center; justify-content: space-between; gap: 0.75rem 2rem; overflow-wrap: anywhere }
.round-summary h2 { margin: 0 }
.final { gap: 0.2rem; white-space: normal }
.board .shortfall { color: var(--mustard) }
.gaps-heading { overflow-wrap: anywhere }
.round-buttons { flex-wrap: nowrap; justify-content: end; --gap: 0.25rem }

/* The admin's list */
.restaurants { display: grid; gap: 0.75rem; padding: 0 }
.restaurants > li { position: relative; display: flex; align-items: center; gap: 0.85rem; margin: 0 }
.restaurants > li > button { position: relative; margin-inline-start: auto }
