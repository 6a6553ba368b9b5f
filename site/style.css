@import "stet/look";

/* Prussian blue on warm paper, which leaves red, amber and green to say how a field stands. */
@palette { color: #24507a; gray: warm }

:root {
  --font-heading: "Iowan Old Style", "Palatino Linotype", Palatino, Charter, Georgia, serif;
  --radius: 6px;
}

h1 { font-size: 1.9rem; font-weight: 600 }
h2 { font: 600 1.3rem var(--font-heading) }

/* The frame */
.brand { font-family: var(--font-heading); line-height: 1.15; white-space: normal }
.account { flex-wrap: nowrap }
.account > a { display: flex; align-items: center; gap: .6rem; min-width: 0; color: inherit; text-decoration: none }
.account small { display: block; color: var(--muted-foreground); text-transform: capitalize }

/* Signing in */
.entrance { display: grid; grid-template-columns: repeat(auto-fit, minmax(min(100%, 24rem), 1fr)); min-height: 100dvh }
.entrance > header { display: grid; align-content: center; gap: 1rem; padding: 2.5rem 12%; color: #f6f1e7; background: #1b3a59 }
.entrance > header > * { margin: 0 }
.entrance > header svg { width: 3rem; height: 3rem }
.entrance > header h1 { color: inherit; font-size: clamp(2rem, 4vw, 3.2rem); line-height: 1.1 }
.entrance > header p { max-width: 26rem; font-size: 1.1rem }
.entrance > main { place-self: center; width: min(100%, 27rem); padding: 1.5rem }
.sign-in { width: 100%; max-width: 24rem; margin-inline: auto }
.signed-out { visibility: hidden }
.sign-in-again { width: 26rem; border: 0; background: none; box-shadow: none }
.sign-in-again[open] { display: grid; gap: 1rem }
.sign-in-again > .row { order: -1 }
.sign-in-again::backdrop { background: var(--background) }
fieldset[name=code] { display: contents }

/* Forms */
dialog.roomy { width: 36rem; overflow-wrap: anywhere }
textarea.sheet { min-height: 9rem; max-height: 16rem; font-family: var(--font-mono, monospace); font-size: .85rem; white-space: pre }
.picker :is(label > *, input) { width: 100% }
.people .list > li { align-items: center; gap: .5rem }
.batch > * { margin: 0 }
.short-form { max-width: 26rem }
.pair { display: grid; grid-template-columns: repeat(auto-fit, minmax(12rem, 1fr)); gap: .75rem 1rem; align-items: start }

/* Each status has a color, which its badge, its card and its line on the map share. */
.is-unmapped, .is-unused { --ink: var(--muted-foreground); --mark: var(--input); --tint: var(--secondary) }
.is-sent_back, .is-unfilled { --ink: var(--destructive); --mark: var(--destructive); --tint: var(--destructive-soft) }
.is-awaiting, .is-patchy { --ink: var(--warning); --mark: var(--warning-mark); --tint: var(--warning-soft) }
.is-accepted, .is-defaulted { --ink: var(--primary-text); --mark: var(--chart-1); --tint: var(--selected) }
.is-lossless, .is-fed { --ink: var(--success); --mark: var(--success-mark); --tint: var(--success-soft) }
.standing { color: var(--ink); background: var(--tint); font-family: var(--font-sans) }

/* Tables of fields */
.row-link { font-weight: 600 }
td.wrap, .gaps a { overflow-wrap: anywhere }
.shape { display: block; color: var(--muted-foreground); font-weight: 400 }
td .badge + .badge { margin-inline-start: .25rem }

/* One field */
.eyebrow { font-size: .75rem; letter-spacing: .06em; text-transform: uppercase }
.prose, q { white-space: pre-line; overflow-wrap: anywhere }
h1 { overflow-wrap: anywhere }
.facts { display: flex; flex-wrap: wrap; gap: .75rem 3rem }
.facts > div { display: block; max-width: 36rem }
.facts dt { color: var(--muted-foreground); font-size: .8rem }
.facts dd { margin: 0 }
.section-heading { justify-content: space-between }
.section-heading > h2 { margin: 0 }

/* A mapping */
.mapping { display: grid; gap: .9rem; border-inline-start: 4px solid var(--mark) }
.mapping > * { margin: 0 }
.mapping > footer { display: flex; flex-wrap: wrap; justify-content: end; gap: .5rem }
.mapping > footer:empty { display: none }
.mapping > header { position: relative; display: grid; grid-template-columns: minmax(0, 1fr) 1rem minmax(0, 1fr); align-items: start; gap: .5rem 1rem }
.mapping > header > svg { margin-top: 1.3rem; color: var(--muted-foreground) }
.mapping > header > .badge { position: absolute; inset: -.4rem 0 auto auto }
.field-label { display: grid; align-content: start; align-self: stretch; color: inherit; text-decoration: none; overflow-wrap: anywhere }
.field-label small { color: var(--muted-foreground); font-size: .7rem; letter-spacing: .06em; text-transform: uppercase }
.field-label strong { font: 600 1.15rem var(--font-heading) }
.field-label :is(span, i) { color: var(--muted-foreground); font-size: .85rem }
a.field-label:hover strong { text-decoration: underline }
.nowhere strong { color: var(--muted-foreground); font-style: italic; font-weight: 400 }
.proposal q { margin-inline-start: .5rem }
.example { display: grid; grid-template-columns: repeat(auto-fit, minmax(14rem, 1fr)); gap: .75rem 3rem }
.example > div { display: flex; flex-wrap: wrap; align-content: start; gap: .25rem }
.example dt { flex-basis: 100%; color: var(--muted-foreground); font-size: .8rem }
.example dd { margin: 0; padding: .25rem .6rem; border: 1px solid var(--border); border-radius: 3px; background: var(--background); font: 1rem/1.4 var(--font-heading); overflow-wrap: anywhere }
.example del { color: var(--destructive); background: var(--destructive-soft) }
.losses { display: grid; gap: .5rem; margin: 0; padding: 0; list-style: none }
.losses:empty { display: none }
.losses > li { display: grid; grid-template-columns: auto 1fr auto; align-items: start; gap: .25rem .75rem; margin: 0; padding: .7rem .9rem; border-radius: var(--radius); background: var(--warning-soft) }
.losses p { max-width: none; margin: 0; overflow-wrap: anywhere }
.losses > li > button { margin-block: -.2rem }
.losses > li > svg { margin-top: .2rem; color: var(--warning) }
.losses > li.accepted { background: var(--muted) }
.losses > li.accepted > svg { color: var(--muted-foreground) }
.losses > li > .all-terms { grid-column: 2; justify-self: start }
.losses > li > .signed { grid-column: 2 / -1 }
.losses > li > .signed > span { color: var(--primary-text) }
.accept { border: 1px solid var(--warning-mark); background: var(--card) }
.exchange { display: grid; gap: .5rem; padding: .7rem .9rem; border-radius: var(--radius); background: var(--muted) }
.exchange.open { background: var(--destructive-soft) }
.signed > span { font-weight: 600 }
.signed > small { margin-inline-start: .5rem; color: var(--muted-foreground) }
.signed > q { display: block }

@media (max-width: 48rem) {
  .losses > li { grid-template-columns: auto 1fr }
  .losses > li > button { grid-column: 2; margin-block: .25rem 0; justify-self: start }
  .mapping > header > .badge { position: static; grid-area: 1 / 1 / auto / -1; justify-self: start }
}

/* The history */
.timeline { display: grid; margin: 0; padding: 0; list-style: none }
.timeline > li { display: grid; grid-template-columns: auto 1fr auto; gap: 0 .75rem; margin: 0; padding-block: .6rem; overflow-wrap: anywhere }
.timeline > li + li { border-top: 1px solid var(--border) }
.timeline > li > svg { box-sizing: content-box; width: .9rem; height: .9rem; padding: .25rem; border-radius: 50%; color: var(--ink, var(--muted-foreground)); background: var(--tint, var(--secondary)) }
.timeline p { margin: 0 }
.columns .timeline > li > small { grid-area: 2 / 2 }
.did-accepted, .did-approved { --ink: var(--primary-text); --tint: var(--selected) }
.did-sent_back { --ink: var(--destructive); --tint: var(--destructive-soft) }
.did-canceled, .did-withdrew, .did-canceled_approval, .did-withdrew_approval { --ink: var(--warning); --tint: var(--warning-soft) }

@media (max-width: 48rem) {
  .timeline > li > small { grid-area: 2 / 2 }
}

/* The overview */
.progress { display: flex; gap: 3px; height: 1.1rem; overflow: hidden; border-radius: var(--radius); print-color-adjust: exact }
.progress > span { background: var(--mark) }
.tallies { display: grid; grid-template-columns: repeat(auto-fit, minmax(6.5rem, 1fr)); gap: .75rem; padding: 0; list-style: none }
.tallies > li { margin: 0; padding-inline-start: .75rem; border-inline-start: 3px solid var(--mark) }
.tallies a { display: grid; color: var(--muted-foreground); text-decoration: none }
.tallies a:hover { color: var(--foreground) }
.tallies strong { color: var(--foreground); font: 600 1.7rem/1.1 var(--font-heading) }
.loss-summary { padding: 0; list-style: none }
.loss-summary > li { display: grid; grid-template-columns: auto 10.5rem 1fr; align-items: baseline; gap: .4rem .6rem; margin: 0; padding-block: .6rem }
.loss-summary > li + li { border-top: 1px solid var(--border) }
.loss-summary > li > svg { align-self: start; margin-top: .2rem; color: var(--muted-foreground) }
.loss-summary .category { color: inherit; font-weight: 600 }
.loss-summary .row { --gap: .35rem; min-width: 0 }
.loss-summary .badge { max-width: 100%; height: auto; white-space: normal; overflow-wrap: anywhere }
.loss-summary a:not(:hover) { text-decoration: none }
.notice { display: flex; flex-wrap: wrap; align-items: center; justify-content: space-between; gap: .5rem 1rem }
.steps { display: grid; grid-template-columns: repeat(auto-fit, minmax(14rem, 1fr)); gap: 1rem; padding: 0; list-style: none; counter-reset: step }
.steps > li { display: grid; align-content: start; gap: .5rem; margin: 0; counter-increment: step }
.steps > li > * { margin: 0 }
.steps > li::before { content: counter(step); color: var(--primary-text); font: 600 2rem/1 var(--font-heading) }

@media (max-width: 48rem) {
  .loss-summary > li { grid-template-columns: auto 1fr }
  .loss-summary .row { grid-column: 2 }
}

/* The map */
.legend { padding: 0; color: var(--muted-foreground); list-style: none; --gap: .4rem 1.25rem }
.legend > li { display: flex; align-items: center; gap: .4rem; margin: 0 }
.legend > li::before { content: ""; width: 1.1rem; height: 4px; border-radius: 2px; background: var(--mark) }
.diagram, .diagram-headings { display: grid; grid-template-columns: minmax(0, 3fr) minmax(0, 2fr) minmax(0, 3fr) }
.diagram-headings > h2 { margin: .75rem 0 0 }
.diagram-headings > :last-child { grid-column: 3 }
.diagram { position: relative; grid-auto-rows: 2.25rem; margin-top: .5rem }
.diagram > a { display: flex; align-items: center; justify-content: space-between; gap: .5rem; margin-block: 2px; padding-inline: .6rem; border: 1px solid var(--border); border-radius: 3px; color: inherit; background: var(--card); text-decoration: none; white-space: nowrap }
.diagram > a:hover { background: var(--tint) }
.diagram > a > span { overflow: hidden; text-overflow: ellipsis }
.diagram > a > small { color: var(--ink) }
.diagram > .old { grid-column: 1; border-right: 4px solid var(--mark) }
.diagram > .new { grid-column: 3; border-left: 4px solid var(--mark) }
.diagram > svg { grid-column: 2; width: 100%; height: 100%; contain: size }
.diagram path { fill: none; stroke: var(--mark); stroke-width: 2; vector-effect: non-scaling-stroke }
.diagram path.dropped { stroke-dasharray: 4 4 }
.diagram path.followed { stroke-width: 4 }
.diagram.following path:not(.followed) { opacity: .25 }

@media (max-width: 48rem) {
  .diagram, .diagram-headings { grid-template-columns: minmax(0, 1fr) 3rem minmax(0, 1fr) }
  .diagram > a > small { display: none }
}
