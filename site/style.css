@import "stet/look";

@palette { color: #0e6b7d; gray: warm }

:root { --font-heading: "Iowan Old Style", Charter, Georgia, "DejaVu Serif", serif }

/* The frame */
.brand { display: inline-flex; align-items: center; gap: 0.5rem; font: 600 1.1rem var(--font-heading); color: var(--foreground); text-decoration: none }
.shell .brand svg { color: var(--primary-foreground) }
.brand svg { color: var(--primary-text) }
.account { justify-content: space-between }
.account a { color: var(--muted-foreground); text-decoration: none }
.narrow-form { max-width: 28rem }
.title { font-weight: 600 }
.reference { display: block; max-width: 10rem; font-weight: normal; white-space: normal; overflow-wrap: anywhere }
.row-buttons { display: inline-flex; gap: 0.25rem; vertical-align: middle }
.row-buttons > button { margin-inline: 0 }
.stats dt + dd { font-size: clamp(1.2rem, 0.9rem + 1vw, 1.8rem); white-space: normal; overflow-wrap: anywhere }
main > .stats { margin-block: 1.75rem 1.25rem }
main > header + .stats { margin-block-start: 0 }
section > h2 + :is(.tiles, .strip, .outcomes) { margin-block-start: 1rem }

/* Signing in */
.welcome { display: grid; grid-template-columns: repeat(auto-fit, minmax(min(20rem, 100%), 1fr)); gap: 2.5rem 4rem; align-content: center; align-items: center; min-height: 100dvh; max-width: 60rem; margin-inline: auto; padding: 1.5rem }
.welcome h1 { font-size: clamp(2rem, 5vw, 3.2rem); line-height: 1.1 }
.welcome h1 + p { font-size: 1.15rem; color: var(--muted-foreground) }
.sign-in { width: 100%; max-width: 24rem; margin-inline: auto }
.signed-out { visibility: hidden }
.sign-in-again { width: 26rem; border: 0; background: none; box-shadow: none }
.sign-in-again[open] { display: grid; gap: 1rem }
.sign-in-again > .row { order: -1 }
.sign-in-again::backdrop { background: var(--background) }
fieldset[name=code] { display: contents }

/* Forms */
.form-dialog { width: 36rem }
.form-dialog > h2 { margin-block-end: 1rem }
.fields { display: grid; grid-template-columns: repeat(auto-fit, minmax(min(13rem, 100%), 1fr)); gap: 1rem }
.prose { max-width: 44rem; white-space: pre-line; overflow-wrap: anywhere }
.donor-field { display: grid; grid-template-columns: 1fr auto; gap: 0.5rem; align-items: start }
.donor-field input, .merge-choice input { width: 100% }
.donor-field > button { margin-block-start: 1.6rem }

/* Bars and tiles. Stripes mean that something is still a draft. */
.bar, .strip { position: relative; display: flex; height: 0.5rem; overflow: hidden; border-radius: 1rem; background: var(--border) }
.bar .released { background: var(--primary) }
.bar .draft, .draft.paint-0 { --paint: var(--primary) }
.bar .draft, .strip > .filled.draft, .tiles > .filled.draft { --stripes: repeating-linear-gradient(135deg, var(--paint) 0 2px, color-mix(in srgb, var(--paint) 30%, transparent) 2px 5px); background: var(--stripes) }
.strip { height: 1.75rem; border-radius: 0.3rem }
.strip > span { position: absolute; inset-block: 0; min-width: 2px }
.tiles { display: flex; flex-wrap: wrap; gap: 3px }
.tiles > span { width: 0.8rem; height: 0.8rem; border-radius: 3px; background: var(--border) }
.tiles.numbered { gap: 5px }
.tiles.numbered > span { display: grid; place-items: center; width: 2.1rem; height: 2.1rem; border-radius: 50%; font-size: 0.8rem; font-weight: 600; color: var(--muted-foreground) }
.tiles > .filled, .tiles.numbered > .filled, .strip > .filled { background: var(--paint); color: var(--background) }
.tiles.numbered > .filled.draft { background: radial-gradient(closest-side, var(--background) 58%, transparent 62%), var(--stripes); color: var(--foreground) }
.bar, .strip, .tiles, .cover { print-color-adjust: exact }
.money-cell { display: inline-grid; gap: 0.2rem; min-width: 6.5rem; padding-block: 0.3rem }
.money-cell .bar { height: 0.35rem }
.bar-key { --gap: 0.5rem; font-size: 0.85rem }
.bar-key .bar { width: 1.75rem }
.bar-key .bar ~ .bar { margin-inline-start: 0.75rem }
.bar-key .bar > span { width: 100% }
.dot { display: inline-block; width: 0.7rem; height: 0.7rem; margin-inline-end: 0.5rem; border-radius: 50%; background: var(--paint) }
.paint-0 { --paint: var(--primary-text) }
.paint-1 { --paint: light-dark(#0e6b7d, #5cc3d6) }
.paint-2 { --paint: light-dark(#b45309, #f3b25e) }
.paint-3 { --paint: light-dark(#6d4bc4, #b7a1f5) }
.paint-4 { --paint: light-dark(#3f7d20, #93d06f) }
.paint-5 { --paint: light-dark(#be3a6b, #f293b6) }
.paint-6 { --paint: light-dark(#3457b2, #93aef5) }

/* Reports */
.report, .report-tools { width: 100%; max-width: 54rem; margin-inline: auto }
.report { display: grid; grid-template-columns: minmax(0, 1fr); gap: 2rem }
.report-tools select { width: auto }
.report h3 { font-size: 1.25rem }
.cover { display: grid; gap: 1rem; padding: clamp(1.25rem, 4vw, 2.5rem); border-radius: calc(var(--radius) * 1.5); background: linear-gradient(135deg, #0b4a58, #0e6b7d); color: white }
.cover h2 { margin: 0; font: 600 clamp(1.6rem, 4vw, 2.4rem) / 1.15 var(--font-heading); color: inherit; overflow-wrap: anywhere }
.cover .dateline { color: #c5e8ee }
.cover blockquote { margin: 0; padding-inline-start: 1rem; border-inline-start: 2px solid #7cc4d1; color: inherit }
.cover blockquote footer { margin-block-start: 0.5rem; color: #c5e8ee }
.project-card { display: grid; grid-template-columns: repeat(auto-fit, minmax(min(17rem, 100%), 1fr)); gap: 1.25rem 2.5rem; align-items: start; break-inside: avoid }
.project-card h4 { font-size: 1.1rem }
.claim { color: var(--muted-foreground) }
.claim strong { font: 600 1.6rem var(--font-heading); color: var(--primary-text) }
@media print { .report-tools, .account, .no-print { display: none } }
.draft-sheet { width: min(56rem, 100%); max-width: 100% }
.draft-sheet > .row { margin-block-end: 1rem }

/* Matches for donors' names */
.spots { max-height: 10rem; overflow-y: auto }

/* Importing */
.import-counts dt + dd { font-size: 1.2rem }
.past-imports .wrap { min-width: 5.5rem; overflow-wrap: anywhere }
.column-guide { display: grid; grid-template-columns: auto minmax(0, 44rem); justify-content: start; gap: 0.5rem 1.5rem; margin-block-start: 1rem }
.column-guide dt { font-weight: 600 }
.column-guide :is(dt, dd) { margin: 0 }

/* Merging donors */
.merge-side { display: grid; gap: 0.25rem; align-content: start; overflow-wrap: anywhere }
.merge-side > * { margin: 0 }
.merge-side h3 { font: 0.85rem var(--font-sans) }

/* The overview */
.steps { display: grid; grid-template-columns: repeat(auto-fit, minmax(min(15rem, 100%), 1fr)); gap: 1rem; padding: 0; list-style: none; counter-reset: step }
.steps > li::before { counter-increment: step; content: counter(step); font: 600 2rem var(--font-heading); color: var(--primary-text) }
.steps > li { margin: 0 }
.steps h2 { margin: 0 }
.next-release p { font-weight: 600 }
.outcomes { display: grid; gap: 1.25rem; padding: 0; list-style: none }
.outcomes > li { display: grid; grid-template-columns: 1fr auto; gap: 0.4rem 1rem; align-items: baseline }
.outcomes p { margin: 0 }
.outcomes .claim strong { font-size: 1.2rem }
.outcomes .strip { grid-column: 1 / -1; height: 0.6rem; margin: 0 }
