@import "stet/look";

@palette { color: #274c8f; gray: warm }

:root {
  --font-heading: "Iowan Old Style", "Palatino Linotype", Charter, Georgia, serif;

  /* The three parts of a range's bar. They differ in lightness and pattern as well as in hue. */
  --passed: light-dark(#274c8f, #8fb2f2);
  --failed: light-dark(#d9d4cb, #4a4741);
  --unknown-tint: light-dark(#fbe7b8, #5c4514);
  --unknown-line: light-dark(#e0a526, #d9a53a);
  --unknown: repeating-linear-gradient(135deg, var(--unknown-line) 0 2px, var(--unknown-tint) 2px 7px);
}

/* These hold names that people type, which may be one long word. */
hgroup, .year-classes a, .publishing { overflow-wrap: anywhere }

.own-account { display: flex; align-items: center; gap: .5rem; color: inherit; text-decoration: none }

.sign-in { width: 100%; max-width: 24rem; margin-inline: auto }
.signed-out { visibility: hidden }
.sign-in-again { width: 26rem; border: 0; background: none; box-shadow: none }
.sign-in-again[open] { display: grid; gap: 1rem }
.sign-in-again > .row { order: -1 }
.sign-in-again::backdrop { background: var(--background) }

.field-pair { display: grid; grid-template-columns: repeat(auto-fit, minmax(10rem, 1fr)); gap: 1rem }

.cards { display: grid; grid-template-columns: repeat(auto-fill, minmax(min(21rem, 100%), 1fr)); gap: 1.25rem }

/* A class's link covers its whole card. */
.class-card { position: relative; display: flex; flex-direction: column; gap: .85rem }
.class-card .card-foot { margin-top: auto }
.class-card:hover { border-color: var(--primary) }
.class-card h2 a { color: inherit; text-decoration: none }
.class-card h2 a::after { content: ""; position: absolute; inset: 0 }

dialog.roomy { width: 38rem }
.pasted { min-height: 9rem; max-height: 40vh }
.preview { max-height: 8rem; overflow: auto; font-size: .875rem }
.namesakes ul { display: grid; gap: .5rem; overflow-wrap: anywhere; margin: 0; padding: 0; list-style: none }
.contact-links { display: inline-grid; font-size: .875rem; line-height: 1.4 }
.contact-links a:not(:hover), .student-name:not(:hover) { text-decoration: none }
td .contact-links { padding-block: .3rem }
.student-name { color: var(--foreground); font-weight: 600 }

.roster { --gap: .75rem }
.roster tr:has(.tick :checked) { --row-background: color-mix(in srgb, var(--primary) 10%, var(--background)) }
.with-tick { display: grid; grid-template-columns: max-content minmax(0, 1fr); align-items: center; justify-items: start }
.tick-bar { --gap: 0 }
.tick-bar span { margin-inline-end: .5rem; font-variant-numeric: tabular-nums }

/* The padding is room for a finger, so that a near miss doesn't open the student. */
.tick { display: inline-flex; margin: -.75rem 0 -.75rem -.5rem; padding: .75rem .75rem .75rem .5rem }
.tick input { margin: 0 }

.pass-list { overflow-wrap: anywhere }
.pass-list ul { max-height: 35dvh; overflow: auto; margin: 0 }
.pass-list .to-mark { padding: .5rem 1.75rem; border: 1px solid var(--border); border-radius: var(--radius) }
.pass-list .not-marked { max-height: 15dvh }

.student-sheet { width: 32rem; max-width: 100vw }
.student-sheet[open] { display: grid; gap: 1rem; align-content: start }
.student-sheet .close { position: absolute; inset: 1rem 1rem auto auto }
.student-sheet hgroup { padding-inline-end: 2.5rem }
.student-sheet .contact-links { font-size: 1.05rem }
.student-sheet h3 { margin: 0 }
.draft-email { justify-self: start }
.record { padding-block: 1.25rem; border-block: 1px solid var(--border) }

.outcomes { display: grid; grid-template-columns: 1fr 1fr; gap: .5rem }
.outcome { padding: .6rem .75rem; border: 1px solid var(--border); border-radius: var(--radius); cursor: pointer }
.outcome:hover { background: var(--muted) }
.outcome:has(:checked) { border-color: var(--primary); box-shadow: 0 0 0 1px var(--primary) }
.outcome span { font-weight: 500 }
.outcome small { display: block; color: var(--muted-foreground); font-size: .75rem; font-weight: 400 }

.history { display: grid; gap: 1rem; margin: 0; padding: 0; list-style: none }
.history li { display: grid; gap: .25rem; justify-items: start; padding-inline-start: .85rem; border-inline-start: 2px solid var(--border) }
.history p { margin: 0; overflow-wrap: anywhere; white-space: pre-line }

.figures { --figure-size: 3.5rem; --bar-height: 1.75rem }
.counts { grid-template-columns: repeat(auto-fit, minmax(5.75rem, 1fr)) }
.working, .advice { font-size: .875rem }
.swatch { display: inline-block; width: .7rem; height: .7rem; margin-inline-end: .4rem; border-radius: 2px; print-color-adjust: exact }
.swatch.passed { background: var(--passed) }
.swatch.unknown { background: var(--unknown) }
.swatch.failed { background: var(--failed) }
.swatch.absent { border: 1px dashed var(--muted-foreground) }

.class-overview { display: grid; gap: 1.25rem }
@media (min-width: 60rem) { .class-overview.with-aside { grid-template-columns: minmax(0, 1fr) 22rem } }
.publishing { align-content: start; justify-content: stretch }
.on-show strong { font: 600 1.5rem var(--font-heading) }
.past-ranges { max-height: 12rem; overflow: auto; font-size: .875rem }

main.reading { max-width: 50rem; margin-inline: auto }
.masthead { padding-block: 1.5rem 1rem }
.masthead h1 { font-size: clamp(2rem, 6vw, 3rem); line-height: 1.1 }
.masthead h1 + p { margin-top: 1rem; font-size: 1.1rem }
.published { display: grid; --bar-height: 1.4rem; --figure-size: 2.5rem }
.published-heading { display: flex; flex-wrap: wrap; gap: .5rem 1rem; align-items: center; justify-content: space-between }
.basis { max-width: none; margin: 0 }
.basis strong { color: var(--foreground) }
.group-note { margin-block: 1.5rem .75rem }
.method { display: grid; grid-template-columns: repeat(auto-fit, minmax(12rem, 1fr)); gap: 1.25rem }
.method > div { display: block }
.method dt { color: var(--foreground); font-weight: 600 }
.method dd { margin: .25rem 0 0; color: var(--muted-foreground) }
.masthead .school-name { color: var(--primary-text); font-weight: 600; letter-spacing: .06em; text-transform: uppercase }

.settings { max-width: 32rem }
.person { display: inline-grid; padding-block: .4rem; font-weight: 600 }
.person small { color: var(--muted-foreground); font-weight: 400 }

.timeline { --bar-height: .8rem; display: grid; gap: .3rem; margin: 0; padding: 0; font-size: .875rem; list-style: none }
.timeline li { display: grid; grid-template-columns: 3.5rem 1fr 4.5rem; gap: .5rem; align-items: center; margin: 0 }
.timeline .number { text-align: end }
