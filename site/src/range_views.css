p { margin: 0 }
.range-figure { font: 600 var(--figure-size, 2.25rem)/1 var(--font-heading); font-variant-numeric: lining-nums }

.range-bar { position: relative; direction: ltr; print-color-adjust: exact }
.range-bar.has-target { padding-bottom: 1.4rem }
.track { display: flex; height: var(--bar-height, 1rem); overflow: hidden; border-radius: 4px }
.part.passed { background: var(--passed) }
.part.unknown { background: var(--unknown) }
.part.failed { background: var(--failed) }

/* The label hangs on whichever side of the target's line has more room. */
.target { position: absolute; top: -.25rem; bottom: 0; width: 2px; margin-left: -1px; background: var(--foreground) }
.target span { position: absolute; right: .45rem; bottom: -.15rem; font-size: .75rem; white-space: nowrap }
.target.early span { right: auto; left: .45rem }

.verdict { font-weight: 600 }

.strip { --figure-size: 1.35rem; --bar-height: .6rem; display: flex; gap: 1rem; overflow-x: auto }
.strip a { display: grid; flex: 1 0 17rem; grid-template-columns: 1fr auto; gap: .6rem; align-items: baseline; max-width: 26rem; padding: .85rem 1rem; color: inherit; text-decoration: none }
.strip a:hover { border-color: var(--primary) }
.strip .range-bar { grid-column: 1 / -1 }
.strip-name { overflow: hidden; font-weight: 500; text-overflow: ellipsis; white-space: nowrap }
