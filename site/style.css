@import "stet/look";

@palette { color: #1f4e8c; gray: warm }

/* Each kind of work keeps its colors on every screen: one for marks, one for text and one for surfaces. */
.legal { --kind: light-dark(#7456c9, #a48cf0); --kind-text: light-dark(#5537a8, #c6b6fa); --kind-soft: light-dark(#f1edfc, #2a2342) }
.service { --kind: light-dark(#12897f, #3dbfb2); --kind-text: light-dark(#0a625b, #7fdcd2); --kind-soft: light-dark(#e3f5f2, #14312e) }
.upkeep { --kind: light-dark(#cf7a10, #eda545); --kind-text: light-dark(#874b00, #f5c583); --kind-soft: light-dark(#fdf1de, #382914) }

body { background: var(--sidebar) }
.kind-badge { background: var(--kind-soft); color: var(--kind-text) }
.task-actions { --gap: 0.25rem; flex: none }
.reading { width: 100%; max-width: 48rem; margin-inline: auto }
.eyebrow { color: var(--muted-foreground); font-size: 0.75rem; font-weight: 600; letter-spacing: 0.06em; text-transform: uppercase }

.sign-in { width: 100%; max-width: 24rem; margin-inline: auto }
.signed-out { visibility: hidden }
.sign-in-again { width: 26rem; border: 0; background: none; box-shadow: none }
.sign-in-again[open] { display: grid; gap: 1rem }
.sign-in-again > .row { order: -1 }
.sign-in-again::backdrop { background: var(--background) }
.doorstep { padding-block-start: 10vh }
.motif { display: grid; grid-template-columns: 3fr 4fr 3fr; gap: 3px; font-size: 0.75rem; font-weight: 600 }
.motif span { padding-block-start: 0.25rem; border-block-start: 0.5rem solid var(--kind); color: var(--kind-text) }
