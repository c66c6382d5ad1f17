@import "stet/look";

@palette { color: #1f4e8c; gray: warm }

/* Each kind of work keeps its colors on every screen. */
.legal {
  --kind: light-dark(#7456c9, #a48cf0);
  --on-kind: light-dark(#fff, #190f38);
  --kind-soft: light-dark(#f1edfc, #252038);
  --kind-text: light-dark(#5537a8, #c6b6fa);
}

.service {
  --kind: light-dark(#0f8278, #3dbfb2);
  --on-kind: light-dark(#fff, #052824);
  --kind-soft: light-dark(#e3f5f2, #142b29);
  --kind-text: light-dark(#0a625b, #7fdcd2);
}

.upkeep {
  --kind: light-dark(#e39321, #eda545);
  --on-kind: #2e1a00;
  --kind-soft: light-dark(#fdf1de, #302414);
  --kind-text: light-dark(#874b00, #f5c583);
}

html { background: var(--sidebar) }

/* A dialog inherits from wherever it's written, which may be a table's cell. */
dialog { overflow-wrap: anywhere; text-align: start; white-space: normal }

.kind-badge { background: var(--kind-soft); color: var(--kind-text) }
tr > :first-child .kind-badge { margin-inline: 0 }
.task-actions { --gap: 0.25rem; flex: none }
.reading { width: 100%; max-width: 48rem; margin-inline: auto }
.eyebrow { color: var(--muted-foreground); font-size: 0.75rem; font-weight: 600; letter-spacing: 0.06em; text-transform: uppercase }

.sign-in { width: 100%; max-width: 24rem; margin-inline: auto }
.signed-out { visibility: hidden }
.sign-in-again { width: 26rem; border: 0; background: none; box-shadow: none }
.sign-in-again[open] { display: grid; gap: 1rem }
.sign-in-again > .row { order: -1 }
.sign-in-again::backdrop { background: var(--background) }
.doorstep { width: 100%; max-width: 26rem; margin-inline: auto; padding: 12vh 1rem 2rem }
.motif { display: grid; grid-template-columns: 3fr 4fr 3fr; gap: 3px; font-size: 0.75rem; font-weight: 600 }
.motif span { padding-block-start: 0.25rem; border-block-start: 0.5rem solid var(--kind); color: var(--kind-text) }
