@import "stet/look";

/* Fountain-pen blue on warm paper. The build works out the other colors from this one. */
@palette { color: #33479b; gray: warm }

:root {
  --font-heading: "Iowan Old Style", "Palatino Linotype", Palatino, Charter, Georgia, serif;
}

.back { display: flex; gap: 0.375rem; align-items: center; width: fit-content; text-decoration: none }
.brand, .wordmark { font-family: var(--font-heading) }
.short-form { max-width: 28rem }
.roomy { width: 44rem; max-width: calc(100vw - 2rem) }
.field-row { display: grid; grid-template-columns: repeat(auto-fit, minmax(9rem, 1fr)); gap: 1rem }
.footer-note { margin-inline-end: auto; align-self: center }
.tight { --gap: 0.375rem }
.top-aligned { align-items: start }
.names { display: flex; flex-wrap: wrap; gap: 0.375rem; margin: 0; padding: 0; list-style: none }

/* The memory */
.pasted-rows { min-height: 8rem; max-height: 14rem; white-space: pre }
.paste-preview { max-width: none }
.refused-pair p { margin: 0 0 0.375rem; overflow-wrap: anywhere }
@media (min-width: 40rem) {
  td.wrap { padding-block: 0.5rem }
}
@media (max-width: 40rem) {
  td:has(> .pair-target) { grid-column: 1 / -1; flex-basis: 100% }
}
.lenders { display: block; max-width: 12rem; white-space: normal }

/* Jobs */
.facts { display: flex; flex-wrap: wrap; column-gap: 0.5rem; color: var(--muted-foreground) }
.facts > span:not(:last-child)::after { content: "·"; margin-inline-start: 0.5rem }
.instructions { padding: 0.75rem 1rem; border-radius: var(--radius); background: var(--muted); white-space: pre-line; overflow-wrap: anywhere }
.job-cards { display: grid; grid-template-columns: repeat(auto-fill, minmax(min(22rem, 100%), 1fr)); gap: 1rem; padding: 0; list-style: none }
.progress { display: inline-flex; gap: 0.625rem; align-items: center; white-space: nowrap; font-variant-numeric: tabular-nums }
.progress progress { width: 7rem }
.feedback { background: light-dark(#fdf2d9, #3a2f12) }
.job-cards > li { position: relative; --gap: 0.75rem }
.job-cards > li:hover { border-color: var(--primary) }
.job-cards a { text-decoration: none }
.job-cards a::after { content: ""; position: absolute; inset: 0 }
.rival-warning { color: light-dark(#8a5200, #f0be6b); font-weight: 500 }
.first-steps { display: grid; grid-template-columns: repeat(auto-fit, minmax(14rem, 1fr)); gap: 1rem; padding: 0; list-style: none; counter-reset: step }
.first-steps > li { --gap: 0.5rem; align-content: start; counter-increment: step }
.first-steps > li::before { content: counter(step); font: 2rem var(--font-heading); color: var(--primary-text) }
.job-text { min-height: 12rem; max-height: 60dvh }
.preview ol { max-height: 70dvh; margin: 0; padding-inline-start: 3rem; overflow: auto }
.preview li { padding: 0.5rem 0.25rem; border-top: 1px solid var(--border); overflow-wrap: anywhere }
.preview li::marker { color: var(--muted-foreground) }
@media (min-width: 40rem) {
  .title-and-date { grid-template-columns: 1fr 11rem }
}

/* A job's sentences, each beside its matches */
.sheet { display: grid; gap: 0.5rem; padding: 0; list-style: none }
.sentence {
  display: grid;
  grid-template-columns: 2.75rem minmax(0, 1fr) minmax(0, 1fr);
  border: 1px solid var(--border);
  border-radius: var(--radius);
  background: var(--card);
  overflow-wrap: anywhere;
}
.sentence.starts-paragraph:not(:first-child) { margin-top: 0.75rem }
.position { padding-top: 1.05rem; text-align: center; font-size: 0.8rem; color: var(--muted-foreground) }
.sentence-body { display: grid; gap: 0.625rem; align-content: start; padding: 0.875rem 1rem 0.875rem 0 }
.sentence p, .pitch p { margin: 0 }
.source { font-size: 1.05rem; font-weight: 500 }
.sentence:focus-within { border-color: var(--primary) }
.sentence textarea { width: 100%; min-height: 3.75rem; scroll-margin-block: 8rem }
.to-check { justify-self: start }
.translation { white-space: pre-line }
.work-bar { position: sticky; top: 3.5rem; z-index: 1; padding: 0.625rem 1rem; box-shadow: 0 2px 8px rgb(0 0 0 / 8%) }
.work-bar .typing-status { flex: 1; max-width: none; margin-inline-start: 0.75rem; color: var(--muted-foreground) }
.next-step { --gap: 0.75rem; padding-block: 0.875rem }
.matches {
  display: grid;
  gap: 0.625rem;
  align-content: start;
  padding: 0.875rem 1rem;
  border-inline-start: 1px solid var(--border);
  border-radius: 0 var(--radius) var(--radius) 0;
  background: color-mix(in srgb, var(--muted) 55%, transparent);
}
.match { display: grid; gap: 0.2rem }
.match + .match { padding-top: 0.625rem; border-top: 1px solid var(--border) }
.match > .row { --gap: 0.5rem; min-height: 1.75rem }
.past { font-size: 0.9rem; color: var(--muted-foreground) }
/* The line is faint, since a solid one would hide a minus sign. */
.past del { color: light-dark(#a12b24, #f5a39c); background: light-dark(#fbe7e4, #3a1d1a); text-decoration-color: light-dark(#a12b2440, #f5a39c40) }
.past ins { color: light-dark(#14633a, #8fdcb0); background: light-dark(#dff3e6, #173324); text-underline-offset: 0.2em }
@media (max-width: 48rem) {
  .sentence { grid-template-columns: 2.25rem minmax(0, 1fr) }
  .sentence textarea { scroll-margin-top: 10rem } /* The work bar has two rows here. */
  .work-bar progress { display: none }
  .matches { grid-column: 1 / -1; border-inline-start: 0; border-top: 1px solid var(--border); border-radius: 0 0 var(--radius) var(--radius) }
}

/* Signing in */
.entrance {
  display: grid;
  grid-template-columns: repeat(auto-fit, minmax(min(20rem, 100%), 24rem));
  gap: 2rem 5rem;
  place-content: center;
  align-items: center;
  min-height: 100dvh;
  padding: 1.5rem;
  background: color-mix(in srgb, var(--primary) 6%, var(--background));
}
.pitch { display: grid; gap: 1rem; font-size: 1.2rem; color: var(--muted-foreground) }
.wordmark { display: flex; gap: 0.75rem; align-items: center; font-size: 2.75rem; color: var(--primary-text) }
.wordmark svg { width: 1em; height: 1em }
.sign-in { width: 100%; max-width: 24rem; margin-inline: auto }
.signed-out { visibility: hidden }
.sign-in-again { width: 26rem; border: 0; background: none; box-shadow: none }
.sign-in-again[open] { display: grid; gap: 1rem }
.sign-in-again > .row { order: -1 }
.sign-in-again::backdrop { background: var(--background) }
fieldset[name=code] { display: contents }
