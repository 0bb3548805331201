@import "stet/look";

@palette { color: #0b6fa4; gray: cool }

:root {
  --smooth: light-dark(#1683b8, #3fa9dc);
  --smooth-soft: light-dark(#e3f2fa, #15303f);
  --rough: light-dark(#d9431f, #f26b45);
  --rough-soft: light-dark(#f9b8a2, #6b2612);
  --rough-text: light-dark(#b53412, #ff9878);
  --untested: light-dark(#dfe2e6, #363b42);
}

/* The frame */
.account { justify-content: space-between }
.account a { color: inherit; text-decoration: none; flex-wrap: nowrap; min-width: 0 }
.account small { display: block; color: var(--muted-foreground) }
.people small { white-space: normal; overflow-wrap: anywhere }

/* Charts. The strips themselves are in src/strip.css. */
.chart { display: grid; grid-template-columns: minmax(0, 1fr); gap: 0.25rem; padding: 1rem 1rem 0.5rem }
.chart > header { margin: 0; display: flex; flex-wrap: wrap; align-items: baseline; gap: 0 0.75rem }
.counts { margin-inline-start: auto; font-size: 0.875rem }
.rough-text { color: var(--rough-text); font-weight: 600 }
.legend { display: flex; flex-wrap: wrap; gap: 0.25rem 1.25rem; padding: 0; font-size: 0.85rem }
.legend li { display: flex; align-items: center; gap: 0.4rem; margin: 0; color: var(--muted-foreground) }
.legend.stacked { flex-direction: column; margin-bottom: 0.5rem }
.gaps strong { color: var(--foreground) }
.pressure-picker { flex-wrap: wrap; height: auto }
.pressure-picker small { color: var(--muted-foreground); font-weight: 400 }

/* Sharing a load */
.request { display: flex; flex-wrap: wrap; gap: 1rem 2.5rem }
.total input { width: 9rem; height: auto; font-size: 1.5rem; font-weight: 600 }
.request .choices { flex-wrap: wrap; align-items: center; gap: 0.5rem 1.25rem }
.suggestion { display: grid; grid-template-columns: minmax(0, 1fr); gap: 1rem; border-inline-start: 4px solid var(--smooth) }
.suggestion.refused { align-content: center; border-inline-start-color: var(--rough) }
.suggestion > *, .share p { margin: 0 }

/* These are all as tall, so that the chart of totals stays under the pointer as it's clicked. */
.suggestion, .no-request { min-height: 14rem }
.no-request { place-content: center; margin-bottom: 0; border: 1px dashed var(--input); border-radius: var(--radius) }
.suggestion > header { display: flex; flex-wrap: wrap; justify-content: space-between; gap: 0.5rem 2rem; margin: 0 }
.suggestion h2 { font-size: 1.35rem }
.figure { color: var(--muted-foreground); font-size: 0.85rem }
.figure strong { display: block; color: var(--primary-text); font-size: 1.75rem; line-height: 1.1 }
.shares {
  --strip-height: 3rem;
  display: grid;
  grid-template-columns: repeat(auto-fit, minmax(min(20rem, 100%), 1fr));
  gap: 0.5rem 2rem;
}
.next-tests ul { --gap: 1rem; padding: 0; list-style: none }
.next-tests li { margin: 0; padding: 1rem }

/* Schedules */
.schedules li > div { min-width: 0; overflow-wrap: anywhere }
hgroup, dialog.confirm { overflow-wrap: anywhere }  /* A schedule's name may be long. */
.outcome a { display: inline-block }
.move .muted { white-space: nowrap }
.schedule-form fieldset { min-width: 0; padding: 0; border: 0 }
.schedule-form legend { margin: 0 0 0.375rem; padding: 0 }
.schedule-form .choices { flex-wrap: wrap; gap: 0.5rem 1.25rem }

/* Runs */
.level-sheet { width: min(30rem, 100vw) }
.level-sheet > header { flex-wrap: nowrap; gap: 0.25rem }
.run { display: grid; grid-template-columns: minmax(0, 1fr); gap: 0.25rem; overflow-wrap: anywhere }
.run p { margin: 0 }
.dispute { display: flex; flex-wrap: wrap; gap: 0.5rem 2rem; align-items: center }
.dispute hgroup { flex: 1 1 15rem; margin: 0 }
.dispute ul { flex: 3 1 18rem; min-width: 0; margin: 0 }
.set-aside .badge, .set-aside .number { text-decoration: line-through; opacity: 0.7 }
.decision { padding-inline-start: 0.6rem; border-inline-start: 2px solid var(--border); font-size: 0.85rem }
.sweeps { margin-top: 2rem }
.sweeps small { white-space: normal }
.sweeps h2, .sweeps p { overflow-wrap: anywhere }

/* Forms */
.choices { display: flex; gap: 1rem; margin: 0; padding: 0; border: 0 }
.entry { max-width: 36rem }
.folded { visibility: hidden; height: 0; overflow: hidden }  /* See src/kept_typing.stet. */
.entry textarea { min-height: 9rem; max-height: 20rem; font-family: ui-monospace, monospace }
.preview:empty { display: none }
.hint { font-size: 0.85rem }
.form-width { max-width: 28rem }
.run-place { display: flex; flex-wrap: wrap; gap: 1rem }
.run-place > label { flex: 0 1 22.5rem }
.run-place legend { margin: 0 0 0.375rem; padding: 0 }
.run-place fieldset { min-width: 0; margin: 0; padding: 0; border: 0 }
.awaited-chart { height: 10.5rem }
.field-row { display: grid; grid-template-columns: repeat(auto-fit, minmax(9rem, 1fr)); gap: 1rem }

/* Signing in */
.welcome {
  display: grid;
  grid-template-columns: repeat(auto-fit, minmax(min(20rem, 100%), 1fr));
  gap: 3rem;
  align-items: center;
  align-content: center;
  max-width: 60rem;
  min-height: 100dvh;
  margin-inline: auto;
  padding: 1.5rem;
}
.welcome h1 { font-size: 2.5rem; line-height: 1.1 }
.welcome .muted { font-size: 1.1rem }
.sign-in { width: 100%; max-width: 24rem; margin-inline: auto }
.signed-out { visibility: hidden }
.sign-in-again { width: 26rem; border: 0; background: none; box-shadow: none }
.sign-in-again[open] { display: grid; gap: 1rem }
.sign-in-again > .row { order: -1 }
.sign-in-again::backdrop { background: var(--background) }
fieldset[name=code] { display: contents }
