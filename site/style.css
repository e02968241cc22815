@import "stet/look";

/* Steel blue leaves green, amber and red free to mean released, waiting and held. */
@palette { color: #1f5488; gray: cool }

/* The shop's tablets are read at arm's length, and pressed with oily fingers. */
:root { --font-size: 1rem; --spacing: 4.5px; --radius: 6px }

.sign-in { width: 100%; max-width: 24rem; margin-inline: auto; margin-block-start: 8vh }
.sign-in-again .sign-in { margin-block-start: 0 }
.signed-out { visibility: hidden }
.sign-in-again { width: 26rem; border: 0; background: none; box-shadow: none }
.sign-in-again[open] { display: grid; gap: 1rem }
.sign-in-again > .row { order: -1 }
.sign-in-again::backdrop { background: var(--background) }
fieldset[name=code] { display: contents }

.people li { align-items: center }
.alert { overflow-wrap: anywhere }
.stats { margin-block-end: 1.75rem }
.stats dd:first-of-type { font-size: clamp(1.35rem, 3vw, 2rem) }

/* The floor */

.cards { display: grid; gap: 1rem; grid-template-columns: repeat(auto-fill, minmax(min(20rem, 100%), 1fr)) }
.machine { display: flex; flex-direction: column; gap: 0.9rem }
.machine.is-check_due, .machine.is-first_check_due { border-color: var(--warning-mark); box-shadow: inset 0 4px var(--warning-mark) }
.machine.is-stopped { border-color: var(--destructive-fill); box-shadow: inset 0 4px var(--destructive-fill) }
.machine > .facts { display: flex; max-width: none; flex-wrap: wrap; justify-content: space-between; gap: 0 1rem; font-size: 0.85rem; color: var(--muted-foreground) }
.machine > :not(dialog) { margin-block: 0 }
.machine > header { display: flex; flex-wrap: nowrap; justify-content: space-between; align-items: start; gap: 0.5rem }
.machine hgroup { flex: 1; min-width: 0; overflow-wrap: anywhere }
.machine h2 { font-size: 1.3rem }
.machine h2 a { color: inherit; text-decoration-color: var(--border) }
.machine > footer.actions { display: flex; gap: 0.5rem; margin-block-start: auto }
.machine:not(.overview) > .trays { display: grid; grid-template-columns: repeat(7, 1fr) }
.actions > button { flex: 1; min-height: 2.75rem }

.overview { margin-block: 1.5rem }
.overview .tray { min-width: 2.4rem }

.unchecked { display: grid; gap: 0.3rem }
.unchecked strong { font-size: 1.5rem; font-variant-numeric: tabular-nums }
.unchecked small { color: var(--muted-foreground) }
.unchecked.due .gauge span { background: var(--warning-mark) }

.gauge { display: flex; height: 0.5rem; overflow: hidden; background: var(--accent); border-radius: 1rem }
.gauge span { background: var(--chart-1) }
.gauge .good { background: var(--success-mark) }
.gauge .rejected { background: var(--destructive-fill) }

/* What the operator copies onto the tray */

.ticket { display: grid; gap: 0.2rem; padding: 1rem; text-align: center; overflow-wrap: anywhere; border: 2px dashed var(--input); border-radius: var(--radius) }
.ticket strong { font-size: 2rem; line-height: 1.2 }
.ticket small { color: var(--muted-foreground) }

/* Trays */

.is-waiting { --ink: var(--warning); --fill: var(--warning-soft) }
.is-passed { --ink: var(--success); --fill: var(--success-soft) }
.is-struck_out, .is-noted { --ink: var(--muted-foreground); --fill: transparent }
.is-sorted { --ink: var(--primary-text); --fill: var(--selected) }
.is-held, .is-claimed, .is-failed { --ink: var(--destructive); --fill: var(--destructive-soft) }
.is-to_fetch { --ink: var(--destructive); --fill: transparent }
.is-signed_off { --ink: var(--muted-foreground); --fill: var(--accent) }

.trays { display: flex; flex-wrap: wrap; gap: 0.25rem }
.tray { display: grid; justify-items: center; gap: 0.1rem; min-width: 2.1rem; text-decoration: none; padding: 0.25rem 0.2rem 0.35rem; font-size: 0.85rem; font-variant-numeric: tabular-nums; color: var(--ink); background: var(--fill); border: 2px solid var(--ink); border-top: 0; border-radius: 0 0 6px 6px }
.tray.is-struck_out, .tray.is-to_fetch { border-style: dashed }
.stage.is-to_fetch { outline: 1px dashed; outline-offset: -1px }
.last-good.is-passed { color: var(--background); background: var(--ink) }
.tray svg { width: 0.85rem; height: 0.85rem }
.trays.large { gap: 0.4rem }
.trays.large .tray { min-width: 3.4rem; padding: 0.5rem 0.4rem; font-size: 1.1rem }
.trays.large small { font-size: 0.75rem; color: inherit }
.tray[aria-pressed=true] { color: var(--background); background: var(--ink) }

.legend { display: flex; max-width: none; flex-wrap: wrap; gap: 0.3rem }
.legend .badge { font-size: 0.75rem }
h1 .badge { vertical-align: middle; letter-spacing: 0 }
.stage { gap: 0.3em; color: var(--ink); background: var(--fill); vertical-align: middle }

/* A tray's story, as dots along a line */

.story { max-width: 44rem; margin-block-start: 2rem; padding: 0 0 0 0.5rem; list-style: none; overflow-wrap: anywhere }
.story li { position: relative; margin: 0; padding: 0 0 1.5rem 1.5rem; border-left: 2px solid var(--border) }
.story li:last-child { border-color: transparent }
.story li::before { content: ""; position: absolute; left: calc(-0.5rem - 1px); width: 1rem; height: 1rem; background: var(--ink); border-radius: 50% }
.story p { margin-block-end: 0.2rem; font-weight: 500; line-height: 1.15 }

/* Checks */

.check-list > li { display: grid; grid-template-columns: 1fr 1fr auto; gap: 0.5rem 2rem; padding-block: 1rem }
.check-list .row { margin-block-end: 0.25rem; font-size: 1.1rem }
.check-list button { min-height: 2.75rem }

@media (max-width: 40rem) {
  .check-list > li { grid-template-columns: 1fr auto; column-gap: 1rem }
  .check-list .unchecked { grid-area: 2 / 1 / 3 / 3 }
}

.verdicts { display: grid; gap: 0.6rem; padding: 0; border: 0 }
.verdict { display: flex; align-items: start; gap: 0.6rem; margin: 0; padding: 0.8rem; border: 2px solid var(--border); border-radius: var(--radius); cursor: pointer }
.verdict:has(:checked) { background: var(--fill); border-color: var(--ink) }
.verdict strong, .verdict small { display: block }
.verdict strong { color: var(--ink) }

.faults { display: flex; flex-wrap: wrap; gap: 0.4rem }
.faults small { flex-basis: 100% }
.faults button { height: auto; min-height: 2.75rem; max-width: 100%; white-space: normal; overflow-wrap: anywhere }

/* Sorting */

.bench { display: grid; gap: 2rem 3rem; grid-template-columns: repeat(auto-fit, minmax(min(22rem, 100%), 1fr)); align-items: start }
.bench > * { display: grid; gap: 1.25rem; min-width: 0 }
.count-card > * { margin-block: 0 }
.count-card { border-color: var(--primary); box-shadow: inset 0 4px var(--primary) }
.count-card input { font-size: 1.4rem; font-variant-numeric: tabular-nums }
.pair { display: grid; grid-template-columns: 1fr 1fr; gap: 0.75rem }
.hold hgroup { margin-block-end: 0.75rem; overflow-wrap: anywhere }
.hold li { align-items: center }
.hold li small { white-space: normal }
.hold h2 a { color: inherit }

/* A failure's report */

.report > li { display: grid; grid-template-columns: 2fr 3fr 8rem; gap: 0.4rem 2rem; align-items: center; overflow-wrap: anywhere }
.report > li > :only-child { grid-column: 1 / -1 }
.report .badge { justify-self: end }
.report small { white-space: normal }
.listed .stats { display: grid; grid-template-columns: repeat(auto-fit, minmax(6rem, 1fr)); gap: 0.75rem 1rem; margin-block-end: 0.5rem; overflow-wrap: anywhere }
.listed .stats dd { font-size: 1.25rem }
.booking { justify-content: space-between }
.outcome { display: grid; gap: 0.3rem }
.outcome .gauge { height: 0.8rem; border-radius: 3px; print-color-adjust: exact }

@media (max-width: 40rem) {
  .report > li { grid-template-columns: 1fr auto }
  .report > li > :nth-child(2) { grid-area: 2 / 1 / 3 / 3 }
}

@media print { .booking { display: none } }
