@import "stet/look";

/* Steel blue leaves green, amber and red free to mean released, waiting and held. */
@palette { color: #1f5488; gray: cool }

/* The shop's tablets are read at arm's length, and pressed with oily fingers. */
:root { --font-size: 1rem; --spacing: 4.5px; --radius: 6px }

.sign-in { width: 100%; max-width: 24rem; margin-inline: auto; margin-block-start: 8vh }
.sign-in-again .sign-in { margin-block-start: 0 }
.signed-out { visibility: hidden }
.sign-in-again { width: 26rem; border: 0; background: none; box-shadow: none }
.sign-in-again[open] { display: grid; gap: 1rem }
.sign-in-again > .row { order: -1 }
.sign-in-again::backdrop { background: var(--background) }
fieldset[name=code] { display: contents }

/* The floor */

.machines { display: grid; gap: 1rem; grid-template-columns: repeat(auto-fill, minmax(min(20rem, 100%), 1fr)) }
