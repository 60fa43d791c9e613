@import "stet/look";

/* Blue is the color of a surveyor's ink, and leaves red and green to say whether a loop closes. */
@palette { color: #1f5f8b; gray: warm }

/* The bar and every screen are wide enough for a panel beside the network's drawing. */
:root { --radius: 8px; --page-width: 84rem }
.shell > header { padding-inline: max(1rem, (100% - var(--page-width)) / 2 + 1rem) }
.shell > main:not(.narrow) { max-width: var(--page-width); padding-inline: 1rem }

.sign-in { width: 100%; max-width: 24rem; margin-inline: auto }
.signed-out { visibility: hidden }
.sign-in-again { width: 26rem; border: 0; background: none; box-shadow: none }
.sign-in-again[open] { display: grid; gap: 1rem }
.sign-in-again > .row { order: -1 }
.sign-in-again::backdrop { background: var(--background) }
fieldset[name=code] { display: contents }

.account-link { display: flex; gap: .5rem; align-items: center; color: inherit; text-decoration: none }
.card-grid { display: grid; gap: 1rem; grid-template-columns: repeat(auto-fill, minmax(min(var(--card-width, 19rem), 100%), 1fr)) }
.field { display: grid; gap: .25rem; align-content: start }
.field input { width: 100% }

/* One that's opened from a table's row would otherwise be laid out like its cell. */
.form-dialog { width: 32rem; text-align: start; white-space: normal }
.form-dialog > h2 { margin-bottom: 1rem }
.pair { display: grid; gap: 1rem; grid-template-columns: repeat(auto-fit, minmax(9rem, 1fr)) }
.struck { color: var(--muted-foreground); text-decoration: line-through }

/* A row of small figures, each under its name. */
.figures { display: flex; flex-wrap: wrap; justify-content: space-between; gap: .5rem 1rem; margin: 0 }
.figures dt { font-size: .8125rem; color: var(--muted-foreground) }
.figures dd { margin: 0; font-size: 1.0625rem; font-weight: 600; font-variant-numeric: tabular-nums }

/* A list whose rows each have a title and a line under it, and then a badge or a figure. */
.rows { margin: 0; padding: 0; list-style: none; border: 1px solid var(--border); border-radius: var(--radius); background: var(--card); overflow: auto }
.rows > li { position: relative; display: flex; align-items: center; gap: .75rem; margin: 0; padding: .5rem .75rem }
.rows > li + li { border-top: 1px solid var(--border) }
.rows > li > div { flex: 1 }
.rows > li > span { flex: none }
.rows small { display: block; color: var(--muted-foreground) }
.rows.scrolling { max-height: 26rem }
.rows a { color: inherit; font-weight: 500; text-decoration: none }
.rows a::after { content: ""; position: absolute; inset: 0 }
.rows > li:has(a:hover) { background: var(--muted) }

/* A small heading, and what goes under it. */
.titled { display: grid; gap: .375rem }
.titled > * { margin: 0 }

/* The figure that a panel is about, after a few words. */
.measured { display: grid; font-size: 1.0625rem }
.measured strong { font-size: 2rem; line-height: 1.2; font-variant-numeric: tabular-nums }

/* A form that's one field, with its button beside it. */
.one-field { display: grid; grid-template-columns: minmax(0, 1fr) auto; gap: .5rem; max-width: none }
.one-field > button { align-self: end }
.one-field > .form-error { grid-column: 1 / -1 }
