@import "stet/look";
@palette { color: #f0a020; gray: warm }

/* The picture fills the window, and the text and the controls go in the room that it leaves. Each
   of those has three layouts, and a window gets just one of each, by its width over its height.

     The text       Beside      over 31/20
                    Strip       over 8/7, up to 31/20
                    Stacked     up to 8/7

     The controls   One row     any window but these two
                    Squeezed    over 3/4, and up to 559px wide
                    Two rows    up to 3/4, and up to 680px wide

   No media query overrides another, so their order doesn't matter. */

/* ## The picture */

/* --mm is one millimeter on the counter, and has to agree with camera_for in draw/scene.stet.
   The text has --above the picture to fit in, which ends at the first saucer, and the controls have
   --below it. */
:root {
  --mm: max(min(100dvh / 540, 100vw / 780), min(100dvh / 780, 100vw / 620));
  --above: calc(50dvh - 218 * var(--mm));
  --below: calc(50dvh - 209 * var(--mm));
}

/* In an upright window, the bowls are below the griddle. */
@media (orientation: portrait) {
  :root { --below: calc(50dvh - 329 * var(--mm)); }
}

html, body { margin: 0; height: 100%; overflow: hidden; background: #0b2e30; }
main { user-select: none; color: #fdf3dc; }
canvas { position: fixed; inset: 0; width: 100%; height: 100%; touch-action: none; cursor: crosshair; }
header, footer, .ticket, .saucers { margin: 0; pointer-events: none; }

.saucers { position: fixed; top: 50%; left: 50%; width: calc(100 * var(--mm)); height: calc(100 * var(--mm)); padding: 0; list-style: none; animation: appear 0.6s 2s both; }
.saucers li { position: absolute; margin: 0; translate: min(-50%, 90 * var(--mm) - 100%) -15%; padding: 0.1em 0.6em; border-radius: 1em; white-space: nowrap; font-size: max(8px, 9.5 * var(--mm)); background: #1c130cdd; }
@keyframes appear { from { opacity: 0; } }

/* ## The text */

main { --serif: "Iowan Old Style", Palatino, Georgia, serif; }
header { text-align: center; text-shadow: 0 1px 4px #000c; }
h1 { display: none; margin: 0; font: italic 700 max(min(20px, 46 * var(--mm) - 16px), 20 * var(--mm)) / 1.2 var(--serif); color: #ffd27a; }
.hint { width: fit-content; margin: 0 auto; font-size: var(--hint); }

.ticket {
  box-sizing: border-box;
  display: grid;
  line-height: 1.35;
  color: #38281a;
  background: linear-gradient(#fbf3df, #ecdfc0);
  box-shadow: 3px 5px 14px #000a;
}
.ticket h2 { margin: 0; font: italic 700 1.3em / 1.1 var(--serif); color: #a32914; }
.ticket hgroup, .request { margin: 0; }
.request { font-size: 1.1em; font-weight: 700; color: inherit; }
.meters { display: grid; gap: 0.6em; }
.meter, .weights, .gravy { display: grid; grid-template-columns: 1fr auto; gap: 0.1em 0.4em; font-variant-numeric: tabular-nums; }
.track { grid-column: 1 / -1; height: 0.5em; border-radius: 1em; overflow: hidden; background: #38281a26; }
.track div { height: 100%; background: #cf6a12; transition: translate 0.5s linear; }
.weights, .gravy { margin: 0; font-size: 0.88em; white-space: nowrap; }
.weights > *, .gravy > * { margin: 0; font: inherit; color: inherit; }
.weights dd, .gravy dd { text-align: right; }
.verdict { display: grid; text-align: center; }
.stars { font-size: 1.9em; line-height: 1.1; color: #cf6a12; }

/* The title is shown only where there's room: Beside, from 360px tall, or Stacked, in a window of up
   to 3/4 that's 640px tall or more. Stacked leaves it --title, of which --over-title is padding. */
@media (aspect-ratio > 31 / 20) and (height > 359px), (aspect-ratio <= 3 / 4) and (height >= 640px) {
  main { --over-title: 0.6rem; --title: calc(var(--over-title) + max(24px, 24 * var(--mm))); }
  h1 { display: block; }
}

/* Beside: the ticket hangs to the right of the griddle, and the hint is above the griddle. */
@media (aspect-ratio > 31 / 20) {
  main { --hint: max(13px, 10.5 * var(--mm)); }
  header { position: fixed; inset: calc(5 * var(--mm)) 1rem auto; }
  .hint { line-height: 1.35; }
  .ticket {
    position: fixed;
    top: calc(50% - 200 * var(--mm));
    left: calc(50% + 312 * var(--mm));
    width: min(50vw - 318 * var(--mm), 150 * var(--mm));
    gap: 0.9em;
    padding: 1em 0.8em;
    rotate: 1.2deg;
    font-size: min((50vw - 318 * var(--mm)) / 13, 11 * var(--mm));
  }
}

/* Strip and Stacked both put the ticket across the top of the window, and the hint under it. */
@media (aspect-ratio <= 31 / 20) {
  main { display: flex; flex-direction: column; }
  header, .ticket { position: relative; z-index: 1; }
  header { padding: var(--over-title, 2px) 1rem 2px; }
  .hint { line-height: 1.25; }
  .ticket { order: -1; align-items: center; gap: 0.4em 1.2em; padding: 0.3em 1em; }
  .meters { grid-template-columns: repeat(4, 1fr); gap: 1em; }
  .weights { row-gap: 0; line-height: 1.1; }
  .gravy dt:nth-of-type(even) { padding-left: 0.8em; }
  .stars { font-size: 1.2em; }
}

/* Strip: all of the ticket is on one row. */
@media (8 / 7 < aspect-ratio <= 31 / 20) {
  main { --hint: max(min(13px, 100vw / 42), 10.5 * var(--mm)); }
  .ticket {
    grid-auto-flow: column;
    grid-template-columns: auto 1fr;
    font-size: min(12px, 100vw / 84, (var(--above) - 1.25 * var(--hint) - 4px) / 4);
  }
  .gravy { grid-template-columns: repeat(4, auto); }
}

/* Stacked: the meters and the gravy's weights each have a row of their own. */
@media (aspect-ratio <= 8 / 7) {
  main { --hint: max(clamp(11px, var(--above) / 11, 13px), 10.5 * var(--mm)); }
  .ticket {
    grid-template-columns: 1fr auto auto;
    font-size: min(12px, 100vw / 32, (var(--above) - var(--title, 0px) - 2.5 * var(--hint) - 4px) / 8.8);
  }
  .meters { grid-area: 2 / 1 / 3 / -1; }
  .gravy { grid-area: 3 / 1 / 4 / -1; grid-template-columns: 1fr auto 1fr auto; }
}

/* ## The controls */

/* One row: the controls shrink to stay on it, and come nearer the window's edge to clear the
   picture. The other two layouts start from this one. */
footer {
  --button: 32px;
  --row: min(var(--button), var(--below) - 4px);
  --height: var(--row);
  position: fixed;
  inset: auto 0.5rem min(10 * var(--mm), var(--below) - var(--height) - 2px);
  font-size: clamp(10px, min(100vw / 55, 100dvh / 22), 14px);
}
footer, .actions { display: flex; gap: 0.5em; justify-content: center; }
footer > :not(.actions), .actions > * { pointer-events: auto; box-shadow: 0 2px 8px #0008; }
footer * { min-height: 0; }
footer button, .segmented { box-sizing: border-box; height: var(--row); }
footer button { font-size: inherit; padding: 0 0.7em; white-space: nowrap; }
.segmented button { height: 100%; }
.segmented > span { display: flex; align-items: center; padding-inline: 0.5rem 0.2rem; color: #6db1ff; }

/* Squeezed: a small, squarish window has room for one row only, so the labels wrap. */
@media (aspect-ratio > 3 / 4) and (width <= 559px) {
  footer { inset-inline: 2px; }
  footer, .actions { gap: 0.2em; }
  footer button { padding-inline: 0.3em; }
  footer button.icon { width: 2.4em; }
  .actions button { flex: 0 1 auto; white-space: normal; line-height: 1.1; }
  .segmented > span { display: none; }
}

/* Two rows: on an upright phone, the flame and the sound have one, and the rest the other. */
@media (aspect-ratio <= 3 / 4) and (width <= 680px) {
  footer {
    --gap: min(0.5em, var(--below) / 20);
    --row: min(var(--button), (var(--below) - var(--gap) - 4px) / 2);
    --height: calc(2 * var(--row) + var(--gap));
    flex-wrap: wrap;
    row-gap: var(--gap);
    font-size: min(14px, 100vw / 29);
  }
  .actions { order: 1; width: 100%; gap: 0.3em; }
  .actions button { padding-inline: 0.4em; }
}

/* In any layout, a narrow window leaves out the icons, and a touch screen has taller buttons unless
   the window is short. */
@media (width <= 840px) {
  .actions svg { display: none; }
}

@media (pointer: coarse) and (height >= 621px) {
  footer { --button: 44px; }
}
