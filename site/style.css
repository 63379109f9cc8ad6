@import "stet/look";

@palette { color: #f2b53a; gray: cool }

/* The cord is pale, so the table is always dark. */
:root.dark {
  --background: #0f2a37;
  --card: #153646;
  --popover: #153646;
  --muted: #1a3f51;
  --secondary: #1a3f51;
  --accent: #21495c;
  --border: #2b5669;
  --input: #7397a7;
  --foreground: #f4efe3;
  --muted-foreground: #a9c2cc;
  --gold: #ffb62e;
  --better: #b6f09c;
  --radius: 10px;
  --font-size: 15px;
  --font-heading: "Iowan Old Style", "Palatino Linotype", Palatino, Georgia, serif;
}

[data-side="knot"] { --side: #ff9478 }
[data-side="circle"] { --side: #6fdad2 }
:is(h1, h2)[data-side], h1 [data-side] { color: var(--side) }

h2 { font-family: var(--font-heading) }

.page { max-width: 76rem; margin: 0 auto; padding: 0.9rem 0.6rem 3rem }

.page > header { display: flex; align-items: center; gap: 0.5rem; margin-bottom: 0.75rem }

hgroup { display: flex; flex-wrap: wrap; align-items: baseline; gap: 0 1.2rem; margin: 0 auto 0 0 }
hgroup p { margin: 0 }

h1 { margin: 0; font-size: clamp(1.15rem, 4.6vw, 1.8rem); font-weight: 500 }

/* The page is one column, unless one of the three kinds of screen at the end of this file says
   otherwise. A @media query asks about the screen, and "@container cord" about the cord's width. */
main { display: grid; grid-template: "players" "stage" "panel" / minmax(0, 1fr); gap: 0.6rem }

.stage {
  position: relative;
  grid-area: stage;
  place-self: start center;
  width: min(100%, max(100dvh - 6rem, 22rem));
  aspect-ratio: 1;
  container: cord / inline-size;
  user-select: none;
}

.panel { display: grid; grid-area: panel; grid-template-columns: minmax(0, 1fr); align-content: start; gap: 1rem }

/* --above-list is how much of the list's top the cord covers, as the list scrolls under it. */
.looking-back .panel { --above-list: 0px; display: flex; flex-direction: column }

.cord {
  display: block;
  width: 100%;
  aspect-ratio: 1;
  overflow: visible;
  background: radial-gradient(closest-side, #1b4559, #163b4c 70%, transparent);
}

.practice { position: absolute; top: 0.3rem; left: 0; margin: 0 }
.practice b { display: block; padding: 0.1rem 0.6rem; border: 1px solid; border-radius: 1rem; color: var(--gold) }

@container cord (width < 21rem) {
  .practice { top: 0; font-size: 12px }
}

/* This fits inside the innermost strand. */
.dial {
  position: absolute;
  inset: 30%;
  display: flex;
  flex-direction: column;
  align-items: center;
  justify-content: center;
  gap: 1.4cqw;
  font-size: max(2.6cqw, 12px);
  line-height: 1.3;
  text-align: center;
  text-wrap: balance;
  pointer-events: none;
}

.dial button { pointer-events: auto }
.dial h2 { margin: 0; font-size: 5.6cqw; font-weight: 500; line-height: 1.1 }
.dial p { margin: 0 }

/* A small ring has no room for Look back's turn and arrows, so they go in a strip under the cord.
   look_back_view.css lays out the strip, from the same width. */
@container cord (width < 34rem) {
  .looking-back :is(.dial, .panel) { --strip: 5.5rem }
  .looking-back .dial { position: static; height: var(--strip) }
}

/* No screen is of more than one of these kinds, so their order doesn't matter. */

/* A wide screen has the players and the panel beside the cord, which stays in view in Look back. */
@media (width > 56rem) and (height >= 28rem) {
  .page { padding-inline: 1.5rem }
  main { grid-template: "stage players" auto "stage panel" 1fr / minmax(0, 1fr) 24rem; gap: 1rem 2.5rem }
  .looking-back .stage { position: sticky; top: 0.5rem }
}

/* A tall screen has room to keep the cord above Look back's list as that scrolls. The column is just as
   wide as the cord here, so the panel can measure the cord by it. */
@media (width <= 56rem) and (max-aspect-ratio: 2 / 3) {
  .looking-back { display: flex; flex-direction: column; container: cord / inline-size }
  .looking-back .stage { position: sticky; top: 0; z-index: 1; background-color: var(--background) }
  .looking-back .panel { --above-list: calc(100cqw + var(--strip, 0px)) }
}

/* A short screen gives the cord its whole height, if it's wide enough to have the dial beside it. */
@media (height < 28rem) and (width >= 34rem) {
  .stage {
    --cord: min(100dvh, 100vw - 15rem);
    --beside: min(100vw - var(--cord) - 2.5rem, 22rem);
    width: var(--cord);
    margin-right: var(--beside);
  }

  /* That goes for Look back too, in place of the strip that so small a cord would get. */
  .dial, .looking-back .dial { position: absolute; inset: 0 auto 0 100%; width: var(--beside); height: auto; font-size: 14px }
}
