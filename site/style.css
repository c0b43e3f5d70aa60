/* The colors, the page's frame and the classes that several views share. Whatever only one file's
   views use is in a stylesheet beside that file. */
@import "stet/look";

@palette { color: #f0c464 }

/* It's always night in the seer's tent. */
:root {
  color-scheme: dark;
  --radius: 12px;
  --font-heading: "Iowan Old Style", "Palatino Linotype", Palatino, Georgia, "Liberation Serif", serif;
}

/* These tint the dark palette. The drawings' colors are in src/drawing/paint.stet. */
.fair {
  --background: #110b20;
  --foreground: #faf0dc;
  --card: #1b1331;
  --popover: #221840;
  --muted: #2a2048;
  --secondary: #33275a;
  --input: #8877bb;
  --accent: #33275a;
  --muted-foreground: #b6a9d6;
  --border: #382b5c;
  --primary: #f0c464;
  --primary-text: #f0c464;
  --primary-foreground: #24160a;
  --sure: #78ebaa;
  --loss: #ff9a8f;
  --customer: #c9a0ff;
}

/* The sizes that the page's frame is built from. */
:root {
  --page-width: 100rem;
  --page-padding: 1rem;
  --side-width: 17.5rem;
  --main-gap: 0.75rem;
  --masthead-height: 4rem;

  /* What a wide window leaves for the charts, under the awning and the masthead. The awning is
     16px, which is 1rem with ordinary text. */
  --main-height: calc(100dvh - 1rem - var(--masthead-height) - var(--main-gap));

  /* The warning about saving, in a wide window, and the space under it. */
  --unsaved-height: 1.8rem;
  --unsaved-gap: 0.6rem;
  --unsaved-room: calc(var(--unsaved-height) + var(--unsaved-gap));
}

.onions { --good: #f587be; }
.candles { --good: #ffbe5a; }
.wool { --good: #82c8ff; }
.sure { color: var(--sure); }
.loss { color: var(--loss); }
h2 { font-family: var(--font-heading); letter-spacing: 0; }

.fair {
  min-height: 100dvh;
  background: radial-gradient(70rem 40rem at 15% 0, #2c1850, transparent) var(--background);
  color: var(--foreground);
  font-variant-numeric: lining-nums tabular-nums;
}

/* The tent's scalloped awning. */
.fair::before {
  content: "";
  display: block;
  height: 16px;
  background:
    radial-gradient(20px 16px at 20px 0, #9c2c4b 96%, transparent) 0 0 / 80px 16px,
    radial-gradient(20px 16px at 60px 0, #e3c996 96%, transparent) 0 0 / 80px 16px;
}

.masthead, main { max-width: var(--page-width); margin: 0 auto; padding: 0 var(--page-padding); }

main {
  display: grid;
  grid-template: "tent lanes office" / var(--side-width) minmax(0, 1fr) var(--side-width);
  align-items: start;
  gap: var(--main-gap);
  padding-bottom: var(--main-gap);
}

.lanes { grid-area: lanes; display: grid; gap: 0.6rem; min-height: min(var(--main-height), 60rem); }
.office { grid-area: office; display: flex; flex-direction: column; gap: 0.6rem; max-height: max(var(--main-height), 40rem); }
.booth { grid-area: tent; display: grid; gap: 0.6rem; }

/* Whatever gets the focus is scrolled clear of the warning about saving. */
:root:has(#unsaved) { scroll-padding-top: 5rem; }

/* In a wide window, only the seer and the charts make way for the warning. The office stays where it
   was, so its buttons neither move from under the pointer nor scroll under the warning. */
@media (width >= 68rem) {
  #unsaved + main .office { margin-top: calc(-1 * var(--unsaved-room)); }
  #unsaved + main .lanes { min-height: min(var(--main-height) - var(--unsaved-room), 60rem); }
}

.panel { display: grid; gap: 0.5rem; padding: 0.7rem 0.8rem; border: 1px solid var(--border); border-radius: var(--radius); background: var(--card); font-size: 0.87rem; }
.panel h2 { margin: 0; font-size: 1.1rem; }
.panel p { margin: 0; }

.rows { display: grid; gap: 0.45rem; margin: 0; padding: 0; list-style: none; }
.rows li { display: flex; align-items: center; justify-content: space-between; gap: 0.4rem; margin: 0; line-height: 1.25; }
.rows small { display: block; color: var(--muted-foreground); font-size: 0.76rem; }
.stock { padding-left: 0.5rem; border-left: 3px solid var(--good); }
.sell { display: block; flex: none; height: auto; padding: 0.15rem 0.5rem; font-size: 0.76rem; line-height: 1.2; }

#store, #promises { min-height: 4.5rem; overflow-y: auto; }

/* With promises there's too much to fit the window, so the column grows instead of squeezing its lists. */
@media (width >= 68rem) {
  .office:has(#promises) { max-height: none; }
  .office:has(#promises) :is(#store, #promises) { max-height: 20rem; }
}

.controls { display: grid; flex: none; gap: 0.6rem; }

dialog h2 { font-size: 1.5rem; }

/* On a tablet or a phone, the panels go above and below the charts, and the main buttons stay in
   reach at the bottom of the window. */
@media (width < 68rem) {
  :root { scroll-padding-bottom: 5rem; }
  main { grid-template: none / repeat(auto-fit, minmax(min(19rem, 100%), 1fr)); gap: 0.5rem; padding: 0 0.5rem 5rem; }
  .booth, .office { display: contents; }
  .tent, #reckoning { grid-column: 1 / -1; order: -1; }
  #shop, #licence, #store, #promises { order: 1; }
  .lanes { grid-area: auto / 1 / auto / -1; gap: 0.5rem; min-height: 0; }
  .controls { position: fixed; z-index: 1; inset: auto 0.5rem 0.5rem; grid-template-columns: 5fr 4fr; background: var(--background); box-shadow: 0 0 1rem 0.6rem var(--background); }
}

/* A phone is this narrow only when its text is large. Margins give way, and rows wrap. */
@media (width < 22rem) {
  :root { --spacing: 4px; }
  .controls { grid-template-columns: 1fr 1fr; }
  dialog { max-width: calc(100vw - 1rem); }
}
