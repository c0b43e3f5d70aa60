.lane {
  display: flex;
  flex-direction: column;
  border: 1px solid var(--border);
  border-radius: var(--radius);
  background: linear-gradient(100deg, color-mix(in srgb, var(--good) 9%, var(--card)), var(--card) 45%);
  overflow: hidden;
  container-type: inline-size;
}

header { display: flex; align-items: center; gap: 0.6rem; min-height: 2.6rem; padding: 0.4rem 0.6rem 0 0.8rem; }
.ware { flex: none; width: 2rem; height: 2rem; }
h2 { margin: 0; color: var(--good); font-size: 1.25rem; }
.terms { flex: 1; margin: 0; color: var(--muted-foreground); font-size: 0.82rem; line-height: 1.2; }
.terms b { color: var(--foreground); }
.customer { display: block; color: var(--customer); }

/* In a narrow lane, a second button leaves no room for the terms beside it. */
@container (width < 38rem) {
  header.licensed { flex-wrap: wrap; gap: 0.1rem 0.4rem; }
  .licensed h2 { flex: 1; }
  .licensed .terms { order: 1; flex-basis: 100%; }
}

/* With large text on a phone, there's no room for them beside even one. */
@container (width < 21rem) {
  header, header.licensed { flex-wrap: wrap; gap: 0.1rem 0.25rem; padding-inline: 0.4rem; }
  header button { padding-inline: 0.4rem; }
  h2 { flex: 1; font-size: 1.1rem; }
  .terms { order: 1; flex-basis: 100%; }
  .ware { width: 32px; height: 32px; }
  .plot { margin-bottom: 0.7rem; }
}

/* Two buttons go under the heading together. */
@container (width < 16.5rem) {
  .licensed h2 { flex-basis: 80%; }
}

.plot { position: relative; flex: 1; min-height: 8.5rem; }
.plot canvas { position: absolute; inset: 0; width: 100%; height: 100%; }
.days { position: absolute; inset: 0; display: flex; }

.day { position: relative; flex: 1 1 0; min-width: 0; height: 100%; padding: 0; border-radius: 8px; container-type: inline-size; }
button.day { cursor: zoom-in; outline-offset: -2px; touch-action: manipulation; background: none; }
button.day[aria-disabled="true"] { cursor: default; opacity: 1; }
@media (hover: hover) {
  button.day:not([aria-disabled="true"]):hover { background: rgb(255 255 255 / 0.06); }
}

button.day.loading { box-shadow: inset 0 0 18px -4px var(--good); }
.queued, .hint { position: absolute; top: 17%; left: 50%; translate: -50%; width: max-content; max-width: 100%; padding: 0 0.5rem; border-radius: 0.75rem; text-align: center; white-space: normal; background: var(--foreground); color: var(--background); font-weight: 700; }
.queued { overflow-wrap: anywhere; }

/* A band shows its next question when it's pointed at, and throughout the first market. */
.hint { border: 1px solid var(--good); background: var(--background); color: var(--foreground); font-size: 0.72rem; font-weight: 400; opacity: 0; pointer-events: none; }
.inviting .hint, :focus-visible > .hint { opacity: 1; }
@media (hover: hover) {
  :hover > .hint { opacity: 1; }
}

/* The customer's line is about a third of the way up the chart's scale, and these words leave room
   for a figure between it and them. The scale's margins come from drawing/chart.stet. */
.pledge {
  --scale-height: calc(100% - var(--top-margin) - var(--bottom-margin));
  --room-for-figure: 18px;
  position: absolute;
  inset: auto 0 calc(var(--bottom-margin) + var(--scale-height) / 3 + var(--room-for-figure));
  text-shadow: 0 0 3px var(--card), 0 0 3px var(--card);
  color: var(--sure);
  font-size: 0.72rem;
  line-height: 1;
  font-weight: 600;
  text-align: center;
  white-space: normal;
}

.when { position: absolute; inset: auto 0 3px; display: flex; justify-content: center; gap: 0.3rem; font-size: min(0.72rem, 14cqi); line-height: 18px; font-weight: 600; white-space: nowrap; }
.unseen { display: grid; place-items: center; color: var(--muted-foreground); text-align: center; }
.unseen em { margin-bottom: 1.2rem; font: italic 0.85rem var(--font-heading); }

/* In a narrow column, the band's green floor has to say it alone. */
@container (width < 4.7rem) {
  .when { font-size: 0.64rem; }
  .when b { display: none; }

  /* A word can't wrap, so these grow with the browser's text only until they fill the column. */
  .hint, .queued { padding: 0 min(0.2rem, 4cqi); }
  .hint { font-size: min(0.62rem, 30cqi); }
  .pledge { font-size: min(0.58rem, 25cqi); }
  .unseen em { font-size: min(0.85rem, 38cqi); }
}

/* Where a date doesn't fit, its month hangs under its day. Only a lane that's under 21rem wide has
   such columns, and it leaves room for that. */
@container (width < 2.35rem) {
  .when { inset: calc(100% - 20px) 0 auto; line-height: 1.05; text-align: center; word-spacing: 100cqi; white-space: normal; }
}

/* A high-contrast theme can't recolor a canvas, so a chart keeps the dark ground that it's drawn
   for, and the words over it keep their colors. A button's border would cut across its lines. */
@media (forced-colors: active) {
  .lane { forced-color-adjust: none; border-color: CanvasText; color: var(--foreground); }
  header { forced-color-adjust: auto; background: Canvas; }
  button.day { border: none; }
}
