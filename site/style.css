@import "stet/look";

@palette { color: #f2b84b }

:root {
  --font-heading: Georgia, "Liberation Serif", serif;
  --radius: 10px;
  --night: #11162a;
  --cream: #f7ecd4;
  --gold: #f6c560;
}

/* The browser would otherwise scroll the page to follow a verdict, and move the controls. */
body { margin: 0; background: var(--night); overflow-anchor: none }

.cafe {
  display: grid;
  grid-template: auto minmax(8.2rem, 1fr) minmax(0, auto) / minmax(0, 1fr);
  height: 100dvh;
  padding: 0;
  background: var(--night);
  color: var(--cream);
}

.cafe > header { display: flex; align-items: center; gap: 0.5rem; padding: 0.5rem 1.25rem }
h1 { margin: 0; font-size: 1.35rem; font-style: italic; color: var(--gold); white-space: nowrap }

.stage { position: relative; overflow: hidden }
canvas { position: absolute; inset: 0; width: 100%; height: 100% }

.hold-area, .legs button { touch-action: none }
.hold-area, .legs button, .opening { user-select: none; -webkit-user-select: none; -webkit-touch-callout: none }
.picture { position: absolute; inset: 0; cursor: pointer }

/* The report has room for most verdicts and the advice, so the picture seldom moves as they go.
   Longer ones take room from the picture, and then scroll. The controls keep to the bottom. */
.cafe > footer {
  display: grid;
  grid-template: "report controls tally" minmax(7.4rem, auto) / minmax(0, 1fr) 24rem minmax(0, 1fr);
  align-items: center;
  gap: 1.5rem;
  padding: 0.6rem 1.25rem;
}

.controls { grid-area: controls; align-self: end; display: grid; grid-template-columns: minmax(0, 1fr); gap: 0.45rem; margin-bottom: 1rem }

#hold {
  width: 100%;
  height: 3.2rem;
  padding-inline: 0;
  border: 0;
  font: italic bold 1.15rem var(--font-heading);
  color: #2a1c08;
  background: var(--gold);
  box-shadow: 0 4px 0 #a87820;
  touch-action: none;
}

#hold.held { translate: 0 3px; box-shadow: 0 1px 0 #a87820; background: #ffdf94 }
#hold[aria-disabled="true"] { background: #2b3352; color: #b4bad2; box-shadow: none; opacity: 1 }

.legs { display: grid; grid-template-columns: repeat(4, minmax(0, 1fr)); gap: 0.3rem; margin: 0.2rem 0 0; padding: 0; list-style: none }
.legs li { margin: 0; padding: 0.2rem 0; border: 1px dashed #454e73; border-radius: 6px; font-size: min(0.78rem, 3.35vw); text-align: center; white-space: nowrap; color: #a4abc6 }
.legs li.set { border: 1px solid transparent; background: #2b3352; color: var(--cream) }
.legs li[aria-current="true"] { border: 1px solid var(--gold); color: var(--gold) }

/* A button takes up just its leg's room, so the row stays still as the legs are set. */
.legs li.set:has(button) { padding: 0; border: 0 }
.legs button { display: block; width: 100%; height: 100%; min-height: 0; padding: 0.2rem 0; border: 1px solid var(--cream); border-radius: 6px; font: inherit; color: #2a1c08; background: var(--cream); box-shadow: 0 3px 0 #a3946f }
.legs button:hover { background: #fff }
.legs button:active { translate: 0 2px; box-shadow: 0 1px 0 #a3946f }
.legs button[aria-disabled="true"] { translate: none; border-color: transparent; color: var(--cream); background: none; box-shadow: none; opacity: 1 }

.report { grid-area: report; display: grid; grid-template-columns: auto minmax(0, 1fr); place-content: safe center start; align-items: center; gap: 0.2rem 0.8rem; max-height: 100%; overflow-y: auto }
.report h2 { margin: 0 0 0.1rem; font: italic bold 1.2rem var(--font-heading); color: var(--gold) }
.report p { margin: 0; font-size: 0.85rem; line-height: 1.3; color: #c9cde0 }
.report > p { grid-column: 1 / -1; max-width: 24rem; font: italic 1.05rem/1.35 var(--font-heading); color: var(--cream) }
.report > div + p { font-size: 0.88rem; line-height: 1.15 }

.plan { width: 5rem; border-radius: 10px; background: #1c2340; --verdict: #7ddca4 }
.plan.rocks { --verdict: #f6c560 }
.plan.tips { --verdict: #ff8a7a }
.plan polygon { fill: var(--verdict); fill-opacity: 0.2; stroke: var(--verdict); stroke-width: 7; stroke-linejoin: round }
.plan .foot { fill: #1c2340; stroke: var(--cream); stroke-width: 9 }
.plan .foot.planted { fill: var(--cream) }
.plan .weight { fill: var(--verdict) }

.tally { grid-area: tally; display: flex; justify-content: end; gap: clamp(0.8rem, 2.2vw, 2rem); margin: 0; text-align: center }
.tally.crowded { flex-wrap: wrap; gap: 0 clamp(0.7rem, 5vw - 2.7rem, 2rem) }
.tally.crowded dd { font-size: clamp(0.95rem, 1.65vw, 1.3rem) }
.tally dt { font-size: 0.7rem; letter-spacing: 0.08em; text-transform: uppercase; color: #a4abc6 }
.tally dd { margin: 0; font: bold 1.3rem var(--font-heading); white-space: nowrap }

.over { position: absolute; z-index: 1; right: 1.5rem; bottom: 1.5rem; display: grid; grid-template-rows: minmax(0, 1fr); width: 21rem; max-height: calc(100% - 2rem) }

.note {
  display: grid;
  gap: 0.7rem;
  overflow: auto;
  padding: 1.2rem 1.35rem;
  border: 1px solid #f6c56055;
  border-radius: 14px;
  background: #11162af4;
  box-shadow: 0 12px 40px #0007;
  animation: appear 0.5s both;
}

.note p, .note h2 { margin: 0 }
.note hgroup p { font-size: 0.75rem; letter-spacing: 0.12em; text-transform: uppercase; color: #a4abc6 }
.note h2 { font: italic bold 1.9rem/1.15 var(--font-heading); color: var(--gold) }
.note > p { font: 1.1rem/1.35 var(--font-heading) }
.note .how { font: 0.9rem/1.4 var(--font-sans); color: #c9cde0 }
.note .best { font: bold 0.9rem var(--font-sans); color: var(--gold) }
.note .notice { font: bold 0.95rem var(--font-sans); color: #ff8a7a }
.note .row { margin-top: 0.4rem }
.by-hand, .by-hand textarea { width: 100% }
.note b { color: var(--gold) }

.awards { display: grid; gap: 0.35rem; margin: 0; padding: 0; list-style: none }
.awards li { display: flex; align-items: center; gap: 0.6rem; margin: 0; color: #8f97b8 }
.awards svg { width: 1.4rem; height: 1.4rem }
.awards .won { color: var(--cream) }
.won svg { fill: var(--gold); stroke: var(--gold) }

@keyframes appear { from { opacity: 0 } }

dialog { width: min(30rem, 100vw - 2rem); border: 1px solid #f6c56055; background: #171d36; color: var(--cream) }
dialog h2 { margin: 0; outline: 0; font: italic bold 1.6rem var(--font-heading); color: var(--gold) }

.nights { display: grid; gap: 0.3rem; margin: 1rem 0; padding: 0; list-style: none }
.nights li { margin: 0 }
.nights button { display: flex; align-items: center; gap: 0.2rem; width: 100%; padding: 0.45rem 0.8rem; border-radius: 10px; background: #1f2746 }
.nights button:hover, .nights [aria-current="true"] { background: #2f3a64 }
.nights span { flex: 1; display: grid; text-align: start; font: 1.1rem var(--font-heading) }
.nights small { font: 0.75rem var(--font-sans); color: #b4bad2 }
.nights i { color: #6d769c }

.choice { margin-top: 1rem }
.rules { display: block; margin: 1rem 0 }
.rules dt { margin-top: 0.7rem; font: bold 1.05rem var(--font-heading); color: var(--cream) }
.rules dd { margin: 0.1rem 0 0; font-size: 0.9rem; color: #c9cde0 }

/* A special's cards have more to say, so in a short window they're wider. */
@media (width >= 62rem) and (32rem <= height < 42rem) {
  .over:has(.best) { width: 28rem }
}

/* A phone has smaller totals and verdicts, whichever way it's held. */
@media (width < 62rem), (height < 32rem) {
  .tally { justify-content: space-between; gap: 0.4rem }
  .tally div { display: flex; align-items: baseline; gap: 0.3rem }
  .tally.crowded { gap: 0.4rem; line-height: 1.2 }
  .tally.crowded div { display: block }
  .tally dt { font-size: 0.62rem; letter-spacing: 0.03em }
  .tally dd { font-size: 0.95rem }
  .controls { margin-bottom: 0 }
  .plan { width: 4.2rem }
  .report { padding-bottom: 0.3rem }
  .report h2 { font-size: 1.05rem }
  .report div p { font-size: 0.78rem }
}

/* On a narrow screen the footer stacks, and a card pushes the picture up in place of covering it. */
@media (width < 62rem) and (height >= 32rem), (width < 35rem) {
  /* A window that's shorter than this scrolls, so that the picture isn't squeezed out. */
  .cafe { min-height: 29rem }
  .cafe > header { gap: 0; padding: 0.3rem 0.4rem 0.3rem 0.8rem }
  h1 { font-size: clamp(0.85rem, 4vw, 1.35rem); line-height: 1.1; white-space: normal }
  .cafe > header button { padding-inline: 0.4rem }
  .cafe > header .icon { width: 2.1rem; min-width: 0 }

  .cafe > footer {
    grid-template: "tally" auto "report" minmax(7.6rem, auto) "controls" auto / minmax(0, 28rem);
    justify-content: center;
    gap: 0.2rem;
    padding: 0.4rem 0.8rem 0.7rem;
  }

  .stage { display: flex; flex-direction: column }
  .picture { position: relative; flex: 1; min-height: 8.2rem }
  .over { position: static; order: 1; width: auto; max-height: none }
  .cafe:has(.over) { height: auto; min-height: max(100dvh, 29rem) }
  .note { justify-content: center; grid-template-columns: minmax(0, 28rem); gap: 0.45rem; padding: 0.8rem; border: 0; border-radius: 0 }
  .note h2 { font-size: 1.5rem }
  .cafe:has(.over) > footer { grid-template: "controls" auto / minmax(0, 28rem) }
  .cafe:has(.over) :is(.report, .tally, .legs), .cafe:has(.ending) > footer { display: none }
}

/* On a phone that's held sideways, the footer moves beside the picture. */
@media (width >= 35rem) and (height < 32rem) {
  .cafe { grid-template: auto minmax(0, 1fr) / minmax(0, 1fr) 22rem }
  .cafe > header { grid-column: 1 / -1; padding-block: 0 }
  .cafe > footer { grid-template: "tally" auto "report" minmax(0, 1fr) "controls" auto / minmax(0, 1fr); gap: 0.3rem; padding-inline: 0.7rem }
  .over { position: fixed; inset: 2.75rem 0 0 auto; width: 22rem; max-height: none }
  .note:has(.best) { gap: 0.35rem; padding-block: 0.4rem }
  .note { align-content: safe center; border: 0; border-radius: 0; background: var(--night); box-shadow: none }
}
