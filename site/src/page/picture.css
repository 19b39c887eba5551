.stage { position: relative; flex: 1; min-height: 0; background: #a9c9e4; }
.frame { position: absolute; inset: 0; overflow: clip; }
canvas { display: block; width: 100%; height: 100%; cursor: crosshair; touch-action: none; }

/* With Look, a swipe scrolls the page, and a finger that rests mustn't start a selection. */
canvas.looking { touch-action: manipulation; -webkit-user-select: none; user-select: none; }

hgroup { position: absolute; z-index: 1; top: 0.9rem; left: 0.9rem; width: clamp(13rem, 22%, 24rem); padding: 0.7rem 0.9rem; border-radius: var(--radius); background: rgb(253 251 246 / 0.82); pointer-events: none; }
h1 { margin: 0 0 0.2rem; font-size: clamp(1.15rem, 1.65vw, 1.9rem); }
hgroup p { margin: 0; color: var(--foreground); font-size: 1rem; line-height: 1.35; }
.alert { position: absolute; inset: 45% auto auto 50%; translate: -50%; }

hgroup #hint { margin-top: 0.45rem; padding-top: 0.45rem; border-top: 1px solid rgb(0 0 0 / 0.12); color: var(--primary-text); font-size: 0.9rem; }

#band { position: absolute; margin: 0; padding: 0 0.5rem; border-radius: var(--radius); background: rgb(253 251 246 / 0.9); font-weight: 600; font-variant-numeric: tabular-nums; white-space: nowrap; translate: -50% -50%; pointer-events: none; }

canvas:focus-visible { outline: 3px solid var(--primary); outline-offset: -3px; }
#keys { display: none; position: absolute; bottom: 0.5rem; left: 0.9rem; margin: 0 0.9rem 0 0; padding: 0.2rem 0.6rem; border-radius: var(--radius); background: var(--background); font-size: 0.9rem; pointer-events: none; }
canvas:focus-visible + #keys { display: block; }

/* This leaves room for the note that stands on a card. */
@media (width > 900px) {
  #keys { bottom: 1.8rem; }
}

hgroup .legend { display: grid; grid-template-columns: repeat(3, 1fr); margin-top: 0.45rem; overflow: hidden; border-radius: var(--radius); color: #10200f; font-size: 0.85rem; text-align: center; }
.legend :nth-child(1) { background: #f0b66b; }
.legend :nth-child(2) { background: #5fba70; }
.legend :nth-child(3) { background: #3b62c4; color: white; }

/* In a narrow window the words go above the picture, where they can't hide it. */
@media (max-width: 900px) {
  .stage { flex: none; background: none; }
  .frame { position: relative; height: min(135vw, 62dvh); }
  hgroup { position: static; width: auto; padding-block: 0.2rem 0.5rem; background: none; }
  hgroup #hint { height: 1.3em; margin-top: 0.2rem; padding: 0; border: 0; white-space: nowrap; }
}

/* The hint's height is fixed, so that the picture doesn't move under a finger when it changes. */
@media (max-width: 340px) {
  hgroup #hint { height: 2.7em; white-space: normal; }
}
