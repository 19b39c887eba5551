@import "stet/look";

@palette { color: #3d7a45; gray: warm }

:root { --font-size: 14px; --font-heading: "Iowan Old Style", "Palatino Linotype", Georgia, "Liberation Serif", serif; }

/* The stage is 192 by 92 centimeters, and the bar and the cards take about 13.5rem of the window. */
main { --stage-width: max((100dvh - 13.5rem) * 192 / 92, 900px); display: flex; flex-direction: column; height: 100dvh; min-height: 34rem; }

.stage { position: relative; flex: 1; min-height: 0; background: #a9c9e4; }
.stage canvas { position: absolute; inset: 0; width: 100%; height: 100%; touch-action: none; }
.stage hgroup { position: absolute; top: 0.9rem; left: 0.9rem; width: clamp(13rem, 22%, 24rem); padding: 0.7rem 0.9rem; border-radius: var(--radius); background: rgb(253 251 246 / 0.82); pointer-events: none; }
.stage h1 { margin: 0 0 0.2rem; font-size: clamp(1.15rem, 1.65vw, 1.9rem); }
.stage hgroup p { margin: 0; color: var(--foreground); font-size: 1rem; line-height: 1.35; }
.stage .alert { position: absolute; inset: 45% auto auto 50%; translate: -50%; }

@media (max-width: 900px) {
  main { height: auto; }
  .stage { flex: none; height: min(115vw, 62dvh); }
}
