@import "stet/look";

@palette { color: #3d7a45; gray: warm }

:root { --font-size: 14px; --font-heading: "Iowan Old Style", "Palatino Linotype", Georgia, "Liberation Serif", serif; }

/* The stage is 192 by 92 centimeters, and the bar and the cards take about 13.5rem of the window. */
main { --stage-width: max((100dvh - 13.5rem) * 192 / 92, 900px); display: flex; flex-direction: column; height: 100dvh; min-height: 34rem; }

.stage { position: relative; flex: 1; min-height: 0; background: #a9c9e4; }
.stage canvas { position: absolute; inset: 0; width: 100%; height: 100%; touch-action: none; }
.stage .alert { position: absolute; inset: 45% auto auto 50%; translate: -50%; }

@media (max-width: 900px) {
  main { height: auto; }
  .stage { flex: none; height: min(115vw, 62dvh); }
}
