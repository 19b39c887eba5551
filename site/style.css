@import "stet/look";

@palette { color: #3d7a45; gray: warm }

:root { --font-size: 14px; --font-heading: "Iowan Old Style", "Palatino Linotype", Georgia, "Liberation Serif", serif; }

/* The stage is 192 by 92 centimeters, and the bar and the cards take about --bars of the window. */
main { --bars: 16.4rem; --stage-width: max((100dvh - var(--bars)) * 192 / 92, 1120px); display: flex; flex-direction: column; height: 100dvh; min-height: 34rem; }

@media (min-width: 1760px) {
  main { --bars: 14.7rem; }
}

@media (max-width: 900px) {
  main { height: auto; }
}
