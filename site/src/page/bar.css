header { display: flex; flex-wrap: wrap; align-items: center; justify-content: space-between; gap: 0.4rem 1rem; padding: 0.45rem 0.9rem; }
.group { display: flex; align-items: center; gap: 0.4rem; }
select { width: auto; font-weight: 600; }
#clock { min-width: 6.6em; font-variant-numeric: tabular-nums; text-align: end; white-space: nowrap; }

.tools button { gap: 0.35em; padding-inline: 0.6rem; }
.swatch { width: 1.05em; height: 1.05em; border-radius: 30%; box-shadow: inset 0 0 0 1px rgb(0 0 0 / 0.25); }
.of-clay { background: #d4906c; }
.of-loam { background: #84603f; }
.of-sand { background: #e9d3a0; }
.of-gravel { background: radial-gradient(#c4c2bd 55%, #55524d 65%) 0 0 / 50% 50%; }

/* A touch screen's controls are larger, so the tools close up to keep to their row. */
@media (pointer: coarse) {
  .tools button { gap: 0.25em; padding-inline: 0.3rem; }
}

/* The view and the clock have a second row to themselves, unless everything fits in one. */
@media (1180px < width < 1760px) {
  header { row-gap: 0.2rem; }
  header::after { content: ""; order: 1; width: 100%; }
  .tools { margin-inline-start: auto; }
  .views, .time { order: 2; }
}

@media (max-width: 1180px) {
  .tools { display: flex; flex: 1 1 34rem; order: 1; }
  .edits { order: 1; }
  .tools button { flex: 1; }
}

@media (max-width: 960px), (pointer: coarse) and (max-width: 1180px) {
  .words { display: none; }
}

@media (max-width: 880px) {
  .views { order: 2; }
}

@media (max-width: 640px) {
  .group { flex: 1 1 auto; justify-content: space-between; min-width: 0; }
  select { min-width: 0; }
  #clock { flex: 1; text-align: start; }
  .tools button { flex: auto; flex-direction: column; gap: 0.1em; height: auto; padding: 0.3rem 0; font-size: 0.8rem; }

  /* Layer, Undo and the views share a row, which leaves more of the screen to the picture. */
  header { column-gap: 0.4rem; }
  .edits, .views { flex: none; gap: 0.25rem; }
  .edits label { gap: 0.25rem; }
  .icon { width: 2.25rem; min-width: 0; }
  .views button, .time .segmented button { min-width: 1.9rem; padding-inline: 0.45rem; }
}
