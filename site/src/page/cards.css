/* The cards are as wide as the stage above them, so that each stands under its own bay. */
.cards { display: grid; grid-template-columns: repeat(4, 1fr); width: var(--stage-width); max-width: 100%; margin-inline: auto; }
section { position: relative; display: grid; grid-template-columns: minmax(0, 1fr); align-content: start; gap: 0.3rem; min-width: 0; padding: 0.6rem 0.9rem; }
section + section { border-inline-start: 1px solid var(--border); }
header { display: flex; align-items: baseline; justify-content: space-between; gap: 0.5rem; }
h2 { margin: 0; overflow: hidden; font-family: var(--font-heading); font-size: 1.1rem; text-overflow: ellipsis; white-space: nowrap; }
p { margin: 0; color: var(--muted-foreground); font-size: 0.8rem; }
.score { white-space: nowrap; }
.score strong { color: var(--foreground); font-size: 1.15rem; }
.score, .books { font-variant-numeric: tabular-nums; }

.middle { display: flex; align-items: center; gap: 0.5rem; min-height: 1.8rem; font-size: 0.85rem; }
.middle select { width: auto; height: 1.8rem; min-height: 0; padding-block: 0; font-size: inherit; }
.middle input { flex: 1; min-width: 0; height: 1.8rem; min-height: 0; }
#ration { font-weight: normal; font-variant-numeric: tabular-nums; white-space: nowrap; }
.condition { min-width: 5.4em; color: color-mix(in oklab, var(--tone) 65%, var(--foreground)); font-weight: 600; }
.strip { display: flex; height: 0.55rem; overflow: hidden; border-radius: 1rem; background: var(--border); }
.strip i { background: var(--tone); }
.diary { flex: 1; height: 0.35rem; }

.ahead { padding: 0.1rem 0.5rem; border-radius: var(--radius); background: color-mix(in oklab, #3b94cc 18%, var(--background)); color: var(--foreground); text-align: center; }

/* It stands on top of its card, since a taller card would move the picture under the tool. */
@media (width > 900px) {
  .ahead { position: absolute; inset: auto 0.25rem 100%; padding-inline: 0; border-end-start-radius: 0; border-end-end-radius: 0; pointer-events: none; }
}

.books { display: grid; gap: 0.2rem; }
.books p { line-height: 1.25; text-align: end; white-space: nowrap; }
.foot { display: flex; align-items: center; justify-content: space-between; white-space: nowrap; }
.foot label { align-items: center; gap: 0.35rem; font-size: 0.85rem; }
.copies { display: flex; align-items: center; gap: 0.25rem; color: var(--muted-foreground); font-size: 0.8rem; }
.copies button { width: 24px; height: 24px; min-height: 0; padding: 0; font-size: inherit; }
dl { display: flex; justify-content: space-between; gap: 0.3rem; margin: 0; font-size: 0.8rem; line-height: 1.25; }
dt { color: var(--muted-foreground); font-size: inherit; white-space: nowrap; }
dt::before { content: ""; display: inline-block; width: 0.55em; height: 0.55em; margin-inline-end: 0.25em; border-radius: 50%; background: var(--tone); }
dd { margin: 0 0 0 0.8em; font-weight: 600; }

.is-thriving, .to-drunk { --tone: #4c9a3f; }
.is-recovering { --tone: #a9c457; }
.is-thirsty, .to-evaporated { --tone: #e8a32e; }
.is-drowning, .to-stored { --tone: #3b94cc; }
.is-dead, .to-drained { --tone: #7d7490; }

@media (901px <= width < 1120px) {
  section { padding-inline: 0.5rem; }
  h2 { font-size: 1rem; }
  .copies { gap: 0.1rem; }
  dl, .ahead, .copies, .books p { font-size: 0.72rem; }
}

@media (max-width: 900px) {
  .cards { grid-template-columns: repeat(auto-fit, minmax(18rem, 1fr)); width: 100%; }
  section { border-block-end: 1px solid var(--border); }
}

@media (pointer: coarse) and (max-width: 900px) {
  .copies button { width: 2.75rem; height: 2.25rem; }
  .foot label { min-height: 2.25rem; }
}
