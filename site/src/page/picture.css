.stage { position: relative; flex: 1; min-height: 0; background: #a9c9e4; }
canvas { position: absolute; inset: 0; width: 100%; height: 100%; cursor: crosshair; touch-action: none; }
hgroup { position: absolute; top: 0.9rem; left: 0.9rem; width: clamp(13rem, 22%, 24rem); padding: 0.7rem 0.9rem; border-radius: var(--radius); background: rgb(253 251 246 / 0.82); pointer-events: none; }
h1 { margin: 0 0 0.2rem; font-size: clamp(1.15rem, 1.65vw, 1.9rem); }
hgroup p { margin: 0; color: var(--foreground); font-size: 1rem; line-height: 1.35; }
.alert { position: absolute; inset: 45% auto auto 50%; translate: -50%; }

hgroup #hint { margin-top: 0.45rem; padding-top: 0.45rem; border-top: 1px solid rgb(0 0 0 / 0.12); color: var(--primary-text); font-size: 0.9rem; }

@media (max-width: 900px) {
  .stage { flex: none; height: min(115vw, 62dvh); }
}
