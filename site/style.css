@import "stet/look";

@palette { color: #1fa7b8 }

html, body { margin: 0; height: 100%; overflow: hidden; background: #06304f; }
main { --toasts-inset: auto 1rem 8rem auto; color: #e9f6f7; }
canvas { position: fixed; inset: 0; width: 100%; height: 100%; touch-action: none; cursor: crosshair; }

.panel {
  padding: 0.75rem 1rem;
  border: 1px solid rgb(255 255 255 / 0.12);
  border-radius: 14px;
  background: rgb(5 26 40 / 0.86);
  box-shadow: 0 6px 24px rgb(0 12 24 / 0.35);
  pointer-events: auto;
}

.no-gpu { position: fixed; top: 45%; left: 50%; translate: -50% -50%; }

/* These match the colors in the picture. */
.ink-goatfish { --ink: #ffd426; }
.ink-wrasse { --ink: #dc78ff; }
.ink-grouper { --ink: #55a8ff; }
.ink-sergeant { --ink: #edf5f3; }
.ink-shrimp { --ink: #ffa3a8; }

/* The toolbar */
.toolbar { position: fixed; inset: auto 0 0.75rem; display: grid; justify-items: center; gap: 0.4rem; pointer-events: none; }
.toolbar .panel { display: flex; gap: 0.5rem; padding: 0.35rem; }
.hint { margin: 0 0.5rem; padding: 0.15rem 0.8rem; border-radius: 1rem; background: rgb(5 26 40 / 0.7); font-size: 0.85rem; text-align: center; }
.tools { display: flex; gap: 2px; }
.tools button { flex-direction: column; gap: 0.15rem; width: 4.4rem; height: auto; padding: 0.45rem 0 0.3rem; border-radius: 10px; font-size: 0.75rem; }
.tools svg { width: 1.5rem; height: 1.5rem; color: var(--ink); }
.tools [aria-pressed="true"] { background: color-mix(in srgb, var(--ink) 20%, transparent); box-shadow: inset 0 0 0 1.5px var(--ink); }
