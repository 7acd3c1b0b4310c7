@import "stet/look";

@palette { color: #1fa7b8 }

html, body { margin: 0; height: 100%; overflow: hidden; background: #06304f; }
canvas { position: fixed; inset: 0; width: 100%; height: 100%; touch-action: none; cursor: grab; }

.panel {
  position: fixed;
  padding: 0.75rem 1rem;
  border: 1px solid rgb(255 255 255 / 0.12);
  border-radius: 14px;
  color: #e9f6f7;
  background: rgb(5 26 40 / 0.84);
}

.no-gpu { top: 45%; left: 50%; translate: -50% -50%; }
