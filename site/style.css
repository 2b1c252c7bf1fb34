@import "stet/look";

@palette { color: #0b6b78; gray: warm }

:root {
  --font-sans: ui-rounded, "SF Pro Rounded", "Trebuchet MS", system-ui, sans-serif;
  --font-heading: "Iowan Old Style", "Palatino Linotype", Palatino, Georgia, serif;
  --radius: 12px;
  --deep: #0c2f3a;
  --paper: #fbf5e6;
  --line: #e2d6b8;
  --gold: #ffd054;
  --gold-ink: #4a2a05;
}

body { margin: 0; background: var(--paper) }

.app { display: grid; grid-template: auto minmax(0, 1fr) / minmax(0, 1fr); height: 100dvh }

.app > header {
  display: flex;
  align-items: center;
  gap: 0.25rem;
  padding: 0.5rem 1rem;
  background: var(--deep);
  color: var(--paper);
}

.app > header h1 { margin: 0 auto 0 0; color: inherit; font-size: 1.4rem; font-style: italic }

.app > main { display: grid; grid-template: minmax(0, 1fr) / minmax(0, 1fr) 25rem; padding: 0 }

.stage { position: relative; background: #2aa3a6 }
.stage canvas { position: absolute; inset: 0; width: 100%; height: 100% }
#rocks { pointer-events: none }
