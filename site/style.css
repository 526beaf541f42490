@import "stet/look";

@palette { color: #ffc857; gray: cool }

/* It's always night here. The canvases have the same colors, in src/draw/colors.stet. */
:root {
  --radius: 10px;
  --font-heading: Georgia, "Liberation Serif", serif;
  --night: #0c111d;
  --panel: #151c2e;
  --raised: #212a42;
  --line: #323c58;
  --ink: #eef1f8;
  --dim: #9aa6c3;
  --amber: #ffc857;
  --red: #ff5a5f;
  --green: #3ddc97;
}

/* The look's own buttons, dialogs and tooltips take the same blues. */
.dark {
  --card: #151c2e;
  --popover: #1a2238;
  --muted: #212a42;
  --secondary: #212a42;
  --accent: #2a3450;
  --muted-foreground: #aab4ce;
}

html, body { background: var(--night); color: var(--ink) }

.panel { background: var(--panel); border-radius: 14px; padding: 0.75rem 1rem }
.panel h2 { font-size: 1.15rem; margin: 0 }
.panel p { margin: 0 }
.dim { color: var(--dim) }
