@import "stet/look";

@palette { color: #0b7285 }

:root {
  --radius: 0.6rem;
  --page: light-dark(#f4f9fa, #0b171d);
  --well: light-dark(#e4eff2, #12232b);
  --card: light-dark(#fff, #182f39);
  --popover: light-dark(#fff, #182f39);
  --secondary: light-dark(#e8f0f2, #10252e);
  --accent: light-dark(#e1ebee, #0e2129);
  --border: light-dark(#d9e5e8, #27424e);
  --input: light-dark(#718287, #7d949e);
  --muted-foreground: light-dark(#53646a, #a9bec6);
  --water: linear-gradient(#1683a3, #0b4766);

  /* A condition colors whatever shows it: `tone` is for text, and `tone-mark` for shapes. */
  --tone: var(--primary-text);
  --tone-soft: var(--selected);
  --tone-mark: light-dark(#2196b3, #3fb4d0);
}

[data-condition="sick"], [data-condition="recalled"] {
  --tone: var(--destructive);
  --tone-soft: var(--destructive-soft);
  --tone-mark: #e5484d;
}

[data-condition="held"], [data-condition="exposed"] {
  --tone: var(--warning);
  --tone-soft: var(--warning-soft);
  --tone-mark: #eda01f;
}

[data-condition="suspect"] { --tone-mark: #e3d26f }

[data-condition="ready"] {
  --tone: var(--success);
  --tone-soft: var(--success-soft);
  --tone-mark: #2fab6f;
}

html, body { background: var(--page) }

.app {
  display: grid;
  grid-template-columns: minmax(0, 1fr);
  gap: 0.9rem;
  max-width: 84rem;
  margin: auto;
  padding: 1rem 1.25rem 3rem;
}

.toolbar { display: flex; flex-wrap: wrap; align-items: center; gap: 0.5rem }

/* A form keeps its top edge still while its preview grows and shrinks. */
.form-dialog {
  width: min(39rem, 100% - 1.5rem);
  max-width: none;
  max-height: 90dvh;
  margin-top: 5dvh;
}
.form-dialog form {
  display: grid;
  grid-template-columns: minmax(0, 1fr);
  gap: 1rem;
  max-width: none;
}
.form-dialog form > p { margin: 0 }
.form-dialog hgroup p { color: var(--muted-foreground) }
.fields {
  display: grid;
  grid-template-columns: repeat(auto-fit, minmax(13rem, 1fr));
  gap: 0.75rem 1rem;
}
.fields :is(input, select) { width: 100%; min-width: 0 }

.cost {
  padding: 0.1rem 0.55rem;
  border-radius: 1rem;
  background: var(--success-soft);
  color: var(--success);
  font-size: 0.8125rem;
  font-weight: 600;
  white-space: nowrap;
}
.cost[data-weight="delay"] { background: var(--warning-soft); color: var(--warning) }
.cost[data-weight="illness"], .cost[data-weight="recall"] {
  background: var(--destructive-soft);
  color: var(--destructive);
}

.panel {
  display: grid;
  grid-template-columns: minmax(0, 1fr);
  gap: 0.75rem;
  padding: 1rem;
  border: 1px solid var(--border);
  border-radius: 1rem;
  background: var(--card);
}
.panel > p, .stack > p { margin: 0 }
del { color: var(--muted-foreground) }

/* A list under a heading, in a sheet or a dialog. Each row may have a picture, and a button. */
.listing { padding-top: 1rem; border-top: 1px solid var(--border) }
.listing h3 { margin: 0 0 0.6rem; font-size: 0.9rem }
.listing :is(ol, ul) { display: grid; gap: 0.5rem; margin: 0; padding: 0 }
.listing li { display: flex; align-items: center; gap: 0.75rem; margin: 0 }
.listing li > div {
  display: grid;
  flex: 1;
  min-width: 0;
  line-height: 1.35;
  overflow-wrap: anywhere;
}
.listing small { color: var(--muted-foreground); font-size: 0.8125rem }

main { position: relative }
[role="tablist"] { margin-bottom: 0.9rem }

.app:has(.landing .sortable-gap) .sortable-row.lifted { opacity: 0 }
