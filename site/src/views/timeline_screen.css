h2 { margin: 0 auto 0 0; font-size: 1rem }

.chart {
  --lane: 3.75rem;
  --portrait: 2.25rem;
  display: grid;
  grid-template: 1.5rem / 12.5rem repeat(var(--days), minmax(0, 1fr));
  grid-auto-rows: var(--lane);
}

.date {
  position: relative;
  display: flex;
  grid-area: 1 / var(--column);
  justify-content: center;
  justify-self: center;
  width: 0;
  color: var(--muted-foreground);
  font-size: 0.75rem;
  white-space: nowrap;
}
.date::after {
  content: "";
  position: absolute;
  top: 1.3rem;
  height: calc(var(--lanes) * var(--lane));
  border-left: 1px solid var(--border);
}
.date.today { color: var(--primary-text); font-weight: 700 }
.date.today::after { border-left: 2px solid var(--ring) }

.lane {
  position: relative;
  display: grid;
  grid-area: var(--row) / 1 / auto / -1;
  grid-template-columns: subgrid;
  align-items: center;
}

.name {
  display: flex;
  align-items: center;
  justify-content: start;
  gap: 0.6rem;
  min-width: 0;
  padding: 0;
  text-align: start;
}
.name > span:last-child { display: grid; min-width: 0; line-height: 1.3 }
.name strong { overflow: hidden; text-overflow: ellipsis; white-space: nowrap }
small { color: var(--muted-foreground); font-size: 0.75rem }

.cell { position: relative; height: 1.15rem; margin-inline: 1px; border-radius: 3px }
.tank {
  position: absolute;
  bottom: 100%;
  z-index: 1;
  padding-inline: 1px 2px;
  border-radius: 3px;
  background: var(--card);
  line-height: 1.25;
  white-space: nowrap;
}

/* Water's arrows come down from the groups, so its labels go underneath. */
.water .tank { top: 100%; bottom: auto }

[data-mark="started"] { background: light-dark(#12465c, #cdeefa) }
[data-mark="counted"] { background: var(--tone-mark) }
[data-mark="uncounted"] {
  background: repeating-linear-gradient(135deg, light-dark(#a9bcc3, #4b616b) 0 2px, light-dark(#e4ecef, #22343c) 0 5px);
}
[data-mark="exposed"] { background: #eda01f }
[data-mark="sick"] { background: #e5484d }
[data-mark="remaining"] { background: var(--card); box-shadow: inset 0 0 0 1px var(--tone-mark) }
[data-mark="ready"] { background: var(--card); box-shadow: inset 0 0 0 3px #2fab6f }
[data-mark="cleared"] { background: #2fab6f }
[data-mark="suspect"] { background: #e3d26f }
[data-mark="disinfected"] { background: #8a6fe0 }

[data-passage] { --stroke: solid; color: light-dark(#a3152b, #ff9a9e) }
[data-passage="net"] { --stroke: dashed }
[data-passage="harmless_net"] { --stroke: dotted; color: var(--muted-foreground) }

/* An arrow runs from the middle of the giver's lane to the edge of the receiver's cell. */
.arrow {
  position: relative;
  z-index: 1;
  grid-area: var(--row) / var(--column) / span var(--rows);
  justify-self: center;
  margin-block: calc(var(--lane) / 2) calc(var(--lane) / 2 + 1rem);
  border-left: 2px var(--stroke);
  pointer-events: none;
}
.arrow.upward { margin-block: calc(var(--lane) / 2 + 1rem) calc(var(--lane) / 2); scale: 1 -1 }
.arrow::before, .arrow::after { content: ""; position: absolute; background: currentColor }
.arrow::before {
  top: -4px;
  left: -5px;
  width: 8px;
  height: 8px;
  border-radius: 50%;
  box-shadow: 0 0 0 1.5px var(--card);
}
.arrow::after {
  top: calc(100% - 2px);
  left: -7px;
  width: 12px;
  height: 9px;
  clip-path: polygon(0 0, 100% 0, 50% 100%);
}

.legend {
  display: flex;
  flex-wrap: wrap;
  gap: 0.35rem 1.1rem;
  margin: 0;
  padding: 0;
  color: var(--muted-foreground);
  font-size: 0.8125rem;
}
.legend li { display: flex; align-items: center; gap: 0.4rem; margin: 0 }
.swatch { width: 0.9rem; height: 0.9rem; border-radius: 3px }
.line { width: 1.4rem; border-top: 2px var(--stroke) }

/* On a narrow screen the days take the whole width, with each name above its lane. */
@media (width < 48rem) {
  .chart { --lane: 4.25rem; grid-template-columns: 0 repeat(var(--days), minmax(0, 1fr)) }
  .date { font-size: 0.625rem }
  .name {
    align-self: start;
    width: max-content;
    max-width: 75vw;
    min-height: 0;
    height: 1.45rem;
    background: var(--card);
  }
  .name > :global(.portrait), .name small { display: none }
  .name strong { font-size: 0.8125rem }
  .cell { margin-inline: 0.5px; border-radius: 1px }
  .tank { top: 100%; bottom: auto; font-size: 0.6875rem }
}
