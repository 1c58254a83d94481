.line-chart { display: flex; flex-wrap: wrap; gap: 1rem 1.25rem }
.chart { flex: 999 1 30rem; min-width: 0 }

header { display: flex; flex-wrap: wrap; align-items: baseline; gap: 0 0.75rem }
h2 { margin: 0; font-size: 1.25rem }

.scroller { overflow-x: auto }
.bars {
  --plot: 10.5rem;
  position: relative;
  display: grid;
  grid-auto-flow: column;
  grid-auto-columns: minmax(1.1rem, 1fr);
  min-width: min-content;
  padding: 1.6rem 2.6rem 0 0;
}

.levels { position: absolute; inset: 1.6rem 2.6rem auto 0; z-index: 1; height: var(--plot); pointer-events: none }
.level {
  position: absolute;
  inset: auto 0 0;
  border-top: 1.5px solid var(--slow);
  color: var(--slow);
  transition: height 0.3s;
}
.level span {
  position: absolute;
  bottom: calc(100% + 3px);
  left: 0;
  padding: 0 0.25rem;
  border-radius: 3px;
  background: var(--card);
  font-size: 0.72rem;
  font-weight: 600;
  line-height: 1.2;
}
.level.quote { border-top: 1.5px dashed var(--ink); color: var(--ink) }
.level.quote span { top: -0.9rem; bottom: auto; left: 100%; width: 2.6rem; padding-right: 0 }

.station {
  display: flex;
  flex-direction: column;
  align-items: stretch;
  justify-content: start;
  gap: 0;
  min-width: 0;
  padding: 0 0 0.25rem;
  border-radius: 4px;
  text-align: center;
  line-height: 1.3;
}
.station:hover, .station:focus { background: var(--paper) }

.plot { display: flex; align-items: end; height: var(--plot); padding: 0 12%; border-bottom: 1px solid var(--ink) }
.bar {
  display: flex;
  flex: 1;
  flex-direction: column-reverse;
  gap: 1.5px;
  overflow: hidden;
  border-radius: 3px 3px 0 0;
  transition: height 0.3s;
}
.slice { background: var(--bar) }
.slowest .bar { outline: 2px solid var(--slow) }
.slowest .slice { background: var(--slow) }
.chart .slice.new { background: repeating-linear-gradient(135deg, var(--new) 0 5px, #f7c96f 5px 7px) }

.place { margin-top: 0.2rem; font-size: 0.8rem; font-weight: 650 }
.code { color: var(--muted-foreground); font-size: 0.68rem }
.slowest .place, .slowest .code { color: var(--slow) }
.crew { display: flex; flex-wrap: wrap; justify-content: center; gap: 2px; max-width: 22px; margin: 2px auto 0; font-size: 0.68rem }
.crew i { width: 5px; height: 5px; border-radius: 50%; background: var(--ink) }

.detail { display: flex; flex: 1 1 17rem; min-height: 15rem; flex-direction: column; padding: 0.9rem 1rem; border-radius: var(--radius); background: var(--paper) }
.detail.slowest { background: var(--slow-soft) }
.detail h3 { margin: 0 0 0.5rem; font-size: 1.05rem }
.detail ul { flex: 1; margin: 0 0 0.5rem; padding: 0; list-style: none }
.detail li { display: flex; justify-content: space-between; gap: 0.5rem; margin: 0; padding: 0.25rem 0; border-top: 1px solid rgb(128 128 128 / 0.2) }
.detail li > :last-child { font-variant-numeric: tabular-nums; white-space: nowrap }
.detail p { margin: 0.15rem 0 0; font-size: 0.85rem }

.key { display: flex; flex-wrap: wrap; gap: 0 0.8rem; margin: 0.4rem 0 0; padding: 0; color: var(--muted-foreground); font-size: 0.72rem }
.key li { display: flex; align-items: center; gap: 0.25rem; margin: 0 }
.swatch { width: 0.75rem; height: 0.75rem; border-radius: 2px }

.remedy { display: grid; margin-top: 0.5rem }
.advice { height: auto; white-space: normal; text-align: start }
.tucked:not(:focus-within) { position: absolute; width: 1px; height: 1px; overflow: hidden; clip-path: inset(50%) }
