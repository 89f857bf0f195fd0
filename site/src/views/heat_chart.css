.chart { --name: min(8.5rem, 30%); --figures: 5.6rem; font-size: .8125rem; }

.firing { padding-block: .45rem .5rem; border-top: 1px solid var(--border); }

.firing header {
  display: flex;
  flex-wrap: wrap;
  align-items: baseline;
  justify-content: space-between;
  gap: 0 1rem;
  margin-bottom: .25rem;
}

.firing h3 { margin: 0; font-size: 1rem; font-weight: 400; }
.firing strong { color: var(--flame); }
.firing small { color: var(--muted-foreground); font-size: .75rem; }
.caution { margin: 0 0 .25rem; color: var(--warning); }

.ranges { position: relative; }

.range {
  display: grid;
  grid-template-columns: var(--name) 1fr var(--figures);
  align-items: center;
  min-height: 1.4rem;
}

.name { padding-right: .5rem; overflow-wrap: anywhere; line-height: 1.2; }

.figures {
  color: var(--muted-foreground);
  font-size: .75rem;
  font-variant-numeric: tabular-nums;
  text-align: right;
  white-space: nowrap;
}

.track {
  position: relative;
  height: .7rem;
  background: linear-gradient(var(--border), var(--border)) center / 100% 1px no-repeat;
}

.bar {
  position: absolute;
  height: 100%;
  min-width: 3px;
  border-radius: 3px;
  box-shadow: inset 0 0 0 1px var(--swatch-edge);
  transition: left .3s, width .3s;
}

.axis .track {
  height: 1rem;
  background: none;
  color: var(--muted-foreground);
  font-size: .6875rem;
}

.axis .track span { position: absolute; translate: -50%; }

.overlay { position: absolute; inset: 0 var(--figures) 0 var(--name); }
.heat { border-left: 2px solid var(--flame); }
.heat.later { border-left: 1px dashed var(--flame); }
.overlay .heat { position: absolute; inset-block: 0; translate: -50%; transition: left .3s; }

.clash { padding: .5rem .65rem 1.5rem; border-radius: 7px; background: var(--card); }

.gap {
  position: absolute;
  inset-block: 0;
  border-inline: 1px solid var(--destructive);
  background: repeating-linear-gradient(135deg, #e0303040 0 2px, transparent 2px 6px);
}

.gap b {
  position: absolute;
  top: 100%;
  left: 50%;
  translate: -50%;
  color: var(--destructive);
  font-size: .75rem;
  white-space: nowrap;
}

.legend {
  display: flex;
  flex-wrap: wrap;
  gap: 0 1.25rem;
  margin: 0;
  padding-top: .5rem;
  border-top: 1px solid var(--border);
  color: var(--muted-foreground);
  font-size: .75rem;
}

.legend .heat { margin-right: .4rem; }
