.profile { --sky-height: var(--profile-height, 12rem); padding-top: .6rem; overflow-x: auto; contain: inline-size }
.plot { position: relative; display: grid; grid-auto-flow: column; grid-auto-columns: minmax(2.7rem, 1fr); min-width: min-content }

svg { position: absolute; width: 100%; height: var(--sky-height) }
polygon { fill: var(--mark); opacity: .13; shape-rendering: crispEdges }
line { stroke: var(--mark); stroke-width: 2.5; vector-effect: non-scaling-stroke }

.column { text-align: center; font-size: .75rem }
.column b { display: block; max-height: 2.5em; padding-inline: .1rem; overflow: hidden; font-weight: 500; line-height: 1.25; text-overflow: ellipsis; overflow-wrap: normal }
.column small { display: block; margin-top: .3rem; color: var(--muted-foreground); font-size: inherit }
.sky { position: relative; height: var(--sky-height); border-bottom: 1px solid var(--border) }
.missing .sky { background: repeating-linear-gradient(135deg, transparent 0 6px, color-mix(in srgb, var(--mark) 22%, transparent) 6px 8px) center / min(60%, 3rem) 100% no-repeat }
.missing b, .first_break b, .first_break .dot { color: var(--mark) }

.dot { position: absolute; inset-inline: 0; padding-bottom: .6rem; font-weight: 600; font-variant-numeric: tabular-nums; paint-order: stroke; -webkit-text-stroke: 4px var(--card) }
.dot::after { content: ""; position: absolute; bottom: 0; left: 50%; width: .75rem; height: .75rem; translate: -50% 50%; border: 2.5px solid var(--mark); border-radius: 50%; background: var(--card); box-sizing: border-box }
.arrival .dot::after { background: var(--mark) }
.first_break .dot::after { background: var(--mark); box-shadow: 0 0 0 5px color-mix(in srgb, var(--mark) 25%, transparent) }
.limit { position: absolute; inset-inline: 10%; translate: 0 100%; border-top: 1.5px dashed; color: var(--mark) }
