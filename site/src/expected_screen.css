.week { display: grid; grid-template-columns: repeat(7, minmax(7.5rem, 1fr)); gap: .5rem; padding: 1px; overflow-x: auto }

.day { display: grid; grid-template-rows: auto 1fr auto; gap: .6rem; min-height: 11rem; padding: .75rem; color: inherit; text-decoration: none }
.day:hover { border-color: var(--primary) }
.day[aria-current] { border-color: var(--primary); box-shadow: 0 0 0 1px var(--primary); background: color-mix(in srgb, var(--primary) 6%, var(--card)) }
.day small, .day b { display: block }
.day b { font-size: 1.1rem }

.names { display: grid; gap: .25rem; align-content: start }
.name { overflow: hidden; padding: .15rem .45rem; border-radius: .35rem; background: var(--primary); color: var(--primary-foreground); font-size: .82rem; text-overflow: ellipsis; white-space: nowrap }

.groups { --gap: 1rem; margin-top: 0; align-items: start }
.groups .stack { --gap: .25rem }
