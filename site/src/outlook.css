.verdict { --gap: .5rem }

.arrivals { display: grid; grid-template-columns: repeat(auto-fit, minmax(12rem, 1fr)); gap: 1rem }
.arrivals dt, .arrivals dd { margin: 0; color: var(--muted-foreground); font-size: .85rem }
.arrivals dt + dd { color: var(--foreground); font-size: 1.25rem; font-weight: 620 }

.night { display: grid; grid-template-columns: 1.6rem 5.6rem minmax(0, 1fr); gap: .1rem .6rem; align-items: center; padding: .5rem .6rem; border-radius: var(--radius) }
.night.first_break, .night.missing { background: color-mix(in srgb, var(--mark) 9%, transparent) }
.night-number { display: grid; place-items: center; height: 1.6rem; border: 1.5px solid var(--mark); border-radius: 50%; color: var(--mark); font-size: .8rem; font-weight: 650 }
.first_break .night-number { background: var(--mark); color: var(--card) }
.missing .night-number { border-style: dashed }
.place { display: flex; gap: .4rem; align-items: center; justify-content: space-between }
.remark { grid-column: -2; color: var(--mark); font-size: .82rem }
.checked-in { display: inline-flex; gap: .3rem; align-items: center; font-size: .85rem; font-weight: 600 }
.fine .remark { color: var(--muted-foreground) }
.first_break .remark { font-weight: 600 }

@media (max-width: 32rem) {
  .night { grid-template-columns: 1.6rem minmax(0, 1fr) }
  .place { grid-column: -2 }
}
