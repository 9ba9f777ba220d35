.shell > header, .shell > header nav { background: #141a42 }
nav a { color: #c3c8ee }
nav a:hover, nav a[aria-current] { background: #ffffff1f; color: white }
.waiting, .overdue-count { padding: 0 .4em; border-radius: 1em; background: #f5c26b; color: #141a42; font-size: .85em; font-weight: 650 }
.overdue-count { background: #ff8a80 }
.account { color: inherit; text-decoration: none; flex-wrap: nowrap }

.doorway { display: grid; grid-template-columns: 1.1fr 1fr; min-height: 100dvh }
.doorway aside { padding: clamp(1.5rem, 5vw, 4rem); color: #dfe3ff; background: #0b1030 url(/night-sky.svg) bottom / cover }
.doorway aside p { max-width: 28rem; font-size: 1.1rem }
.doorway aside .app-name { margin-bottom: .75rem; color: white; font-size: clamp(1.6rem, 3vw, 2.4rem); font-weight: 650; line-height: 1.1 }
.doorway main { place-self: center; width: min(27rem, 100%); padding: 1.5rem }

@media (max-width: 48rem) {
  .doorway { grid-template: 21rem 1fr / 1fr }
  .doorway main { align-self: start }
}
