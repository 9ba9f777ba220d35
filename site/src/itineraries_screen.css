.itinerary { --profile-height: 8.5rem; position: relative; display: grid; gap: 1rem 2rem; align-items: center }
.itinerary .stack { --gap: .4rem }
.itinerary:hover { border-color: var(--primary) }
.itinerary a { color: inherit; text-decoration: none }
.itinerary a::after { content: ""; position: absolute; inset: 0; z-index: 1 }

@media (min-width: 48rem) {
  .itinerary { grid-template-columns: 20rem minmax(0, 1fr) }
}
