header { display: grid; grid-template-columns: minmax(0, 1fr) auto; align-items: start }

.doorstep { display: grid; grid-template-columns: minmax(0, 1fr); gap: 1rem; align-items: start }
.doorstep > .stack { gap: 1rem }

@media (min-width: 56rem) {
  .doorstep { grid-template: auto 1fr / repeat(2, minmax(0, 1fr)) }
  .beside { grid-area: 1 / 2 / span 2 }
}
