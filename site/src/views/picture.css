.picture { display: block; width: 100%; height: auto }

.tray { fill: color-mix(in srgb, var(--side) 8%, transparent) }
.dot { fill: var(--side) }

.halo { fill: var(--card); stroke: color-mix(in srgb, var(--side) 45%, transparent) }
.halo.torn { fill: color-mix(in srgb, var(--leak) 10%, var(--card)); stroke: var(--leak); stroke-width: 1.5 }

@media (prefers-reduced-motion: no-preference) {
  .dot { transition: translate 0.7s cubic-bezier(0.5, 0, 0.2, 1), fill 0.5s, r 0.7s }
  .halo, .tray { animation: appear 1.1s ease-in }
}

@keyframes appear {
  from, 60% { opacity: 0 }
}
