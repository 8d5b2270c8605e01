.climbers { display: grid; grid-template-columns: repeat(auto-fit, minmax(14rem, 1fr)); gap: 0.75rem }
.climber { padding-block: 0.55rem }
header { display: flex; align-items: center; white-space: nowrap }
h2 { margin: 0; color: color-mix(in srgb, var(--kit) 65%, white); font-size: 1rem; line-height: 1.5rem }
span { margin-inline: 0.5rem auto }
span, p { color: var(--muted-foreground); font-size: 0.85rem; line-height: 1.25 }
p { margin: 0 }
svg { min-width: 0; width: 1.6rem }
