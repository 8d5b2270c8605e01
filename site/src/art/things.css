.steam { animation: steam 2.4s ease-out infinite }

@keyframes steam {
  from { opacity: 0; translate: 0 4px }
  30% { opacity: 0.9 }
  to { opacity: 0; translate: -2px -8px }
}
