.sun { transition: translate 2s }
.clouds { animation: drift 26s ease-in-out infinite alternate }
.birds { animation: drift 11s ease-in-out infinite alternate-reverse }

@keyframes drift {
  to { translate: 60px -4px }
}
