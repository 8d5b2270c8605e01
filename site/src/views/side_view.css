.side-view { position: relative; container-type: inline-size; margin: 0 }
svg { display: block; width: 100%; border-radius: var(--panel-radius) }

/* chatter.css places the speech bubble by these, and leaves the corner to the end-on picture. */
svg { --room: 600; --zoom: 1; --inset-zoom: 1; --corner: calc(104 * var(--inset-zoom)) }
.inset { scale: var(--inset-zoom) }

figcaption {
  position: absolute;
  inset: auto auto 0.6rem 0.6rem;
  padding: 0.15rem 0.7rem;
  border-radius: 1rem;
  background: #2b2140d9;
  color: var(--foreground);
  font-size: 0.8rem;
}

.rig { transform-origin: 300px 46px; animation: breeze 3.2s ease-in-out -1.6s infinite alternate }
.patch { fill: var(--safe) }
.rim { fill: none; stroke-width: 7; stroke-linejoin: round }
.strap { stroke: #f4e9f7; stroke-width: 2.5; opacity: 0.8; transition: stroke 0.5s }
.strap.next { stroke: var(--going); stroke-width: 4; opacity: 1 }
.buckle { stroke: var(--ink); stroke-width: 8; stroke-dasharray: 3.5 200; transition: stroke-dashoffset 0.6s }
.thing { scale: 0.72; transition: scale 0.5s ease-in, translate 0.3s }
.thing.eaten { scale: 0; translate: 0 -44px }

/* In a small picture, whatever has to be read is drawn larger. */
@container (width < 300px) {
  figcaption { inset: auto 0 0; padding: 0.15rem 0.4rem; border-radius: 0 0 var(--panel-radius) var(--panel-radius); font-size: 0.65rem; line-height: 1.1; text-align: center; text-wrap: balance }
  svg { --zoom: 2; --inset-zoom: 1.6 }
  .inset text { font-size: 17px }
}

@keyframes breeze {
  from { rotate: -0.4deg }
  to { rotate: 0.4deg }
}
