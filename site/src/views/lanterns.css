.lantern {
  pointer-events: none;
  filter: drop-shadow(0 0 30px #ff8a3c);
  animation: rise 2.6s cubic-bezier(0.2, 0.6, 0.3, 1) backwards;
}

.cap { fill: var(--gold) }
.paper { fill: #ee4b2b }

.rib,
.tassel {
  fill: none;
  stroke: var(--gold);
  stroke-width: 5;
  stroke-linecap: round;
}

@keyframes rise {
  from { opacity: 0; transform: translateY(700px) }
}

@media (prefers-reduced-motion: reduce) {
  .lantern { animation: none }
}
