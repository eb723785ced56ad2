.lantern {
  opacity: 0;
  pointer-events: none;
  filter: drop-shadow(0 0 30px #ff8a3c);
  animation: rise 6s ease-out 2;
}

.cap { fill: var(--gold) }
.paper { fill: #ee4b2b }

.rib,
.tassel {
  fill: none;
  stroke: var(--gold);
  stroke-width: 5;
  stroke-linecap: round;
}

@keyframes rise {
  from { opacity: 0; transform: translateY(1100px) }
  15%, 75% { opacity: 1 }
  to { opacity: 0; transform: translateY(-1150px) }
}

@media (prefers-reduced-motion: reduce) {
  .lantern { animation: none }
}
