.gauges {
  display: flex;
  flex-wrap: wrap;
  align-items: center;
  gap: 0.2rem 1.4rem;
  min-height: 2.4rem;
  margin-bottom: 0.5rem;
  padding-bottom: 0.4rem;
  border-bottom: 1px solid var(--rule);
  font-size: 0.95rem;
}

.gauges p { display: flex; align-items: center; gap: 0.45rem; margin: 0 }
.gauges .patience { margin-left: auto }

.pips i { color: #d9c9a6; font-style: normal; transition: color 0.6s }
.pleasure i { font-size: 1.35rem; line-height: 1 }
.pleasure .lit { color: #c5303f }
.suspicion .lit { color: var(--ink) }

/* A high-contrast theme has one color for both, so an empty sign is drawn as an outline. */
@media (forced-colors: active) {
  .pips i { forced-color-adjust: none; color: Canvas; letter-spacing: 2px; -webkit-text-stroke: 1px CanvasText }
  .gauges .pips .lit { color: CanvasText }
}
