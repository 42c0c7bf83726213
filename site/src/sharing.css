/* This is drawn inside the result card too, whose text is centered. */
.share { text-align: start }
input { width: 100% }
footer { flex-wrap: wrap }
.outcome { flex-basis: 100%; min-height: 1lh; color: var(--marigold) }
