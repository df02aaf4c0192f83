.discovery {
  display: flex;
  flex-direction: column;
  gap: 8px;
  min-height: 100%;
  padding: 12px 18px 16px;
  text-align: center;
  line-height: 1.45;

  p { margin: 0 }
  h2 { margin-top: 8px; font-size: 1.25rem; line-height: 1.2 }
  .stars { font-size: 3rem }
  .score { color: var(--muted-foreground) }
  footer { display: grid; gap: 8px; margin-top: auto; padding-top: 4px }
  .primary { min-height: 44px; font-size: 1.1rem; font-weight: 700 }
}

/* On a phone, the close-up is an inset beside the footer, which is tall enough to keep it off the text. */
@media (width <= 700px) {
  .discovery footer { width: var(--beside-inset); min-height: calc(var(--inset-size) + 4px); margin-left: auto }
  .discovery footer button { white-space: normal; line-height: 1.15 }
}

.stars { color: #7d7a6e; line-height: 1; white-space: nowrap }
.earned { color: #f0a000 }

/* The selected tab keeps its own colors, so its stars have to take those. */
@media (forced-colors: active) {
  .stars, .earned { color: inherit }
}

@media (prefers-reduced-motion: no-preference) {
  .discovery .earned { display: inline-block; animation: pop 0.5s backwards }
  .discovery .earned:nth-child(2) { animation-delay: 0.2s }
  .discovery .earned:nth-child(3) { animation-delay: 0.4s }
}

@keyframes pop {
  from { scale: 0; rotate: -90deg }
  70% { scale: 1.3 }
}
