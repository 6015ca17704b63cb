/* On a phone, the hours and the calendar come straight after whatever needs an answer. */
@media (width <= 56rem) {
  .with-aside { gap: 1.5rem }
  .sections { display: contents }
  .sections > :global(#to-answer) { order: -2 }
  aside { order: -1 }
}
