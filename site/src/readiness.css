/* It's always one line, so that the buttons below it hold still when its words change. */
.readiness {
  color: var(--idle);
  font-size: 0.8rem;
  font-weight: 600;
  line-height: 1.3;
  white-space: nowrap;
}

.ready { color: var(--good) }
