p {
  margin: 0;
  padding: 0.4rem 0.75rem;
  border-top: 2px solid var(--bad);
  background: var(--bad-wash);
  color: var(--bad);
  font-size: calc(0.8 * var(--snug-rem));
  font-weight: 600;
  line-height: 1.3;
}
