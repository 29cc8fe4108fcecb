.verdict {
  display: flex;
  align-items: center;
  gap: 0.6rem;
  min-height: 2.9rem;
  padding: 0.35rem 0.5rem 0.35rem 0.9rem;
  border-radius: 12px;
  background: light-dark(#e2f1e7, #1b3328);
  color: light-dark(#17532f, #b4e5c5);
}

.flagged {
  background: light-dark(#ffe3dd, #47201b);
  color: light-dark(#8f1a0c, #ffc6bd);
}

p { flex: 1; margin: 0; }
