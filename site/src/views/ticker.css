.ticker {
  position: sticky;
  bottom: 0.5rem;
  display: flex;
  align-items: center;
  justify-content: space-between;
  margin-top: 0.75rem;
  padding: 0.3rem 1rem 0.3rem 0.6rem;
  border: 1px solid var(--border);
  border-radius: 12px;
  background: var(--card);
  box-shadow: 0 2px 14px rgb(0 0 0 / 0.2);
}

svg { width: 4.2rem; height: 4.2rem }
span { color: var(--muted-foreground); font-size: 0.78rem }
b { display: block; color: var(--foreground); font-size: 1.15rem; line-height: 1.2 }

@media (width > 56rem) {
  .ticker { display: none }
}
