.outlook {
  display: grid;
  grid-template-columns: repeat(auto-fit, minmax(min(19rem, 100%), 1fr));
  gap: 0.6rem 1rem;
  padding: 0.6rem 0.8rem 0.3rem;
  border-radius: 0.6rem;
  background: var(--desk);
}

.alert { margin: 0; }
ul { margin: 0.2rem 0 0; padding-left: 1.2rem; }
