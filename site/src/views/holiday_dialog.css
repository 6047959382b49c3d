.holiday-dialog { width: 38rem; max-width: calc(100vw - 1rem); }

/* Short turns make a long list, which would push the buttons far down. */
.preview {
  display: grid;
  grid-template-columns: auto 1fr;
  gap: 0.15rem 0.75rem;
  max-height: 16rem;
  overflow-y: auto;
  padding: 0.6rem 0.8rem;
  border-radius: 0.6rem;
  background: var(--desk);
  font-size: 0.8rem;
}

/* A label that names a first night may wrap, and the fields should still line up. */
.pair { align-items: end; }
