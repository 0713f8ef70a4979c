.portrait {
  flex: none;
  width: clamp(var(--least-portrait-size), 8vw, 5.5rem);
  border: 3px solid var(--brass);
  border-radius: 50%;
  background: #9fc3c9;
}

.tutor {
  display: flex;
  gap: 0.6rem 1.1rem;
  align-items: center;
  max-width: 48rem;
  margin: var(--tutor-gap) auto 0;
}

.tutor p { flex: 1; font-size: 1.1rem; font-style: italic; line-height: 1.3; }
.tutor button { flex: none; min-height: 2.75rem; }
.tutor button[aria-disabled="true"] { background: none; opacity: 0.45; cursor: default; }

@media (width < 760px) {
  .tutor { flex-wrap: wrap; max-width: 32rem; margin-top: 0; }
  .tutor p { font-size: 0.95rem; }
  .tutor button { width: 100%; }
}
