.price { display: grid; flex: 1 1 17rem; gap: 0.15rem; }

/* The refusal's place is kept, or leaving the field would move the job that's being clicked. */
#price-refusal { min-height: 1lh; font-size: 0.75rem; color: var(--blame); }

label { display: flex; gap: 0.5rem; align-items: center; margin: 0; white-space: nowrap; }
input { width: 4.5rem; text-align: end; }

@media (width >= 56rem) { .price { justify-items: end; } }
