.tracing { align-items: start; color: var(--desk-text); font-size: 1rem; }
.tracing input { margin-top: 0.15rem; outline-color: var(--gold); }
.tracing small { display: block; color: var(--desk-muted); font-size: 0.875rem; }
