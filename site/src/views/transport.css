.transport { --gap: 0.5rem; padding: 0.75rem 1rem; border-top: 1px solid #ffffff1a; background: #0003 }
.transport input[type="range"] { flex: 1 1 100%; order: -1 }
.play { min-width: 5.8rem }
