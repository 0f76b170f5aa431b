.transport { --gap: 0.5rem; padding: 0.75rem 1rem; border-top: 1px solid #ffffff1a; background: #0003 }
.transport input[type="range"] { flex: 1 1 100% }
.play { min-width: 5.8rem }
.caption { flex: 1 1 16rem; max-width: none; padding-left: 0.4rem; font-weight: 600 }
