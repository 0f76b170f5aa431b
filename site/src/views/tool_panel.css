section {
  display: flex;
  flex-direction: column;
  overflow: hidden;
  border: 1px solid #ffffff1a;
  border-radius: 0.9rem;
  background: radial-gradient(circle at 50% 42%, #1b2a44, #0b1220 75%);
}

.blueprint {
  background:
    linear-gradient(#ffffff0d 1px, transparent 0) 0 0 / 24px 24px,
    linear-gradient(90deg, #ffffff0d 1px, transparent 0) 0 0 / 24px 24px,
    #10306b;
}

header { padding: 0.9rem 1.1rem 0.25rem }
.readout { color: #c3cee1; font-variant-numeric: tabular-nums }
