.lines { display: grid; padding-block: 0.2rem; white-space: normal }
