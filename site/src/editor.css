.editor { width: 44rem; max-width: calc(100vw - 2rem); }
form { max-width: none; }
textarea { min-height: 12rem; max-height: 55dvh; font-family: var(--font-typed); }
