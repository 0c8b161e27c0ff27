.bands {
  display: grid;
  grid-template-columns: repeat(auto-fill, minmax(13.5rem, 1fr));
  gap: 0.7rem;
  margin: 0;
  padding: 0;
  list-style: none;
}

.band {
  display: flex;
  flex-direction: column;
  gap: 2px;
  margin: 0;
  padding: 0.7rem;
  border: 1px solid var(--border);
  border-radius: 10px;
  background: var(--sheet);
}

.band.shared { border-color: var(--primary); box-shadow: 0 0 0 1px var(--primary); }
.band h3 { display: flex; justify-content: space-between; align-items: baseline; margin: 0 0.2rem 0.3rem; font-size: 1.05rem; }
.band h3 small { color: var(--muted-foreground); font: 0.8rem var(--font-sans); }
.shared h3 small { color: var(--primary-text); font-weight: 700; }

.numbers {
  display: grid;
  grid-template-columns: 1fr auto 1fr;
  gap: 0.3rem;
  padding: 0.2rem 0.3rem;
  border-radius: 4px;
  font: 0.72rem/1.5 var(--font-typed);
  text-align: center;
}

.numbers:hover { outline: 1px solid var(--foreground); }
.numbers:not(.agrees) { background: color-mix(in srgb, var(--marker) 35%, var(--sheet)); }
.numbers:not(.agrees) span { color: var(--ink); }

.buckets { flex: 1; display: flex; justify-content: space-around; align-items: end; gap: 0.4rem; padding-top: 1.4rem; }

.bucket {
  position: relative;
  isolation: isolate;
  display: flex;
  flex-wrap: wrap;
  justify-content: center;
  align-items: center;
  gap: 3px;
  min-width: 4rem;
  padding: 0.9rem 0.8rem 0.6rem;
  border-top: 3px solid var(--pail);
  --pail: var(--muted-foreground);
}

.shared .bucket { --pail: var(--primary); }

/* These are the bucket's body and its handle. */
.bucket::before {
  content: "";
  position: absolute;
  inset: 0 2px;
  z-index: -1;
  background: color-mix(in srgb, var(--pail) 22%, var(--sheet));
  clip-path: polygon(0 0, 100% 0, calc(100% - 0.5rem) 100%, 0.5rem 100%);
}

.bucket::after {
  content: "";
  position: absolute;
  inset: auto 0.4rem 100%;
  height: 1rem;
  border: 1.5px solid var(--pail);
  border-bottom: 0;
  border-radius: 50% 50% 0 0 / 100% 100% 0 0;
}

.neighbor {
  min-width: 1.5rem;
  border-radius: 4px;
  background: var(--sheet);
  font-size: 0.8rem;
  line-height: 1.5rem;
  text-align: center;
  text-decoration: none;
}
