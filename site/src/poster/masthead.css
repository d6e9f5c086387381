.masthead {
  display: grid;
  grid-template-columns: minmax(0, 1fr);
  place-content: center;
  justify-items: center;
  gap: 1.6svh;
  min-height: 100svh;
  padding: 3svh 4vw;
  text-align: center;
}

h1 {
  width: min(100%, 124svh);
  margin: 0;
}

h1 span { display: block; }

.first-line {
  width: 74%;
  margin: 0 auto -2.4%;
}

.second-line { color: var(--gold); }

.promise {
  font-size: clamp(1rem, min(4.4vw, 3.6svh), 2.4rem);
  color: var(--gold);
}

.rates {
  font-size: clamp(0.95rem, 2.3svh, 1.5rem);
  font-style: italic;
  text-wrap: balance;
}
