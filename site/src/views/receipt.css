h3 {
  margin: 0;
  font-family: var(--font-heading);
}

p {
  margin: 0;
}

.verdict h3 {
  color: var(--gold);
  font-size: 1.3rem;
}

.verdict h3.sulk {
  color: #a9c7ee;
}

/* The mask tears the foot of the paper. */
.receipt {
  padding: 0.8rem 1rem 1.2rem;
  border-radius: 3px 3px 0 0;
  clip-path: inset(0 0 1px);
  background: #f6ecd4;
  color: #3a2a20;
  font: 1rem/1.5 var(--font-heading);
  mask: conic-gradient(from -45deg at bottom, #0000, #000 1deg 89deg, #0000 90deg) bottom / 14px calc(100% + 2px) repeat-x;
}

.receipt h3 {
  margin-bottom: 0.4rem;
  padding-bottom: 0.3rem;
  border-bottom: 3px double #b39b74;
  font-size: 1.05rem;
  font-variant: small-caps;
  text-align: center;
}

.receipt p {
  font-style: italic;
}

dl {
  display: block;
  margin: 0;
}

dl div {
  display: flex;
  justify-content: space-between;
}

dt,
dd {
  margin: 0;
  color: inherit;
  font: inherit;
}

.total {
  margin-top: 0.4rem;
  padding-top: 0.3rem;
  border-top: 1px solid #b39b74;
  font-weight: bold;
}

.owing {
  color: #a3231c;
}
