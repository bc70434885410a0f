:root {
  --desk: #f3eee3;
  --paper: #fffdf8;
  --well: #f6f1e6;
  --rule: #e4dccb;
  --sleep: #c9cdf0;
  --work: #f5cd85;
  --wander: #b9dfb4;
  --away: #e8f0f4;
  --away-edge: #5f7887;
  --free: #e2dbcb;
  --walk: #5c5344;
  --window: #8fd3cb;
  --trouble: #c8372d;
}

@media (prefers-color-scheme: dark) {
  :root {
    --desk: #171613;
    --paper: #211f1b;
    --well: #1a1916;
    --rule: #38352e;
    --sleep: #3b4178;
    --work: #7a5415;
    --wander: #2f5f37;
    --away: #1f292f;
    --away-edge: #8aa2b1;
    --free: #45413a;
    --walk: #cfc5b0;
    --window: #1d6a63;
    --trouble: #f0695c;
  }
}
