.posts { display: grid; grid-template-columns: repeat(auto-fill, minmax(14rem, 1fr)); gap: 0.8rem 1rem }

.post {
  display: grid;
  justify-items: center;
  gap: 3px;
  padding: 4px 0 12px;
  border-bottom: 2px solid #b7bf8e;
  background: linear-gradient(90deg, #77736b, #c9c5bb 40%, #6c685f) center / 9px 100% no-repeat;
}

h3, p {
  margin: 0;
  padding: 1px 10px;
  border: 1px solid #8d877a;
  border-radius: 2px;
  background: white;
  font: 0.78rem/1.4 var(--font-sans);
}

h3 { font-weight: 700; letter-spacing: 0 }
h3 span { font-weight: 400 }

ul { display: grid; gap: 3px; width: min(100%, 17rem); margin: 0; padding: 0; filter: drop-shadow(0 1px 1px #0006) }

/* The focus ring goes round the item, since the finger's own shape would clip it. */
li { display: grid; margin: 0 }
li:has(:focus-visible) { outline: 2px solid var(--ink); outline-offset: 1px }

/* The tip is painted white, red and white, which marks a mountain trail in the Alps. */
.finger {
  --blaze: linear-gradient(white 33%, var(--trail) 0 67%, white 0);
  display: grid;
  grid-template-columns: 1fr auto;
  gap: 0;
  width: auto;
  margin: 0 0 0 22px;
  padding: 3px 34px 3px 9px;
  background: var(--blaze) right / 26px 100% no-repeat, var(--sign);
  clip-path: polygon(0 0, calc(100% - 17px) 0, 100% 50%, calc(100% - 17px) 100%, 0 100%);
  border-radius: 0;
  color: #1c1a14;
  text-align: left;
  font-size: 0.85rem;
  line-height: 1.15;
  font-variant-numeric: tabular-nums;
}

.finger.back {
  margin: 0 22px 0 0;
  padding: 3px 9px 3px 34px;
  background-position: left;
  clip-path: polygon(17px 0, 100% 0, 100% 100%, 17px 100%, 0 50%);
}

.finger[aria-pressed=true] { background-color: var(--picked) }
.finger[aria-pressed=true] .legs { font-weight: 700; text-decoration: underline }

.finger span { font-size: 0.75rem }
.legs { color: #554510 }
.time, .distance { text-align: right }
