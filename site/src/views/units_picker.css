.units { display: grid; gap: 0; min-width: 0; margin: 0; padding: 0; border: 0 }
label { align-items: center; min-height: 1.5rem; margin: 0 }

@media (width < 40rem) {
  .units { display: flex; gap: 1.5rem }
  label { min-height: 2rem }
}
