.scenarios { display: flex; flex-wrap: wrap; align-items: center; gap: .5rem 1.5rem }
.choices { flex: 1 1 auto; max-width: 100%; margin: 0 }
.brief { flex-basis: 100%; margin: 0; padding: 0; font-size: 1rem }
