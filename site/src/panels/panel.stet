pub view Panel(title: Str, note: Str, children: view()) {
  <section class="panel" aria-label={title}>
    <header><h2>{title}</h2><p class="note">{note}</p></header>
    children()
  </section>
}
