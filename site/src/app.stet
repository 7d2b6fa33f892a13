import ./views/chart { Chart }

view Page() {
  <div class="desk light">
    <header class="masthead"><h1>"The Bath Duck's Voyage"</h1></header>
    <main>
      <section class="chart-table" aria-label="Chart"><Chart/></section>
    </main>
  </div>
}
