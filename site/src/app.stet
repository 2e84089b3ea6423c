import ./views/street { Street }

view Page() {
  <div class="page light">
    <header class="masthead"><h1>"Has Anyone Got Change?"</h1></header>
    <main><Street/></main>
  </div>
}
