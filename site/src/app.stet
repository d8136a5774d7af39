view Page() {
  <main class="flow narrow"><h1>"Night Drift"</h1></main>
}
