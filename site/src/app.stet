import ./stage { Stage }

view Page() {
  <div class="page light">
    <header class="top"><h1>"The " <em>"Suspiciously"</em> " Lucky Family"</h1></header>
    <main class="fairground"><Stage/></main>
  </div>
}
