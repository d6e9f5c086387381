import ./poster/masthead { Masthead }

view Page() {
  <main class="poster light">
    <Masthead/>
  </main>
}
