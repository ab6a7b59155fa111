import ./prompter { Prompter }
import ./stage { Stage }

view Page() {
  <div class="house dark">
    <header>
      <h1>"Your Shadow Is Late"</h1>
    </header>
    <main>
      <div class="center"><Stage/><Prompter/></div>
    </main>
  </div>
}
