// A benefits screener. Its rules are in rules/, and its screens are in views/.
import icons { Icon }
import site
import ./views/welcome { Welcome }

const config = site.Config { base: "./" }

view Page() {
  <div class="page">
    <header class="masthead">
      <p class="wordmark"><Icon name={icons.house_heart}/>"Help My Household Could Get"</p>
    </header>
    <main><Welcome/></main>
    <footer>
      "All six programs, their limits and their amounts are made up. This isn’t advice about real benefits."
    </footer>
  </div>
}
