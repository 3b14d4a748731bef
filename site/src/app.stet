// A magnet rebuilds each line that's drawn from a passing river of junk.
import ./views/stage { Stage }
import ./views/status { Status }

view Page() {
  <main class="page dark">
    <header><h1>"Drawn in " <em>"River Scrap"</em></h1></header>
    <Stage/>
    <footer><Status/></footer>
  </main>
}
