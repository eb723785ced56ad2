// Out of the Mold: a puzzle about getting a mooncake out of its mold in one piece.
import site
import ./views/board { Board }
import ./views/shelf { Shelf }

const config = site.Config { base: "./" }

view Page() {
  <div class="page dark">
    <div class="sidebar">
      <header>
        <h1>"Out of the Mold"</h1>
        <p>"Free each mooncake with as few sections as you can."</p>
      </header>
      <Shelf/>
    </div>
    <main>
      <div class="stage"><Board/></div>
    </main>
  </div>
}
