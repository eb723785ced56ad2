// Out of the Mold: a puzzle about getting a mooncake out of its mold in one piece.
import site
import widgets/shortcuts
import widgets/toasts
import ./keys
import ./views/board { Board }
import ./views/panel { Panel }
import ./views/shelf { Shelf }

const config = site.Config { base: "./" }

view Page() {
  var listener = shortcuts.Listener()

  <div
    class="page dark"
    on.keydown={if @listener.press(event, keys.commands) is some(command) { keys.run(command) }}
  >
    <div class="sidebar">
      <header>
        <h1>"Out of the Mold"</h1>
        <p>"Free each mooncake with as few sections as you can."</p>
      </header>
      <Shelf/>
    </div>
    <main>
      <div class="stage"><Board/></div>
      <Panel/>
    </main>
    <toasts.ToastList/>
  </div>
}
