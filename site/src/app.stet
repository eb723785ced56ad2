// Out of the Mold: a puzzle about getting a mooncake out of its mold in one piece.
import icons { Icon }
import site
import widgets/dialog
import widgets/shortcuts
import widgets/toasts
import ./keys
import ./studio
import ./views/board { Board }
import ./views/easel { Easel, EaselPanel }
import ./views/help { Help }
import ./views/panel { Panel }
import ./views/shelf { Shelf }

const config = site.Config { base: "./" }

view Page() {
  var listener = shortcuts.Listener()
  var is_helping = false

  <div
    class="page dark"
    on.keydown={if @listener.press(event, keys.commands) is some(command) { keys.run(command) }}
  >
    <div class="sidebar">
      <header>
        <h1>"Out of the Mold"</h1>
        <p>"Free each mooncake with as few sections as you can."</p>
      </header>
      <Shelf/>
      <footer>
        <a class="button" href={studio.address} aria-current={if studio.is_open { "page" }}>
          <Icon name={icons.pencil}/>"Draw a cake"
        </a>
        <button class="ghost" aria-label="How to play" on.click={@is_helping = true}>
          <Icon name={icons.circle_help}/><span>"How to play"</span>
        </button>
      </footer>
    </div>
    <main>
      if studio.is_open {
        <div class="stage"><Easel/></div>
        <EaselPanel/>
      } else {
        <div class="stage"><Board/></div>
        <Panel/>
      }
    </main>
    if @is_helping { <Help on.close={@is_helping = false}/> }
    <dialog.ConfirmDialog/>
    <toasts.ToastList/>
  </div>
}
