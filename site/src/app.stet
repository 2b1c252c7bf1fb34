import ./panel/cutter
import ./panel/panel { Panel }
import ./pointer
import ./session
import ./stage { Stage }

view Page() {
  <div
    class="app light"
    on.keydown.escape={
      pointer.forget()
      cutter.put_down()
    }
  >
    <header><h1>"A Starfish Grows Back"</h1></header>
    <main>
      <Stage key={session.level.id}/>
      <Panel/>
    </main>
  </div>
}
