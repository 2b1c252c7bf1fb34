import icons { Icon }
import ./chooser { Chooser }
import ./panel/cutter
import ./panel/panel { Panel }
import ./pointer
import ./session
import ./stage { Stage }

view Page() {
  var is_choosing = false

  <div
    class="app light"
    on.keydown.escape={
      pointer.forget()
      cutter.put_down()
    }
  >
    <header>
      <h1>"A Starfish Grows Back"</h1>
      <button class="ghost" on.click={@is_choosing = true}>
        <Icon name={icons.map}/><span>"Pools"</span>
      </button>
    </header>
    <main key={session.level.id}>
      <Stage/>
      <Panel on.browse={@is_choosing = true}/>
    </main>
    if @is_choosing { <Chooser on.close={@is_choosing = false}/> }
  </div>
}
