import icons { Icon }
import ./chooser { Chooser }
import ./panel/cutter
import ./panel/panel { Panel }
import ./pointer
import ./session
import ./sound
import ./stage { Stage }

view Page() {
  var is_choosing = false

  <div
    class="app light"
    on.keydown.escape={
      pointer.forget()
      cutter.put_down()
    }
  >
    <header>
      <h1>"A Starfish Grows Back"</h1>
      <button class="ghost" on.click={@is_choosing = true}>
        <Icon name={icons.map}/><span>"Pools"</span>
      </button>
      <button
        class="ghost icon"
        aria-label="Sound"
        aria-pressed={sound.is_on}
        on.click={sound.toggle()}
      >
        <Icon name={if sound.is_on { icons.volume_2 } else { icons.volume_x }}/>
      </button>
    </header>
    <main key={session.level.id}>
      <Stage/>
      <Panel on.browse={@is_choosing = true}/>
    </main>
    if @is_choosing { <Chooser on.close={@is_choosing = false}/> }
  </div>
}
